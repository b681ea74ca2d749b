// The artist's vessels and the color round them, with the flights and veins that serve them.
import browser
import ../rules/ink { full_tone }
import ../rules/plumbing { Channel }
import ../rules/point { Point }
import ../rules/poster { Poster }
import ../rules/stroke { Pigment, Stroke, gauge_of }
import ./pen { Pen, line, outline, scatter }

// At this tone a vessel is solid color. Deeper tones only spread further over the paper.
const solid_tone = 370.0

pub data Vessel {
  // The stroke in hand has none yet.
  id: Size? = none,
  pigment: Pigment,
  points: List<Point>,
  widths: List<F64>,
  tones: List<Int>,
}

// Segments that look alike, and so can be painted as one line.
pub data Run { pigment: Pigment, points: List<Point>, width: F64, tone: Int }

pub table rgb_of(pigment: Pigment) -> (F64, F64, F64) {
  :crimson => (204, 24, 46)
  :orange  => (226, 92, 16)
  :gold    => (236, 164, 10)
  :teal    => (8, 132, 122)
  :cobalt  => (30, 78, 178)
  :plum    => (126, 42, 132)
  :sepia   => (72, 36, 22)
}

// A pigment thinned with the paper's color. At a strength of 1 it's pure.
fn tint(pigment: Pigment, strength: F64) -> Text {
  (r, g, b) = rgb_of(pigment)
  parts = [(250.0, r), (240.0, g), (216.0, b)].map(
    ((bare, pure)) => (bare + (pure - bare) * strength).to_int_clamped(0, 255)
  )
  "rgb({parts[0]} {parts[1]} {parts[2]})"
}

fn strength_of(tone: Int) -> F64 { min(F64(tone) / solid_tone, 1.0).pow(1.6) }

// How far the color reaches past a vessel's wall.
fn spread_of(width: F64, tone: Int) -> F64 {
  (24.0 + 0.4 * width) * (F64(tone) / F64(full_tone)).pow(0.7)
}

// In drawing order.
pub fn vessels_of(poster: Poster) -> List<Vessel> {
  var vessels = List<Vessel>()
  for place, number in poster.circuit.vessel_channels() {
    channel = poster.circuit.channels[number]
    vessels.push(Vessel {
      id: channel.owner,
      pigment: poster.strokes[place].pigment,
      points: channel.points,
      widths: channel.widths,
      tones: poster.ink.tones[number],
    })
  }

  vessels
}

pub fn paint_drawing(pen: Pen, poster: Poster) {
  for channel in poster.circuit.channels { paint_service(pen, channel) }
  paint_vessels(pen, vessels_of(poster))
}

// The stroke under the brush is empty, since no cell can reach it yet.
pub fn paint_draft(pen: Pen, stroke: Stroke) {
  points = stroke.dabs.map(dab => dab.at)
  widths = stroke.dabs.map(dab => dab.width)
  tones = List.filled(points.size - 1, 0)
  paint_vessels(pen, [Vessel { pigment: stroke.pigment, points, widths, tones }])
}

fn paint_service(pen: Pen, channel: Channel) {
  match channel.kind {
    :flight => {
      pen.fill_style = "rgb(200 32 47 / 0.28)"
      for point in channel.points { pen.fill_rect(point.x - 0.8, point.y - 0.8, 1.6, 1.6) }
    }
    :vein => {
      line(pen, channel.points)
      outline(pen, "rgb(111 147 196 / 0.45)", 2)
    }
    :vessel(_) => {}
  }
}

// Like a lithograph, this is printed a plate at a time. So no wash hides a line, and vessels that
// meet open into each other.
pub fn paint_vessels(pen: Pen, vessels: [Vessel]) {
  runs = vessels.flat_map(runs_of)
  for run in runs { paint_wash(pen, run, 1.0, 0.2) }
  for run in runs { paint_wash(pen, run, 0.5, 0.45) }
  for vessel in vessels { paint_engraving(pen, vessel) }
  for run in runs {
    line(pen, run.points)
    outline(pen, tint(:sepia, 0.5 + 0.5 * strength_of(run.tone)), run.width * 1.08 + 1.1)
  }

  for run in runs {
    line(pen, run.points)
    outline(pen, tint(run.pigment, strength_of(run.tone)), run.width)
  }
}

pub fn runs_of(vessel: Vessel) -> List<Run> {
  var runs = List<Run>()
  for i, tone in vessel.tones {
    width = (vessel.widths[i] * 2.0).round() / 2.0
    if runs.last()?.tone != tone or runs.last()?.width != width {
      runs.push(Run { pigment: vessel.pigment, points: [vessel.points[i]], width, tone })
    }

    runs[runs.size - 1].points.push(vessel.points[i + 1])
  }

  runs
}

fn paint_wash(pen: Pen, run: Run, reach: F64, strength: F64) {
  if run.tone == 0 { return }
  blush = if gauge_of(run.width) == :hairline { 0.4 } else { 1.0 }
  line(pen, run.points)
  outline(
    pen,
    tint(run.pigment, strength * blush * strength_of(run.tone)),
    run.width + 2.0 * reach * spread_of(run.width, run.tone),
  )
}

// Fine slanting cuts across the vessel, which grow longer as the tone deepens.
fn paint_engraving(pen: Pen, vessel: Vessel) {
  pen.begin_path()
  for i, tone in vessel.tones {
    step = vessel.points[i + 1] - vessel.points[i]
    slant = Point.polar(1, step.y.atan2(step.x) + 1.1)
    reach = vessel.widths[i] / 2.0 + spread_of(vessel.widths[i], tone) * strength_of(tone).sqrt()
    for (offset, length) in [(0.0, 1.0), (0.5, 0.6 + 0.2 * scatter(i, 5))] {
      middle = vessel.points[i] + step * offset
      cut = slant * (reach * length)
      pen.move_to(middle.x - cut.x, middle.y - cut.y)
      pen.line_to(middle.x + cut.x, middle.y + cut.y)
    }
  }

  pen.line_cap = :butt
  outline(pen, tint(vessel.pigment, 0.85), 0.7)
  pen.line_cap = :round
}
