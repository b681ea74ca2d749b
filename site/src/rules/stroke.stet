// What the artist has drawn. The circulation is worked out from the strokes and nothing else.
import json { Json }
import ./layout { Joint, Layout }
import ./paper
import ./point { Point }

pub const thinnest = 2.2
pub const widest = 28.0

// A stroke's dabs are about this far apart.
pub const spacing = 6.0

// Past either of these a poster is full, which keeps the page quick.
pub const max_strokes = 200
pub const max_dabs = 12_000

pub table Pigment | label: Str {
  crimson         | "Crimson"
  orange          | "Orange"
  gold            | "Gold"
  teal            | "Teal"
  cobalt          | "Cobalt"
  plum            | "Plum"
  sepia           | "Sepia"
}

pub Pigment is Json

pub data Dab { at: Point, width: F64 }
  where thinnest <= width <= widest and 0.0 <= at.x <= paper.width and 0.0 <= at.y <= paper.height

pub Dab is Json

const notch_ratio = 1.25

// Twelve take the thinnest line to the widest, so no vessel can go further.
pub type Notches = Int where -12 <= it <= 12

pub data Stroke {
  pigment: Pigment,
  // These stay as they were drawn.
  dabs: List<Dab>,
  // How often it has been widened, less how often it has been squeezed.
  notches: Notches = 0,
  // A retouch pins every stroke. Until then, a stroke's layout follows from what its ends touch.
  pinned_to: Layout? = none,
} where dabs.size >= 2

pub Stroke is Json

pub type Gauge = hairline | lane | highway

pub fn gauge_of(width: F64) -> Gauge {
  if width < 4.5 { :hairline } else if width < 16.0 { :lane } else { :highway }
}

pub fn Stroke.line(self, layout: Layout) -> List<Point> { layout.bent(@dabs.map(dab => dab.at)) }

// The present width at each dab.
pub fn Stroke.widths(self) -> List<F64> {
  factor = notch_ratio.powi(@notches.abs())
  @dabs.map(dab => {
    scaled = if @notches < 0 { dab.width / factor } else { dab.width * factor }
    scaled.clamp(thinnest, widest)
  })
}

pub fn Stroke.gauge(self) -> Gauge { gauge_of(@widths().sum() / F64(@dabs.size)) }

pub fn pinned(strokes: [Stroke], layouts: [Layout]) -> List<Stroke> {
  List.filled_by(strokes.size, i => Stroke { ..strokes[i], pinned_to: layouts[i] })
}

// Whether a save's pins can be trusted. Those of a damaged one may describe no circulation.
pub fn are_soundly_pinned(strokes: [Stroke]) -> Bool {
  // This lets Stet prove that every save from before there were pins still opens.
  if strokes.all(stroke => stroke.pinned_to is none) { return true }

  for i, stroke in strokes {
    layout = stroke.pinned_to else continue
    earlier = strokes[..i]
    joints = [layout.start, layout.end].filter_map(it => it)
    is_sound = earlier.all(it => it.pinned_to is some(other) and other.id < layout.id)
      and joints.all(joint => joint.host < layout.id and is_open_to(joint, earlier))
      and Set.of(joints.map(joint => (joint.host, joint.index))).size == joints.size
    if not is_sound { return false }
  }

  true
}

// A host that's still there has to have the point, and not be joined to an older vessel at it.
fn is_open_to(joint: Joint, strokes: [Stroke]) -> Bool {
  host = strokes.first_where(it => it.pinned_to?.id == joint.host) else return true
  last = host.dabs.size - 1
  if joint.index != 0 and joint.index != last { return joint.index < last }
  onward = if joint.index == 0 { host.pinned_to?.start } else { host.pinned_to?.end }
  not strokes.any(it => it.pinned_to?.id == onward?.host)
}

pub fn fit_on_a_poster(strokes: [Stroke]) -> Bool {
  strokes.size <= max_strokes and strokes.sum(stroke => stroke.dabs.size) <= max_dabs
}
