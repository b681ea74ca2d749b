// The printed parts of the poster: its paper, its border and its lettering.
import browser
import math { tau }
import ../rules/paper { height, ring_center, width }
import ../rules/point { Point }
import ./pen {
  Pen, at, circle, cream, fill, gold, navy, outline, polygon, red, scatter, slab_font, soot, star,
}

pub fn paint_paper(pen: Pen) {
  pen.fill_style = cream
  pen.fill_rect(0, 0, width, height)
  for ray in 0..24 {
    edges =
      [-0.25, 0.25].map(edge => ring_center + Point.polar(900, tau * (F64(ray) + edge) / 24.0))
    polygon(pen, [ring_center, edges[0], edges[1]])
    fill(pen, "rgb(226 170 70 / 0.11)")
  }

  age = pen.create_radial_gradient(
    ring_center.x,
    ring_center.y,
    330,
    ring_center.x,
    ring_center.y,
    820,
  )
  age.add_color_stop(0, "rgb(170 110 40 / 0)")
  age.add_color_stop(1, "rgb(170 110 40 / 0.2)")
  pen.fill_style = age
  pen.fill_rect(0, 0, width, height)

  pen.fill_style = "rgb(110 70 30 / 0.13)"
  for speck in 0..2500 {
    size = 0.5 + scatter(speck, 3)
    pen.fill_rect(scatter(speck, 1) * width, scatter(speck, 2) * height, size, size)
  }
}

// This goes over the ink, so that the poster stays readable whatever is drawn on it.
pub fn paint_trim(pen: Pen, billing: Str) {
  paint_border(pen)
  pen.text_align = :center
  paint_overline(pen)
  paint_headline(pen, "CIRCULATING CIRCUS")
  if not billing.is_blank() {
    at(pen, Point(width / 2.0, height - 42.0), () => paint_banner(pen, billing))
  }
}

fn frame(pen: Pen, inset: F64, color: Str, thickness: F64) {
  pen.begin_path()
  pen.rect(inset, inset, width - 2.0 * inset, height - 2.0 * inset)
  outline(pen, color, thickness)
}

fn paint_border(pen: Pen) {
  frame(pen, 0, red, 60)
  frame(pen, 30, gold, 3)
  frame(pen, 36, navy, 2)
  corners = [
    Point(15, 15),
    Point(width - 15.0, 15),
    Point(width - 15.0, height - 15.0),
    Point(15, height - 15.0),
  ]
  for i, corner in corners {
    next = corners[(i + 1) % 4]
    bulbs = (corner.distance(next) / 30.0).to_int_clamped()
    for bulb in 0..bulbs {
      place = corner.toward(next, F64(bulb) / F64(bulbs))
      circle(pen, place, 6)
      fill(pen, gold)
      circle(pen, place, 3.2)
      fill(pen, "#fff8df")
    }
  }

  for x in [36.0, width - 36.0] {
    for y in [36.0, height - 36.0] { paint_rosette(pen, Point(x, y)) }
  }
}

fn paint_rosette(pen: Pen, center: Point) {
  circle(pen, center, 33)
  fill(pen, navy)
  outline(pen, gold, 6)
  star(pen, center, 22)
  fill(pen, cream)
}

fn paint_overline(pen: Pen) {
  pen.font = slab_font(24)
  pen.fill_style = navy
  pen.fill_text("T H E   G R E A T", width / 2.0, 72, 260)
  for side in [-1.0, 1.0] {
    from_middle = Point(width / 2.0, 63)
    star(pen, from_middle + Point(side * 150.0, 0), 11)
    fill(pen, red)
    polygon(
      pen,
      [Point(side * 175.0, -2.5), Point(side * 490.0, 0), Point(side * 175.0, 2.5)].map(
        it => from_middle + it
      ),
    )
    fill(pen, navy)
  }
}

// The letters hang from one line, and grow longer toward the ends to make an arch over the ring.
fn paint_headline(pen: Pen, text: Str) {
  pen.font = slab_font(80)
  span = 1010.0
  letters = text.chars.list().map(letter => "{letter}")
  squeeze = span / letters.sum(letter => pen.measure_text(letter).width)
  cap_height = pen.measure_text("T").actual_bounding_box_ascent
  var left = -span / 2.0
  for letter in letters {
    advance = pen.measure_text(letter).width * squeeze
    middle = left + advance / 2.0
    at(pen, Point(width / 2.0 + middle, 90), () => {
      pen.scale(squeeze, (56.0 + 150.0 * (middle / span).powi(2)) / cap_height)
      paint_letter(pen, letter, cap_height)
    })

    left += advance
  }
}

fn paint_letter(pen: Pen, letter: Str, baseline: F64) {
  pen.stroke_style = navy
  pen.line_width = 6
  for depth in 0..4 {
    pen.stroke_text(letter, F64(depth) * 1.3, baseline + F64(depth))
  }

  pen.stroke_style = "#ffe6a3"
  pen.line_width = 3
  pen.stroke_text(letter, 0, baseline)
  pen.fill_style = red
  pen.fill_text(letter, 0, baseline)
}

fn paint_banner(pen: Pen, billing: Str) {
  for side in [-1.0, 1.0] {
    tail = [Point(340, -14), Point(420, -14), Point(400, 7), Point(420, 28), Point(340, 28)]
    polygon(pen, tail.map(it => Point(it.x * side, it.y)))
    fill(pen, gold)
    outline(pen, soot, 2)
  }

  polygon(pen, [Point(-365, -25), Point(365, -25), Point(365, 20), Point(-365, 20)])
  fill(pen, navy)
  outline(pen, gold, 3)
  pen.font = slab_font(23)
  pen.fill_style = cream
  pen.fill_text(String.to_upper_case(billing.trim()), 0, 6, 690)
}
