// The house lights go down, and one beam follows one cell.
import browser
import math { pi }
import ../rules/circus { Circus }
import ../rules/names { name_of }
import ../rules/paper
import ../rules/point { Point }
import ../rules/routes { location }
import ./cells { paint_cell }
import ./pen as shapes { Pen, circle, cream, fill, gold, outline, polygon, slab_font, soot }

const lamp = Point(200, -200)
const radius = 58.0

pub fn paint_spotlight(pen: Pen, circus: Circus, number: Int) {
  center = location(number, circus.troupe.cells[number].place, circus.poster.circuit)
  circle(pen, center, radius)
  pen.rect(0, 0, paper.width, paper.height)
  pen.fill_style = "rgb(14 12 70 / 0.5)"
  pen.fill(:evenodd)

  beam = center - lamp
  edge = Point.polar(radius, beam.y.atan2(beam.x) + pi / 2.0)
  polygon(pen, [lamp, center + edge, center - edge])
  glow = pen.create_linear_gradient(lamp.x, lamp.y, center.x, center.y)
  glow.add_color_stop(0, "rgb(255 240 190 / 0.65)")
  glow.add_color_stop(0.85, "rgb(255 240 190 / 0.2)")
  glow.add_color_stop(1, "rgb(255 240 190 / 0)")
  pen.fill_style = glow
  pen.fill()
  circle(pen, center, radius)
  outline(pen, gold, 2)

  paint_cell(pen, circus, number, 2.6)
  paint_name(pen, name_of(number), center)
}

fn paint_name(pen: Pen, name: Str, center: Point) {
  x = center.x.clamp(130, paper.width - 130.0)
  y = min(center.y + radius + 24.0, paper.height - 12.0)
  pen.font = slab_font(18)
  pen.text_align = :center
  pen.stroke_style = soot
  pen.line_width = 6
  pen.stroke_text(name, x, y)
  pen.fill_style = cream
  pen.fill_text(name, x, y)
}
