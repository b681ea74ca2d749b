// The print shop's colors, and the small shapes that every painter uses.
import browser
import math { pi, tau }
import ../rules/paper
import ../rules/point { Point }

pub type Pen = CanvasRenderingContext2D

pub const cream = "#f8edd3"
pub const red = "#c8202f"
pub const gold = "#eeb33c"
pub const navy = "#1b2a4a"
pub const soot = "#2b1715"

pub fn slab_font(size: F64) -> Text {
  "bold {size}px Superclarendon, Rockwell, 'DejaVu Serif', Georgia, serif"
}

// Leaves a canvas empty and this many pixels wide, with its pen working in the poster's units.
pub fn wipe(pen: Pen, pixels: Int) {
  scale = F64(pixels) / paper.width
  rows = (paper.height * scale).round().to_int_clamped()
  if pen.canvas.width != pixels or pen.canvas.height != rows {
    pen.canvas.width = pixels
    pen.canvas.height = rows
  }

  pen.set_transform(scale, 0, 0, scale, 0, 0)
  pen.clear_rect(0, 0, paper.width, paper.height + 1.0)
  pen.line_cap = :round
  pen.line_join = :round
}

// Paints with the origin moved to `origin`, and then puts the pen back as it was.
pub fn at(pen: Pen, origin: Point, paint: fn()) {
  pen.save()
  pen.translate(origin.x, origin.y)
  paint()
  pen.restore()
}

// Each shape replaces the pen's path, ready for `fill` or `outline`.
pub fn circle(pen: Pen, center: Point, radius: F64) {
  pen.begin_path()
  pen.arc(center.x, center.y, radius, 0, tau)
}

pub fn line(pen: Pen, points: [Point]) {
  pen.begin_path()
  for point in points { pen.line_to(point.x, point.y) }
}

pub fn polygon(pen: Pen, points: [Point]) {
  line(pen, points)
  pen.close_path()
}

pub fn star(pen: Pen, center: Point, radius: F64) {
  corners = List.filled_by(10, i => {
    center + Point.polar(if i % 2 == 0 { radius } else { radius * 0.42 }, pi * (F64(i) / 5.0 - 0.5))
  })

  polygon(pen, corners)
}

pub fn fill(pen: Pen, color: Str) {
  pen.fill_style = color
  pen.fill()
}

pub fn outline(pen: Pen, color: Str, width: F64) {
  pen.stroke_style = color
  pen.line_width = width
  pen.stroke()
}

// A number from 0 to 1 that looks random, but is always the same for the same arguments.
pub fn scatter(index: Int, salt: F64) -> F64 {
  ((F64(index) * 12.9898 + salt * 78.233).sin() * 43758.5453).floor_mod(1.0)
}
