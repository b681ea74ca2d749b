// The pencilled hints on a blank poster.
import browser
import ../rules/point { Point, curve }
import ./pen { Pen, at, line, outline, slab_font }

const pencil = "#8a6438"
const flourish = curve([(-120, 30), (-60, -70), (10, 50), (70, 30), (120, -40)])

pub fn paint_invitation(pen: Pen) {
  at(pen, Point(236, 470), () => paint_hint(pen, 28, "DRAW SLOWLY", "for a wide, busy road"))
  at(
    pen,
    Point(964, 470),
    () => paint_hint(pen, 3, "DRAW QUICKLY", "for a fine, blushing hairline"),
  )
}

fn paint_hint(pen: Pen, width: F64, heading: Str, detail: Str) {
  line(pen, flourish)
  outline(pen, "rgb(200 32 47 / 0.13)", width)
  pen.set_line_dash([1, 8])
  outline(pen, pencil, 2)
  pen.text_align = :center
  pen.fill_style = pencil
  pen.font = slab_font(28)
  pen.fill_text(heading, 0, 104)
  pen.font = "italic 26px Georgia, 'Liberation Serif', serif"
  pen.fill_text(detail, 0, 138)
}
