// The poster as it's saved: large, lit evenly, and creased as if it had come in the post.
import browser
import ../rules/circus { Circus }
import ../rules/paper { height, width }
import ../rules/point { Point }
import ./backdrop { paint_paper, paint_trim }
import ./cells { paint_performance }
import ./pen { Pen, line, outline, scatter, wipe }
import ./vessels { paint_drawing }

const pixels_across = 2400

// This is none if the browser can't make the picture.
pub fn print_png(circus: Circus, billing: Str) -> File? {
  canvas = document.create_element("canvas")
  pen = try canvas.get_context("2d")
  wipe(pen, pixels_across)
  paint_paper(pen)
  paint_drawing(pen, circus.poster)
  paint_trim(pen, billing)
  paint_performance(pen, circus)
  paint_wear(pen)
  picture = try await canvas.blob("image/png")

  // The paper is opaque, unless the browser's graphics restarted meanwhile and wiped the picture.
  // The pen can't be asked, since it hears of that too late.
  if pen.get_image_data(0, 0, 1, 1).data.list()[3] == 0 { return none }
  File([picture], "circulating-circus.png", type: "image/png")
}

fn paint_wear(pen: Pen) {
  paint_crease(pen, Point(0, height / 2.0), Point(width, height / 2.0))
  for x in [width / 3.0, width * 2.0 / 3.0] { paint_crease(pen, Point(x, 0), Point(x, height)) }

  pen.fill_style = "rgb(250 240 216 / 0.3)"
  for fleck in 0..14_000 {
    size = 0.4 + scatter(fleck, 8)
    pen.fill_rect(scatter(fleck, 6) * width, scatter(fleck, 7) * height, size, size)
  }
}

fn paint_crease(pen: Pen, from: Point, to: Point) {
  line(pen, [from + Point(2, 2), to + Point(2, 2)])
  outline(pen, "rgb(80 50 20 / 0.05)", 4)
  line(pen, [from, to])
  outline(pen, "rgb(255 252 240 / 0.35)", 1)
}
