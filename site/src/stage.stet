// The poster on the page. It's a stack of canvases, and each is repainted only when it has to be.
import browser
import ./paint/backdrop
import ./paint/pen { Pen }
import ./rules/paper
import ./show
import ./paint/cells { paint_performance }

const most_pixels = 2400

// Keeps a canvas sharp at any size, and repaints it whenever `version` gives a new answer.
fn keep_painted(canvas: HTMLCanvasElement, version: fn() -> Text, paint: fn(Pen)) {
  pen = canvas.get_context("2d") else return
  var painted: (Int, Text)? = none
  loop {
    pixels = (F64(canvas.client_width) * window.device_pixel_ratio).to_int_clamped(4, most_pixels)
    wanted = (pixels, version())
    if painted != wanted {
      wipe(pen, pixels)
      paint(pen)
      painted = wanted
    }

    _ = await Window.next_frame()
  }
}

// Leaves a canvas empty and this many pixels wide, with its pen working in the poster's units.
fn wipe(pen: Pen, pixels: Int) {
  scale = F64(pixels) / paper.width
  rows = (paper.height * scale).round().to_int_clamped()
  if pen.canvas.width != pixels or pen.canvas.height != rows {
    pen.canvas.width = pixels
    pen.canvas.height = rows
  }

  pen.set_transform(scale, 0, 0, scale, 0, 0)
  pen.clear_rect(0, 0, paper.width, paper.height + 1.0)
  pen.line_cap = :round
  pen.line_join = :round
}

pub view Stage() {
  <div class="poster" role="img" aria-label="A circus poster">
    <canvas
      class="paper"
      on.mount={await keep_painted(element, () => "", pen => backdrop.paint_paper(pen))}
    ></canvas>
    <canvas
      class="trim"
      on.mount={
        await keep_painted(
          element,
          () => "",
          pen => backdrop.paint_trim(pen, "200 red cells ★ one heart ★ no intermission"),
        )
      }
    ></canvas>
    <canvas
      class="troupe"
      on.mount={
        await keep_painted(
          element,
          () => "{show.circus.troupe.clock()}",
          pen => paint_performance(pen, show.circus),
        )
      }
    ></canvas>
  </div>
}
