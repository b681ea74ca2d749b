// The poster on the page. It's a stack of canvases, and each is repainted only when it has to be.
import browser
import ./clock
import ./hand
import ./nib { Nib }
import ./paint/backdrop
import ./paint/cells { paint_performance }
import ./paint/highlight { paint_highlight }
import ./paint/invitation { paint_invitation }
import ./paint/pen { Pen, wipe }
import ./paint/reel { paint_reeling }
import ./paint/spotlight { paint_spotlight }
import ./paint/vessels { paint_draft, paint_drawing, vessels_of }
import ./pick
import ./reeling
import ./saves
import ./show
import ./star

const most_pixels = 2400
const dabs_a_frame = 700

// From the bottom up.
type Layer = paper | drawing | trim | troupe | pick

// The width in pixels and the version that each canvas holds. When the browser's graphics restart,
// it hands each canvas back blank, and so that one's entry is dropped.
var painted = Map<Layer, (Int, Text)>()

fn paint(pen: Pen, layer: Layer) {
  match layer {
    :paper => backdrop.paint_paper(pen)
    :drawing => paint_drawing(pen, show.circus.poster)
    :trim => backdrop.paint_trim(pen, saves.billing)
    :troupe => paint_live(pen)
    :pick => if pick.vessel is some(vessel) {
      paint_highlight(pen, vessels_of(show.circus.poster)[vessel])
    }
  }
}

// This changes whenever the layer would look different.
fn version_of(layer: Layer) -> Text {
  match layer {
    :paper => ""
    :trim => saves.billing
    :drawing => "{show.circus.edition}"
    :troupe => "{clock.frame_number}"
    :pick => if pick.vessel is some(vessel) { "{vessel} {show.vessel_changes}" } else { "" }
  }
}

// Keeps a canvas up to date, and sharp at any size.
fn keep_painted(canvas: HTMLCanvasElement, layer: Layer) {
  pen = canvas.get_context("2d") else return
  canvas.on_contextrestored(_ => _ = @painted.swap_remove(layer))
  loop {
    pixels = (F64(canvas.client_width) * window.device_pixel_ratio).to_int_clamped(4, most_pixels)
    wanted = (pixels, version_of(layer))
    if @painted.get(layer) != wanted {
      wipe(pen, pixels)
      paint(pen, layer)
      @painted[layer] = wanted
      if layer == :drawing { await rest() }
    }

    _ = await Window.next_frame()
  }
}

// A crowded drawing is slow to paint, so its color is brought up to date less often. A vessel
// that's added, retouched or taken away still shows at once, and so does the last of the color.
// A blank canvas doesn't wait either.
fn rest() {
  shown = (show.vessel_changes, show.is_settled)
  for _ in 0..show.circus.poster.strokes.sum(stroke => stroke.dabs.size) / dabs_a_frame {
    _ = await Window.next_frame()
    if (show.vessel_changes, show.is_settled) != shown or not @painted.has(:drawing) { return }
  }
}

fn paint_live(pen: Pen) {
  draft = if hand.draft is none { nib.draft } else { hand.draft }
  if show.vessel_count == 0 and draft is none and reeling.reel is none { paint_invitation(pen) }
  if reeling.reel is some(reel) { paint_reeling(pen, reel.vessels, reel.progress) }
  if draft is some(stroke) { paint_draft(pen, stroke) }
  paint_performance(pen, show.circus)
  if star.number is some(number) { paint_spotlight(pen, show.circus, number) }
}

pub view PosterView() {
  <div
    class="poster"
    role="application"
    tabindex="0"
    aria-label="A circus poster with {show.vessel_count.with_noun("vessel", "vessels")}"
    on.keydown={nib.press(event)}
    on.keyup={nib.release(event)}
    on.blur={nib.put_away()}
    on.pointerdown={
      nib.put_away()
      hand.press(event)
    }
    on.pointermove={hand.move(event)}
    on.pointerup={hand.lift(event)}
    on.pointercancel={hand.interrupt(event)}
  >
    for layer in Layer.all {
      <canvas class={layer.name} on.mount={await keep_painted(element, layer)}></canvas>
    }
    <Nib/>
  </div>
}
