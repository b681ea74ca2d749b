// What the pointer is doing to the poster.
import ./changes
import ./pick
import ./rules/brush { Brush }
import ./rules/paper
import ./rules/picking { cell_near }
import ./rules/point { Point }
import ./rules/stroke { Pigment }
import ./show
import ./star

// These are in the screen's pixels.
const picking_reach = 24.0
const longest_click = 10.0

data Gesture {
  // Only the first finger draws, so a palm that lands later does no harm.
  pointer: Int,
  brush: Brush,
  start: Point,
  // Whether the pointer has stayed close to the start all along.
  is_click: Bool = true,
  // Cells move quickly, so a click picks the one that was there when it began.
  cell: Int?,
}

var gesture: Gesture? = none
pub var pigment = Pigment.crimson

pub live draft = @gesture?.brush.stroke()

pub fn dip(chosen: Pigment) { @pigment = chosen }

fn units_per_pixel(event: PointerEvent) -> F64 { paper.width / event.width }

fn point_of(event: PointerEvent) -> Point { Point(event.x, event.y) * units_per_pixel(event) }

pub fn press(event: PointerEvent) {
  if event.button != 0 or (@gesture is some(held) and held.pointer != event.id) { return }
  start = point_of(event)
  @gesture = Gesture {
    pointer: event.id,
    brush: Brush(@pigment, start, event.time_stamp),
    start,
    cell: cell_near(show.circus, start, picking_reach * units_per_pixel(event)),
  }
}

pub fn move(event: PointerEvent) {
  if edit @gesture is some(held) and held.pointer == event.id {
    held.brush.move_to(point_of(event), event.time_stamp)
    slip = held.start.distance(point_of(event))
    if slip > longest_click * units_per_pixel(event) { held.is_click = false }
  }
}

pub fn lift(event: PointerEvent) {
  if @gesture?.pointer != event.id { return }
  move(event)
  ended = @gesture.take() else return

  // On a small screen a click can slip far enough to make a stroke, so the click comes first.
  if ended.is_click and pick.is_retouching {
    pick.choose_near(ended.start, picking_reach * units_per_pixel(event))
  } else if ended.is_click and (ended.cell is not none or star.number is not none) {
    star.follow(ended.cell)
  } else {
    changes.draw(ended.brush)
  }
}

pub fn interrupt(event: PointerEvent) {
  if @gesture?.pointer == event.id { cut_short() }
}

// The line ends where it had got to, since an interruption needn't say where the pointer is.
fn cut_short() {
  ended = @gesture.take() else return
  if not ended.is_click { changes.draw(ended.brush) }
}

pub fn let_go() { @gesture = none }

// A button that's released in another window is never reported.
task cut_short_on_blur {
  loop {
    await Window.wait_for(["blur"])
    cut_short()
  }
}
