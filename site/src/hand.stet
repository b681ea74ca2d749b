// What the pointer is doing to the poster.
import ./rules/brush { Brush }
import ./rules/paper
import ./rules/point { Point }
import ./rules/stroke { Pigment }
import ./show
import ./rules/ringmaster

// Only the first finger draws, so a palm that lands later does no harm.
data Gesture { pointer: Int, brush: Brush }

var gesture: Gesture? = none
pub var pigment = Pigment.crimson

pub live draft = @gesture?.brush.stroke()

pub fn dip(chosen: Pigment) { @pigment = chosen }

fn point_of(event: PointerEvent) -> Point { Point(event.x, event.y) * (paper.width / event.width) }

pub fn press(event: PointerEvent) {
  if event.button != 0 or (@gesture is some(held) and held.pointer != event.id) { return }
  @gesture = Gesture {
    pointer: event.id,
    brush: Brush(@pigment, point_of(event), event.time_stamp),
  }
}

pub fn move(event: PointerEvent) {
  if edit @gesture is some(held) and held.pointer == event.id {
    held.brush.move_to(point_of(event), event.time_stamp)
  }
}

pub fn lift(event: PointerEvent) {
  if @gesture?.pointer != event.id { return }
  move(event)
  if @draft is some(stroke) { show.draw([stroke]) } else { show.say(ringmaster.too_short) }
  @gesture = none
}

pub fn interrupt(event: PointerEvent) {
  if @gesture?.pointer == event.id { let_go() }
}

pub fn let_go() { @gesture = none }

// A button that's released in another window is never reported.
task let_go_on_blur {
  loop {
    await Window.wait_for(["blur"])
    let_go()
  }
}
