// What the keyboard is doing to the poster. Its nib stands in for the pointer.
import ./changes
import ./hand
import ./pick
import ./rules/brush { Brush }
import ./rules/paper
import ./rules/picking { cell_near }
import ./rules/point { Point }
import ./rules/stroke { thinnest, widest }
import ./show
import ./star

const step = 10.0
const stride = 40.0
const lane_width = 8.0

var is_in_use = false
var tip = Point(240, 500)
var width = lane_width
var brush: Brush? = none

// Only the last key to go down repeats, so a slant needs a record of the other.
var held_arrows = Map<Text, Point>()

pub live draft = @brush?.stroke()

pub fn press(event: KeyEvent) {
  if event.ctrl or event.meta or event.alt { return }
  match event.key {
    "ArrowLeft" => move(event, Point(-1, 0))
    "ArrowRight" => move(event, Point(1, 0))
    "ArrowUp" => move(event, Point(0, -1))
    "ArrowDown" => move(event, Point(0, 1))
    "1" => @width = thinnest
    "2" => @width = lane_width
    "3" => @width = widest
    " " if event.repeat => {}
    " " => if @brush is none { @brush = Brush(hand.pigment, @tip, 0.0) } else { lift() }
    "Enter" if pick.is_retouching => pick.choose_near(@tip, F64.infinity())
    "Enter" => star.follow(cell_near(show.circus, @tip, F64.infinity()))
    else => return
  }

  event.prevent_default()
  @is_in_use = true
}

pub fn release(event: KeyEvent) {
  _ = @held_arrows.swap_remove(event.key)

  // A click gives the poster the focus too, but shouldn't bring out the nib.
  if event.key == "Tab" { @is_in_use = true }
}

pub fn let_go() { @brush = none }

pub fn put_away() {
  lift()
  @held_arrows.clear()
  @is_in_use = false
}

fn move(event: KeyEvent, direction: Point) {
  @held_arrows[event.key] = direction
  distance = if event.shift { stride } else { step }
  for _, held in @held_arrows { @tip = paper.kept_inside_border(@tip + held * distance) }
  if edit @brush is some(down) { down.line_to(@tip, @width) }
}

fn lift() {
  ended = @brush.take() else return
  changes.draw(ended)
}

pub view Nib() {
  if not @is_in_use { return }

  <div
    class="nib"
    class.down={@brush is not none}
    style.left="{100.0 * @tip.x / paper.width}%"
    style.top="{100.0 * @tip.y / paper.height}%"
    style.width="{100.0 * @width / paper.width}%"
  ></div>
  <p class="legend">
    "Arrows move, and Shift hurries. Space starts and ends a stroke. "
    "1, 2 and 3 set its width. "
    if pick.is_retouching { "Enter picks a vessel." } else { "Enter follows a cell." }
  </p>
}
