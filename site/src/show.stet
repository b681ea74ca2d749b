// The state of the show, and the clock that drives it.
import ./paint/vessels { Vessel, vessels_of }
import ./rules/acts { Act }
import ./rules/brush { Brush }
import ./rules/circus { Circus }
import ./rules/hurry { Hurry }
import ./rules/picking { vessel_near }
import ./rules/point { Point }
import ./rules/poster { Change }
import ./rules/retouch { Retouch }
import ./rules/ringmaster
import ./rules/stroke { Stroke, fit_on_a_poster }
import ./saves

// These are in milliseconds. A hidden tab gets no frames, so a long gap counts as a short one.
const longest_gap = 250.0
const longest_step = 20
const reeling_time = 900.0

// Vessels that have already left the circulation, and are still being wound in.
pub data Reel { vessels: List<Vessel>, progress: F64 = 0.0 }

// If another tab changes the poster, this one starts again from that, so Undo can't erase its work
// unseen.
live save = saves.poster(on.arrival: reopen())

// Whether a blank poster stands in for one that can't be read.
live is_poster_lost = @vessel_count == 0 and @save.is_unreadable

// The ringmaster's greeting follows the saves, until he has something else to say.
var said: Text? = none
pub live remark = @said else ringmaster.greeting(@is_poster_lost, saves.is_billing_lost)

pub var circus = Circus([])
pub var reel: Reel? = none
pub var is_paused = false
pub var frame_number = 0

// This goes up whenever the vessels change, and not just their color.
pub var revision = 0

// The Hurry that's under way. It runs whether or not the show is paused.
var rush: Hurry? = none
pub live is_settled = @circus.poster.is_settled()

// The number of the cell in the spotlight.
pub var star: Int? = none

// The show slows down while that cell is in the heart or a tent, so that each chamber can be seen.
live pace = if @star is some(number) and @circus.troupe.cells[number].place is :inside(_, _) {
  0.4
} else {
  1.0
}

pub var is_retouching = false

// The pick goes by its vessel's id, since Undo and Redo can move that in the drawing order.
var picked_id: Size? = none
pub live picked = @circus.poster.circuit.layouts.find_where(layout => layout.id == @picked_id)

pub live vessel_count = @circus.poster.strokes.size
pub live acts_on_stage = Act.all.filter(act => act.is_among(@circus.poster.strokes))

pub fn say(words: Str) { @said = words }

pub fn toggle_pause() {
  call_off_hurry()
  @is_paused = not @is_paused
}

pub fn start_hurry() {
  if @is_settled or @rush is not none { return }
  @rush = Hurry()
  say(ringmaster.hurrying)
}

pub fn call_off_hurry() {
  if @rush.take() is not none { say(ringmaster.called_off) }
}

pub fn follow(cell: Int?) { @star = cell }

// This prefers a cell that's just starting its round trip.
pub fn toggle_spotlight() {
  starting = @circus.troupe.cells.find_where(cell => cell.place is :inside(:right_atrium, _))
  @star = if @star is none { starting else 0 } else { none }
}

pub fn set_retouching(is_on: Bool) {
  @is_retouching = is_on
  pick(none)
}

pub fn pick(vessel: Int?) {
  @picked_id = vessel.map(it => @circus.poster.circuit.layouts[it].id)
}

pub fn pick_near(target: Point, reach: F64) {
  pick(vessel_near(@circus.poster.circuit, target, reach))
}

pub fn draw(brush: Brush) {
  stroke = brush.stroke() else return say(ringmaster.too_short)
  _ = @save.catch_up()
  add([stroke])
}

pub fn bring_on(act: Act) {
  // Another tab may have brought on some of the act, or all of it.
  _ = @save.catch_up()
  missing = act.missing_from(@circus.poster.strokes)
  if missing.is_empty() { say(ringmaster.caught_up) } else { add(missing) }
}

fn add(take strokes: List<Stroke>) {
  if fit_on_a_poster(@circus.poster.strokes + strokes) {
    apply(:draw(strokes))
  } else {
    say(ringmaster.full_house)
  }
}

pub fn can_retouch(how: Retouch) -> Bool {
  @picked is some(vessel) and how.would_change(@circus.poster.strokes[vessel])
}

pub fn retouch_picked(how: Retouch) {
  if @picked is some(vessel) and can_retouch(how) { apply(:retouch(vessel, how)) }
}

pub fn undo() {
  if @circus.poster.can_undo() { apply(:undo) }
}

pub fn redo() {
  if @circus.poster.can_redo() { apply(:redo) }
}

pub fn clear() {
  if @vessel_count > 0 { apply(:clear) }
}

fn apply(change: Change) {
  if @save.catch_up() {
    say(ringmaster.caught_up)
    return
  }

  call_off_hurry()
  vessels = vessels_of(@circus.poster)
  parachutes = @circus.troupe.parachutes()
  @circus.apply(change)
  @revision += 1
  @save.set(@circus.poster.strokes)
  if @picked is none { pick(none) }
  gone = vessels.filter(vessel => not @circus.poster.circuit.layouts.any(it => it.id == vessel.id))
  @reel = if gone.is_empty() { none } else { Reel { vessels: gone } }
  passengers = @circus.troupe.parachutes() - parachutes
  @said = match change {
    :draw(strokes) => ringmaster.on_drawing(@circus.poster, strokes.size)
    :retouch(vessel, how) => ringmaster.on_retouching(@circus.poster, vessel, how, passengers)
    else => if gone.is_empty() { ringmaster.encore } else { ringmaster.on_reeling_in(passengers) }
  }
}

fn reopen() {
  call_off_hurry()
  @circus.reopen(@save.strokes)
  @revision += 1
  @reel = none
  pick(none)
}

task perform {
  reopen()
  var last_frame = await Window.next_frame()
  loop {
    now = await Window.next_frame()
    gap = min(now - last_frame, longest_gap)
    last_frame = now
    wind_reel(gap)
    if not @is_paused { run_troupe((gap * @pace).round().to_int_clamped()) }
    run_hurry()
    @frame_number += 1
  }
}

fn wind_reel(milliseconds: F64) {
  if edit @reel is some(reel) { reel.progress += milliseconds / reeling_time }
  if @reel is some(reel) and reel.progress >= 1.0 { @reel = none }
}

fn run_hurry() {
  if edit @rush is some(rush) and rush.spurt(edit @circus) {
    @rush = none
    say(ringmaster.color_is_in)
  }
}

fn run_troupe(milliseconds: Int) {
  for done in 0..milliseconds by longest_step {
    @circus.advance(min(milliseconds - done, longest_step))
  }
}
