// Every change to the poster's vessels, from this tab or another, and all that follows from one.
import ./hurrying
import ./paint/vessels { vessels_of }
import ./pick
import ./reeling
import ./remark { say }
import ./rules/acts { Act }
import ./rules/brush { Brush }
import ./rules/poster { Change }
import ./rules/retouch { Retouch }
import ./rules/ringmaster
import ./rules/stroke { Stroke, fit_on_a_poster }
import ./saves
import ./show

// If another tab changes the poster, this one starts again from that, so Undo can't erase its work
// unseen.
live save = saves.poster(on.arrival: put_up_saved_poster())

// Whether a blank poster stands in for one that can't be read.
pub live is_poster_lost = show.vessel_count == 0 and @save.is_unreadable

task open { put_up_saved_poster() }

fn put_up_saved_poster() {
  hurrying.call_off()
  show.reopen(@save.strokes)
  reeling.stop()
  pick.drop()
}

pub fn draw(brush: Brush) {
  stroke = brush.stroke() else return say(ringmaster.too_short)
  _ = @save.catch_up()
  add([stroke])
}

pub fn bring_on(act: Act) {
  // Another tab may have brought on some of the act, or all of it.
  _ = @save.catch_up()
  missing = act.missing_from(show.circus.poster.strokes)
  if missing.is_empty() { say(ringmaster.caught_up) } else { add(missing) }
}

fn add(take strokes: List<Stroke>) {
  if fit_on_a_poster(show.circus.poster.strokes + strokes) {
    make_unless_behind(:draw(strokes))
  } else {
    say(ringmaster.full_house)
  }
}

pub fn can_retouch(how: Retouch) -> Bool {
  pick.vessel is some(vessel) and how.would_change(show.circus.poster.strokes[vessel])
}

pub fn retouch_picked(how: Retouch) {
  if pick.vessel is some(vessel) and can_retouch(how) { make_unless_behind(:retouch(vessel, how)) }
}

pub fn undo() {
  if show.circus.poster.can_undo() { make_unless_behind(:undo) }
}

pub fn redo() {
  if show.circus.poster.can_redo() { make_unless_behind(:redo) }
}

pub fn clear() {
  if show.vessel_count > 0 { make_unless_behind(:clear) }
}

// A change that was meant for an out-of-date poster is skipped.
fn make_unless_behind(change: Change) {
  if @save.catch_up() { say(ringmaster.caught_up) } else { make(change) }
}

fn make(change: Change) {
  vessels = vessels_of(show.circus.poster)
  parachutes = show.circus.troupe.parachutes()
  hurrying.call_off()
  show.apply(change)
  @save.set(show.circus.poster.strokes)
  pick.drop_if_gone()

  gone = vessels.filter(vessel => show.circus.poster.circuit.place_of(vessel.id) is none)
  passengers = show.circus.troupe.parachutes() - parachutes
  say(ringmaster.on_change(change, show.circus.poster, gone.size, passengers))
  reeling.start(gone)
}
