// The Hurry that's under way. It runs whether or not the show is paused.
import ./remark { say }
import ./rules/hurry { Hurry }
import ./rules/ringmaster
import ./show

var rush: Hurry? = none

pub fn start() {
  if show.is_settled or @rush is not none { return }
  @rush = Hurry()
  say(ringmaster.hurrying)
}

pub fn call_off() {
  if @rush.take() is not none { say(ringmaster.called_off) }
}

pub fn spurt() {
  if edit @rush is some(rush) and show.spurt(edit rush) {
    @rush = none
    say(ringmaster.color_is_in)
  }
}
