// The clock that drives the show, a frame at a time.
import ./hurrying
import ./reeling
import ./show
import ./star

// These are in milliseconds. A hidden tab gets no frames, so a long gap counts as a short one.
const longest_gap = 250.0
const longest_step = 20

pub var is_paused = false
pub var frame_number = 0

pub fn toggle_pause() {
  hurrying.call_off()
  @is_paused = not @is_paused
}

task perform {
  var last_frame = await Window.next_frame()
  loop {
    now = await Window.next_frame()
    gap = min(now - last_frame, longest_gap)
    last_frame = now
    reeling.wind(gap)
    if not @is_paused { run_troupe((gap * star.pace).round().to_int_clamped()) }
    hurrying.spurt()
    @frame_number += 1
  }
}

fn run_troupe(milliseconds: Int) {
  for done in 0..milliseconds by longest_step {
    show.advance(min(milliseconds - done, longest_step))
  }
}
