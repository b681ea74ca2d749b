// The state of the show, and the clock that drives it.
import ./rules/acts { Act }
import ./rules/circus { Circus }
import ./rules/stroke { Stroke }

// These are in milliseconds. A hidden tab gets no frames, so a long gap counts as a short one.
const longest_gap = 250.0
const longest_step = 20

pub var circus = Circus([])

pub live vessel_count = @circus.poster.strokes.size
pub live acts_on_stage = Act.all.filter(act => act.is_among(@circus.poster.strokes))

pub fn draw(strokes: [Stroke]) { @circus.apply(:draw(strokes)) }

task perform {
  var last_frame = await Window.next_frame()
  loop {
    now = await Window.next_frame()
    pass(min(now - last_frame, longest_gap).round().to_int_clamped())
    last_frame = now
  }
}

fn pass(milliseconds: Int) {
  for done in 0..milliseconds by longest_step {
    @circus.advance(min(milliseconds - done, longest_step))
  }
}
