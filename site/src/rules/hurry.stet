// A Hurry runs the show fast, until its color is all in. It has no way to paint, so the cells still
// carry all the color, and keep every rule of `Circus.advance` at each step.
import ./circus { Circus }
import ./poster { Poster, differ_only_in_ink }
import ./usher { beat_length }

// A spurt is short enough to run between two frames.
const steps_a_spurt = 100

// These are in milliseconds. Long steps cover more road, but bunch the cells at the junctions, so
// only a Hurry that drags on takes them. The odd half beat lets the cannon fire every other step.
const first_step = 40
const step_growth = 10
const longest_step = beat_length * 3 / 2

pub type Hurry { step: Size = first_step }

pub fn Hurry.new() -> Hurry { Hurry {} }

// Runs the show on a little, and returns whether the Hurry has finished.
pub fn Hurry.spurt(edit self, edit circus: Circus) -> Bool {
  // No vessel, junction or flow changes, and nor does any step of Undo or Redo.
  claim differ_only_in_ink(old circus.poster, circus.poster)
  claim Circus.apply never called and Circus.reopen never called
  claim circus.edition > old circus.edition or identical(circus.poster, old circus.poster)

  // It finishes just when every tone is what a reload would show.
  claim if Poster(circus.poster.strokes) returns reloaded {
    result == (circus.poster.ink.tones == reloaded.ink.tones)
  }

  for _ in 0..steps_a_spurt { circus.advance(@step) }
  @step = min(@step + step_growth, longest_step)
  circus.poster.is_settled()
}
