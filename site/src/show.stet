// The circus that's on the page. Only changes.stet changes its vessels, since that also saves them.
import ./rules/acts { Act }
import ./rules/circus { Circus }
import ./rules/hurry { Hurry }
import ./rules/poster { Change }
import ./rules/stroke { Stroke }

pub var circus = Circus([])

// How often the vessels have changed, as against just their color. It's only for repainting.
pub var vessel_changes = 0

pub live vessel_count = @circus.poster.strokes.size
pub live whole_acts = Act.all.filter(act => act.is_among(@circus.poster.strokes))
pub live is_settled = @circus.poster.is_settled()

pub fn apply(change: Change) {
  @circus.apply(change)
  @vessel_changes += 1
}

pub fn reopen(strokes: [Stroke]) {
  @circus.reopen(strokes)
  @vessel_changes += 1
}

pub fn advance(milliseconds: Size) { @circus.advance(milliseconds) }

// Returns whether the Hurry has finished.
pub fn spurt(edit hurry: Hurry) -> Bool { hurry.spurt(edit @circus) }
