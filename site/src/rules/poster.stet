// A poster's strokes, flow and color, with Undo and Redo.
import extra/undo
import ./circuit { Circuit }
import ./ink { Ink }
import ./stroke { Stroke }
import ./troupe { Footprint }

// What Undo brings back. A sheet from before the page was opened has no record of its ink.
data Sheet { strokes: List<Stroke>, ink: Ink? }

pub type Change = draw(List<Stroke>) | clear | undo | redo

pub type Poster {
  pub readonly strokes: List<Stroke>,
  pub readonly circuit: Circuit,
  pub readonly ink: Ink,
  history: undo.History<Sheet>,
}
  // The flow depends on the strokes alone, and not on how the poster came to have them.
  claim identical(@circuit, Circuit(@strokes))
  claim @history.max_steps > 0

// A poster that was drawn some time ago, and can be undone a stroke at a time.
pub fn Poster.new(strokes: [Stroke]) -> Poster {
  var history = undo.History<Sheet>.new()
  for count in 0..strokes.size {
    history.record(Sheet { strokes: strokes[..count], ink: none })
  }

  circuit = Circuit(strokes)
  Poster { strokes, ink: Ink.settled(circuit), circuit, history }
}

pub fn Poster.can_undo(self) -> Bool { @history.can_undo() }
pub fn Poster.can_redo(self) -> Bool { @history.can_redo() }

pub fn Poster.apply(edit self, change: Change) {
  claim if change is :draw(strokes) { identical(@strokes, old @strokes + strokes) }
  claim if change is :clear { @strokes.is_empty() }

  var sheet = Sheet { strokes: @strokes, ink: @ink }
  match change {
    :draw(strokes) => {
      @history.record(sheet)
      @strokes += strokes
      @circuit = Circuit(@strokes)
      @ink = @ink.extended_to(@circuit)
    }
    :clear => {
      @history.record(sheet)
      @turn_to(Sheet { strokes: [], ink: none })
    }
    :undo => if @history.undo(edit sheet) { @turn_to(sheet) }
    :redo => if @history.redo(edit sheet) { @turn_to(sheet) }
  }
}

fn Poster.turn_to(edit self, sheet: Sheet) {
  @strokes = sheet.strokes
  @circuit = Circuit(@strokes)
  @ink = sheet.ink else Ink.settled(@circuit)
}

// Returns whether the color changed.
pub fn Poster.advance(edit self, footprints: [Footprint], milliseconds: Int) -> Bool {
  @ink.advance(@circuit, footprints, milliseconds)
}

// Draw or clear, let the cells run for as long as you like, and undo. All is as it was. Nothing
// calls this function, which is here to be proved.
pub fn undo_is_exact(edit poster: Poster, change: Change, frames: [(List<Footprint>, Int)]) {
  require change is :draw(_) | :clear
  claim identical(poster.strokes, old poster.strokes)
  claim identical(poster.circuit, old poster.circuit)
  claim identical(poster.ink, old poster.ink)

  poster.apply(change)
  for (footprints, milliseconds) in frames { _ = poster.advance(footprints, milliseconds) }

  poster.apply(:undo)
}
