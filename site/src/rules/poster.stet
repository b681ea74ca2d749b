// A poster's strokes, flow and color, with Undo and Redo.
import ./circuit { Circuit }
import ./history { History, max_steps }
import ./ink { Ink }
import ./plumbing { are_kept, later_strokes_keep_channels }
import ./retouch { Retouch, is_retouched }
import ./stroke { Stroke }
import ./troupe { Footprint }

// What Undo brings back. A sheet from before the page was opened has no record of its ink.
pub type Sheet { strokes: List<Stroke>, ink: Ink? }
  claim if @ink is some(ink) { ink.fits(Circuit(@strokes)) }

pub type Change = draw(List<Stroke>) | retouch(vessel: Int, how: Retouch) | clear | undo | redo

pub type Poster {
  pub readonly strokes: List<Stroke>,
  pub readonly circuit: Circuit,
  pub readonly ink: Ink,
  pub readonly history: History<Sheet>,
}
  // The flow depends on the strokes alone, and not on how the poster came to have them.
  claim Circuit(@strokes) returns _ and identical(@circuit, Circuit(@strokes))
  claim @ink.fits(@circuit)

// A poster that was drawn some time ago, and can be undone a stroke at a time.
pub fn Poster.new(strokes: [Stroke]) -> Poster {
  claim result.is_reopened_with(strokes)

  var history = History<Sheet>()
  for count in 0..strokes.size {
    history.record(Sheet { strokes: strokes[..count], ink: none })
  }

  circuit = Circuit(strokes)
  Poster { strokes, ink: Ink.settled(circuit), circuit, history }
}

pub fn Poster.can_undo(self) -> Bool { not @history.past.is_empty() }
pub fn Poster.can_redo(self) -> Bool { not @history.future.is_empty() }

// Whether no color is left to arrive or fade.
pub fn Poster.is_settled(self) -> Bool {
  claim if Poster(@strokes) returns reloaded { result == (@ink.tones == reloaded.ink.tones) }

  @ink.tones == Ink.settled(@circuit).tones
}

pub fn Poster.apply(edit self, change: Change) {
  claim is_changed_by(change, old self, self)
  claim if change is :draw(_) | :clear { are_nested(old @strokes, @strokes) }

  sheet = Sheet { strokes: @strokes, ink: @ink }
  next = match change {
    :draw(strokes) => {
      @history.record(sheet)
      @strokes += strokes
      @circuit = Circuit(@strokes)
      proof later_strokes_keep_channels(@strokes, old @strokes.size)
      prove identical(@strokes[..old @strokes.size], old @strokes)
      prove are_kept(old @circuit.channels, @circuit.channels)
      @ink = @ink.carried_by_number(@circuit)
      return
    }
    :retouch(vessel, how) => {
      @history.record(sheet)
      @strokes = how.applied(@strokes, @circuit.layouts, vessel)
      before = replace(edit @circuit, Circuit(@strokes))
      @ink = @ink.carried_by_id(before, @circuit)
      return
    }
    :clear => {
      @history.record(sheet)
      Sheet { strokes: [], ink: none }
    }
    :undo => @history.undo(sheet) else return
    :redo => @history.redo(sheet) else return
  }

  @strokes = next.strokes
  @circuit = Circuit(@strokes)
  @ink = next.ink else Ink.settled(@circuit)
}

// Returns whether the color changed.
pub fn Poster.advance(edit self, footprints: [Footprint], milliseconds: Size) -> Bool {
  @ink.advance(@circuit, footprints, milliseconds)
}

pub spec fn is_changed_by(change: Change, before: Poster, after: Poster) -> Bool {
  (was, now) = (before.history, after.history)
  match change {
    :draw(strokes) => identical(after.strokes, before.strokes + strokes)
      and after.ink.adds_nothing_to(before.ink)
      and is_new_step(before, after)
    :retouch(vessel, how) => is_new_step(before, after)
      and is_retouched(before.strokes, before.circuit.layouts, vessel, how, after.strokes)
      and moves_nothing(before.circuit, after.circuit, vessel, how)
      and after.ink.keeps_just(before.ink, before.circuit, after.circuit)
    :clear => after.strokes.is_empty() and is_new_step(before, after)
    :undo if was.past.is_empty() => identical(after, before)
    :undo => is_taken_off(after, was.past, now.past) and is_put_on(before, was.future, now.future)
    :redo if was.future.is_empty() => identical(after, before)
    :redo => is_taken_off(after, was.future, now.future) and is_put_on(before, was.past, now.past)
  }
}

// Whether each vessel that wasn't removed has the line and the joints that it had. All but the
// retouched one have their ink and their widths too.
spec fn moves_nothing(was: Circuit, now: Circuit, vessel: Int, how: Retouch) -> Bool {
  every i, layout in was.layouts {
    j = if how is :remove and i > vessel { i - 1 } else { i }
    if i != vessel or how is not :remove {
      identical(now.layouts.get(j), some(layout)) and any a in was.channels {
        a.is_vessel(layout.id) and any b in now.channels {
          b.is_vessel(layout.id)
            and identical(b.points, a.points)
            and (i == vessel or (b.kind == a.kind and identical(b.widths, a.widths)))
        }
      }
    }
  }
}

pub spec fn Poster.is_reopened_with(self, strokes: [Stroke]) -> Bool {
  past = @history.past
  identical(@strokes, strokes)
    and identical(@ink, Ink.settled(@circuit))
    and @history.future.is_empty()
    and past.size == min(strokes.size, max_steps)
    and every i, sheet in past {
      sheet.ink is none and identical(sheet.strokes, strokes[..strokes.size - past.size + i])
    }
}

pub spec fn differ_only_in_ink(a: Poster, b: Poster) -> Bool {
  identical(a.strokes, b.strokes)
    and identical(a.circuit, b.circuit)
    and identical(a.history, b.history)
}

spec fn is_new_step(before: Poster, after: Poster) -> Bool {
  past = before.history.past
  kept = past[if past.size == max_steps { 1 } else { 0 }..]
  is_put_on(before, kept, after.history.past) and after.history.future.is_empty()
}

// Whether a pile of sheets has gained a copy of the poster, and is otherwise the same.
spec fn is_put_on(poster: Poster, pile: [Sheet], taller: [Sheet]) -> Bool {
  taller.last() is some(top)
    and top.is_copy_of(poster)
    and identical(taller[..taller.size - 1], pile)
}

// Whether a pile has lost just its top sheet, and the poster shows that.
spec fn is_taken_off(poster: Poster, pile: [Sheet], shorter: [Sheet]) -> Bool {
  pile.last() is some(top) and top.is_shown_by(poster) and identical(pile[..pile.size - 1], shorter)
}

pub spec fn Sheet.is_copy_of(self, poster: Poster) -> Bool {
  @ink is not none and @is_shown_by(poster)
}

spec fn Sheet.is_shown_by(self, poster: Poster) -> Bool {
  identical(@strokes, poster.strokes)
    and identical(poster.ink, @ink else Ink.settled(poster.circuit))
}

// Whether one drawing is the start of the other.
pub spec fn are_nested(a: [Stroke], b: [Stroke]) -> Bool {
  shared = min(a.size, b.size)
  identical(a[..shared], b[..shared])
}

// A channel's number means the same line before and after the last strokes come or go.
pub proof fn nested_posters_share_channels(a: Poster, b: Poster) {
  claim if are_nested(a.strokes, b.strokes) {
    are_kept(a.circuit.channels, b.circuit.channels)
      or are_kept(b.circuit.channels, a.circuit.channels)
  }

  if not are_nested(a.strokes, b.strokes) { return }
  if a.strokes.size <= b.strokes.size {
    prove identical(b.strokes[..a.strokes.size], a.strokes)
    later_strokes_keep_channels(b.strokes, a.strokes.size)
  } else {
    prove identical(a.strokes[..b.strokes.size], b.strokes)
    later_strokes_keep_channels(a.strokes, b.strokes.size)
  }
}
