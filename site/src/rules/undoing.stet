// Undo and Redo are exact, for the whole circus and over any number of steps. Nothing calls these
// functions, which are here to be proved.
import ./circus { Circus }
import ./hurry { Hurry }
import ./poster { Change, Poster }

// All that can happen to a circus, short of reopening it.
pub type Event = change(Change) | wait(milliseconds: Size) | spurt(Hurry)

pub spec fn has_same_flow_and_color(a: Poster, b: Poster) -> Bool {
  identical(a.strokes, b.strokes) and identical(a.circuit, b.circuit) and identical(a.ink, b.ink)
}

// Take a step. Then draw, retouch, clear, undo, redo, wait and hurry as you like, without getting
// more than 1,000 steps ahead. Once every step is undone, all is as it was.
pub fn undo_is_exact(edit circus: Circus, first: Change, events: [Event]) {
  require first is :draw(_) | :retouch(_, _) | :clear
    or (first is :redo and circus.poster.can_redo())
  claim has_same_flow_and_color(circus.poster, old circus.poster)

  spec start = circus.poster
  circus.apply(first)
  var ahead = 1
  for event in events {
    invariant is_ahead_of(circus.poster, start, ahead) and ahead >= 1

    match event {
      :change(:undo) => ahead -= 1
      :change(:redo) => if circus.poster.can_redo() { ahead += 1 }
      :change(_) if ahead == 1000 => break
      :change(_) => ahead += 1
      :wait(_) | :spurt(_) => {}
    }

    play(edit circus, event)
    if ahead == 0 { return }
  }

  while ahead > 0 {
    invariant is_ahead_of(circus.poster, start, ahead)

    circus.apply(:undo)
    ahead -= 1
  }
}

// Undo. Then undo, redo, wait and hurry as you like. Once every step is redone, all is as it was.
pub fn redo_is_exact(edit circus: Circus, events: [Event]) {
  require circus.poster.can_undo()
  require events.all(event => event is :change(:undo | :redo) | :wait(_) | :spurt(_))
  claim has_same_flow_and_color(circus.poster, old circus.poster)

  spec start = circus.poster
  circus.apply(:undo)
  var behind = 1
  for event in events {
    invariant is_behind(circus.poster, start, behind) and behind >= 1

    if event is :change(:undo) and circus.poster.can_undo() { behind += 1 }
    if event is :change(:redo) { behind -= 1 }
    play(edit circus, event)
    if behind == 0 { return }
  }

  while behind > 0 {
    invariant is_behind(circus.poster, start, behind)

    circus.apply(:redo)
    behind -= 1
  }
}

fn play(edit circus: Circus, event: Event) {
  match event {
    :change(change) => circus.apply(change)
    :wait(milliseconds) => circus.advance(milliseconds)
    :spurt(begun) => {
      var hurry = copy begun
      _ = hurry.spurt(edit circus)
    }
  }
}

spec fn is_ahead_of(now: Poster, start: Poster, steps: Int) -> Bool {
  past = now.history.past
  if steps == 0 { return has_same_flow_and_color(now, start) }
  0 < steps <= past.size and past[past.size - steps].is_copy_of(start)
}

spec fn is_behind(now: Poster, start: Poster, steps: Int) -> Bool {
  future = now.history.future
  if steps == 0 { return has_same_flow_and_color(now, start) }
  0 < steps <= future.size and future[future.size - steps].is_copy_of(start)
}
