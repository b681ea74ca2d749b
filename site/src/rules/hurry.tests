import ./acts { Act }
import ./poster { Poster }
import ./retouch { Retouch }
import ./samples { Board, Doodle, hatching, line, pass_time, strokes_of }

// Hurries, and returns whether that finished within this many spurts.
fn finishes(edit circus: Circus, spurts: Int) -> Bool {
  var hurry = Hurry()
  for _ in 0..spurts {
    if hurry.spurt(edit circus) { return true }
  }

  false
}

test "a poster is settled while it's blank or just opened, and not while color is on its way" {
  expect Poster([]).is_settled()
  var poster = Poster(Act.seal.strokes())
  expect poster.is_settled()
  poster.apply(:retouch(0, each(Retouch.squeeze, Retouch.widen, Retouch.reink(:gold))))
  expect not poster.is_settled()
  poster.apply(:undo)
  expect poster.is_settled()
}

test "a few spurts fill in the Lion, drain it, and re-ink all of it, even beside 160 hairlines" {
  set_time_limit(120s)
  var circus = Circus([])
  for strokes in [hatching()[..each(0, 160)] + Act.lion.strokes(), Act.shortcut.strokes()] {
    circus.apply(:draw(strokes))
    expect finishes(edit circus, 6) and circus.poster.ink == Poster(circus.poster.strokes).ink
  }

  for vessel in circus.poster.strokes.size - 37..circus.poster.strokes.size {
    circus.apply(:retouch(vessel, :reink(:cobalt)))
  }

  expect finishes(edit circus, 12) and circus.poster.ink == Poster(circus.poster.strokes).ink
}

test "on any poster, a Hurry ends at a reload's color, which waiting then doesn't change" (
  doodles: [Doodle; 6],
  how: Retouch,
) {
  set_time_limit(120s)
  board = each(Board.all)
  var circus = Circus([line(100, 300, 280, 300)] + strokes_of(doodles[..3], board))
  circus.apply(:draw(strokes_of(doodles[3..], board)))
  pass_time(edit circus, 8s, step: 400ms)
  circus.apply(:retouch(0, how))

  reloaded = Poster(circus.poster.strokes)
  expect finishes(edit circus, 200)
  expect circus.poster.circuit == reloaded.circuit and circus.poster.ink == reloaded.ink
  pass_time(edit circus, 8s, step: 400ms)
  expect circus.poster.ink == reloaded.ink
}

test "the longest steps never keep missing the heartbeat, wherever in it they begin" {
  var circus = Circus([])
  circus.advance(each(0..beat_length / 20) * 20)
  circus.apply(:draw([line(100, 200, 400, 200)]))
  var hurry = Hurry { step: longest_step }
  expect hurry.spurt(edit circus)
}
