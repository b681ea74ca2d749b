import ./ink { Ink }
import ./retouch { Retouch }
import ./samples { Board, Doodle, line, pass_time, strokes_of }

type Step = draw(Doodle) | retouch(u8, Retouch) | clear | undo | redo | watch

fn looks_the_same(a: Poster, b: Poster) -> Bool {
  a.strokes == b.strokes and a.circuit == b.circuit and a.ink == b.ink
}

test "Undo and Redo match two stacks of whole posters, while the cells run" (steps: [Step; 14]) {
  board = each(Board.all)
  var circus = Circus([])
  var past = List<Poster>(), future = List<Poster>()
  for step in steps {
    before = copy circus.poster
    match step {
      :watch => pass_time(edit circus, 4500ms, step: 300ms)
      :draw(_) | :clear => {
        circus.apply(
          if step is :draw(doodle) { :draw(strokes_of([doodle], board)) } else { :clear }
        )
        past.push(before)
        future.clear()
      }
      :retouch(pick, how) => {
        if before.strokes.is_empty() { continue }
        vessel = Int(pick) % before.strokes.size
        if not how.would_change(before.strokes[vessel]) { continue }
        circus.apply(:retouch(vessel, how))
        past.push(before)
        future.clear()
      }
      :undo => {
        circus.apply(:undo)
        if not past.is_empty() { future.push(before) }
        expect looks_the_same(circus.poster, past.pop() else before)
      }
      :redo => {
        circus.apply(:redo)
        if not future.is_empty() { past.push(before) }
        expect looks_the_same(circus.poster, future.pop() else before)
      }
    }
  }
}

test "a reopened poster is undone a stroke at a time, to the color that it had settled at" {
  lane = line(100, 200, 400, 200)
  var circus = Circus([lane, line(800, 300, 900, 300, width: 28.0)])
  circus.apply(:undo)
  expect looks_the_same(circus.poster, Poster([lane]))
  circus.apply(:undo)
  expect circus.poster.circuit.is_blank() and not circus.poster.can_undo()
}

test "Undo reaches back exactly 1,000 steps, and Redo comes all the way forward" {
  var circus = Circus([])
  dashes = List.filled_by(501, i => line(F64(100 + i), 200, F64(115 + i), 200))
  for stroke in dashes {
    circus.apply(:draw([stroke]))
    circus.apply(:clear)
  }

  // That's step 1,003, so the first three are forgotten.
  circus.apply(:draw(dashes[..2]))
  for _ in 0..999 { circus.apply(:undo) }
  expect circus.poster.can_undo()
  circus.apply(:undo)
  expect circus.poster.strokes == [dashes[1]] and not circus.poster.can_undo()
  for _ in 0..1000 { circus.apply(:redo) }
  expect circus.poster.strokes == dashes[..2] and not circus.poster.can_redo()
}

// The tones after 400 ms, in which one that's too deep loses 100, and each passing cell adds 200.
fn expected_tones(before: Circus, after: Circus) -> List<List<Int>> {
  limits = Ink.settled(before.poster.circuit).tones
  var tones = before.poster.ink.tones
  for channel, row in limits {
    for i, limit in row {
      tones[channel][i] -= (tones[channel][i] - limit).clamp(0, 100)
    }
  }

  for number, cell in before.troupe.cells {
    (:road(from), :road(to)) = (cell.place, after.troupe.cells[number].place) else continue
    if from.channel != to.channel { continue }
    for i, limit in limits[from.channel] {
      middle = F64(i) + 0.5
      if (from.position < middle) == (to.position < middle) { continue }
      tones[from.channel][i] += (limit - tones[from.channel][i]).clamp(0, 200)
    }
  }

  tones
}

test "on any poster, each cell inks just what it passes, and the rest fades to its traffic" (
  doodles: [Doodle; 4],
) {
  var circus = Circus([line(100, 300, 280, 300)])
  pass_time(edit circus, 8s, step: 400ms)
  circus.apply(:draw(strokes_of(doodles, each(Board.all))))
  for _ in 0..20 {
    before = copy circus
    circus.advance(400)
    expect circus.poster.ink.tones == expected_tones(before, circus)
  }
}

test "a highway stays busy while the artist hatches with quick hairlines" {
  var circus = Circus([line(100, 200, 400, 200, width: 28.0)])
  highway = circus.poster.circuit.channels.size - 1
  for y in 200..650 by 15 {
    circus.apply(:draw([line(850, F64(y), 1000, F64(y), width: 2.2)]))
    pass_time(edit circus, 700ms, step: 20ms)
  }

  expect circus.poster.circuit.vessel_flows()[0] > 90_000
  expect circus.troupe.cells.count(it => it.place is :road(road) and road.channel == highway) > 30
}

test "Undo sends home just those whose channel has gone, and drawing sends nobody" (
  doodles: [Doodle; 6],
) {
  board = each(Board.all)
  var circus = Circus(strokes_of(doodles[..3], board))
  for change in [Change.draw(strokes_of(doodles[3..], board)), :undo] {
    pass_time(edit circus, 10s, step: 400ms)
    before = copy circus.troupe.cells
    circus.apply(change)
    for i, cell in before {
      :road(road) = cell.place else continue
      has_gone = road.channel >= circus.poster.circuit.channels.size
      expect (circus.troupe.cells[i].place is :parachute(_, _)) == has_gone
    }
  }
}
