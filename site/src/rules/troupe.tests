import ./samples { Doodle, line, strokes_of }

fn run(edit troupe: Troupe, circuit: Circuit, seconds: Int) {
  for _ in 0..seconds * 10 { _ = troupe.advance(circuit, 100) }
}

test "on a blank poster, the opening act waits by the cannon and the rest stay seated" {
  var troupe = Troupe()
  for _ in 0..500 { expect troupe.advance(Circuit([]), 20).is_empty() }
  expect troupe.cells.count(it => it.place is :inside(:left_ventricle, _)) == 24
  expect troupe.cells.count(it => it.place is :seat) == 176
}

test "a cell leaves the cannon full, and comes home spent" {
  circuit = Circuit([line(100, 200, 400, 200)])
  var troupe = Troupe()
  run(edit troupe, circuit, 9)
  var loads = Set<(Bool, Text)>()
  for cell in troupe.cells {
    :road(road) = cell.place else continue
    kind = circuit.channels[road.channel].kind
    if kind is not :vessel(_) {
      loads.add((kind is :flight, cell.oxygen(circuit).to_fixed(2)))
    }
  }

  expect loads.size == 2 and loads.has((true, "1.00")) and loads.has((false, "0.00"))
}

test "nobody is stranded, whatever is drawn or taken away" (doodles: [Doodle; 5], kept: u8) {
  strokes = [line(100, 300, 280, 300)] + strokes_of(doodles)
  (before, after) = (Circuit(strokes), Circuit(strokes[..1 + Int(kept) % strokes.size]))
  var troupe = Troupe()
  run(edit troupe, before, 9)
  troupe.reroute(before, after)
  trips = troupe.cells.map(it => it.trips)
  for _ in 0..80 { _ = troupe.advance(after, 1000) }
  for i, cell in troupe.cells { expect cell.trips > trips[i] }
}

test "when the last vessel goes, its passengers parachute to their seats" {
  circuit = Circuit([line(100, 200, 400, 200)])
  var troupe = Troupe()
  run(edit troupe, circuit, 9)
  passengers = troupe.count_in(:drawing)
  troupe.reroute(circuit, Circuit([]))
  expect passengers > 50 and troupe.cells.count(it => it.place is :parachute(_, _)) == passengers
  run(edit troupe, Circuit([]), 2)
  expect troupe.count_in(:drawing) == 0
  expect troupe.cells.count(it => it.place is :seat) == passengers
}

test "a new vessel shares with its equal from the start, and doesn't make up for lost time" {
  strokes = [line(100, 200, 400, 200), line(100, 300, 400, 300)]
  (before, after) = (Circuit(strokes[..1]), Circuit(strokes))
  var troupe = Troupe()
  run(edit troupe, before, 30)
  troupe.reroute(before, after)
  run(edit troupe, after, 8)

  var riders = Map<Int, Int>()
  for cell in troupe.cells {
    if cell.place is :road(road) and after.channels[road.channel].kind is :vessel(_) {
      riders.get_or_insert(road.channel, 0) += 1
    }
  }

  expect riders.size == 2 and riders.all((_, count) => count * 5 > riders.values().sum() * 2)
}
