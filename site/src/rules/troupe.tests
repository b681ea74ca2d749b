import ./circus { Circus }
import ./retouch { Retouch }
import ./samples { Board, Doodle, line, pass_time, strokes_of }
import ./stroke

test "on a blank poster, the opening act waits by the cannon and the rest stay seated" {
  var troupe = Troupe()
  for _ in 0..500 { expect troupe.advance(Circuit([]), 20).is_empty() }
  expect troupe.cells.count(it => it.place is :inside(:left_ventricle, _)) == 24
  expect troupe.cells.count(it => it.place is :seat) == 176
}

test "a cell collects its oxygen in a tent, and nowhere else in the ring" {
  circuit = Circuit([])
  var troupe = Troupe(), in_tent = List<F64>()
  for _ in 0..60 {
    _ = troupe.advance(circuit, 100)
    oxygen = troupe.cells[0].oxygen(circuit)
    match troupe.cells[0].place.stage() {
      :lungs => in_tent.push(oxygen)
      :right_heart => expect oxygen == 0.0
      else => expect oxygen == 1.0
    }
  }

  expect in_tent.first() == 0.0 and in_tent.last() == 1.0
}

test "a cell leaves the cannon full, and comes home spent" {
  var circus = Circus([line(100, 200, 400, 200)])
  pass_time(edit circus, 9s)
  circuit = circus.poster.circuit
  var loads = Set<(Bool, Text)>()
  for cell in circus.troupe.cells {
    :road(road) = cell.place else continue
    kind = circuit.channels[road.channel].kind
    if kind is not :vessel(_) {
      loads.add((kind is :flight, cell.oxygen(circuit).to_fixed(2)))
    }
  }

  expect loads.size == 2 and loads.has((true, "1.00")) and loads.has((false, "0.00"))
}

// How long it takes for every cell to get home after the poster changes. It gives up at `limit`.
fn seconds_to_get_home(before: [stroke.Stroke], after: Circuit, limit: Int) -> Int? {
  var circus = Circus(before)
  pass_time(edit circus, 9s)
  var troupe = copy circus.troupe
  troupe.reroute(circus.poster.circuit, after)
  trips = troupe.cells.map(it => it.trips)
  for second in 1..=limit {
    _ = troupe.advance(after, 1000)
    if List.filled_by(troupe_size, i => troupe.cells[i].trips > trips[i]).all(it => it) {
      return second
    }
  }

  none
}

const crossbar = line(100, 300, 280, 300)

test "nobody is stranded, whatever is drawn or taken away" (doodles: [Doodle; 5], kept: u8) {
  board = each(Board.all)
  strokes = [crossbar] + strokes_of(doodles, board)
  left = strokes[..1 + Int(kept) % strokes.size]

  // The other boards have far longer strokes, and the slowest cell passes 9.75 dabs a second.
  walk = if board == :grid { 0 } else { left.sum(stroke => stroke.dabs.size) / 10 }
  expect seconds_to_get_home(strokes, Circuit(left), 80 + walk) is not none
}

test "nobody is stranded, whichever vessel is removed" (doodles: [Doodle; 5], pick: u8) {
  strokes = [crossbar, line(900, 300, 1000, 300)] + strokes_of(doodles, :grid)
  left = Retouch.remove.applied(strokes, Circuit(strokes).layouts, Int(pick) % strokes.size)
  expect seconds_to_get_home(strokes, Circuit(left), 80) is not none
}

test "a cell that takes the long way round the border is slow, but gets home" {
  doodles = [(3, 4, 0, 0), (0, 2, 1, 0), (4, 0, 2, 0), (0, 3, 2, 0), (7, 0, 4, 20)].map(
    ((from, via, to, width)) => Doodle { from, via, to, width: u8(width) }
  )
  strokes = [crossbar] + strokes_of(doodles, :border)
  expect seconds_to_get_home(strokes, Circuit(strokes), 120) is some(71..=80)
}

test "when the last vessel goes, its passengers parachute to their seats" {
  var circus = Circus([line(100, 200, 400, 200)])
  pass_time(edit circus, 9s)
  passengers = circus.troupe.count_in(:drawing)
  circus.apply(:clear)
  expect passengers > 50
  expect circus.troupe.cells.count(it => it.place is :parachute(_, _)) == passengers
  pass_time(edit circus, 2s)
  expect circus.troupe.count_in(:drawing) == 0
  expect circus.troupe.cells.count(it => it.place is :seat) == passengers
}

test "a new vessel shares with its equal from the start, and doesn't make up for lost time" {
  var circus = Circus([line(100, 200, 400, 200)])
  pass_time(edit circus, 30s)
  circus.apply(:draw([line(100, 300, 400, 300)]))
  pass_time(edit circus, 8s)

  var riders = Map<Int, Int>()
  for cell in circus.troupe.cells {
    if cell.place is :road(road)
        and circus.poster.circuit.channels[road.channel].kind is :vessel(_) {
      riders.get_or_insert(road.channel, 0) += 1
    }
  }

  expect riders.size == 2 and riders.all((_, count) => count * 5 > riders.values().sum() * 2)
}

// Counts the cells that enter each road, while one more stroke is drawn and undone over and over.
fn expect_fair_shares(strokes: [stroke.Stroke]) {
  (circuit, retouched) = (Circuit(strokes), Circuit(strokes + [line(1000, 150, 1050, 150)]))
  links = circuit.traffic.links
  var troupe = Troupe(), entries = List.filled(links.size, 0)
  for _ in 0..60 {
    troupe.reroute(circuit, retouched)
    troupe.reroute(retouched, circuit)
    before = troupe.cells.map(it => if it.place is :road(road) { some(road.stretch) } else { none })
    _ = troupe.advance(circuit, 200)
    for i, cell in troupe.cells {
      if cell.place is :road(road) and road.stretch != before[i] { entries[road.stretch] += 1 }
    }
  }

  expect entries.sum() > 100
  for i, link in links {
    exits = List.filled_by(links.size, j => j).filter(j => links[j].from == link.from)
    share = F64(link.flow) / F64(max(exits.sum(j => links[j].flow), 1))

    // Each road's first cell may jump the queue.
    expect F64(entries[i]).is_near(share * F64(exits.sum(j => entries[j])), F64(exits.size + 1))
  }
}

test "each road gets its share of its junction's cells, however often the poster changes" (
  doodles: [Doodle; 4],
) {
  expect_fair_shares([crossbar] + strokes_of(doodles, each(Board.all)))
}

test "a road whose flow is turned round and back doesn't jump the queue again" {
  doodles = [(1, 1, 2, 0), (1, 0, 4, 3), (2, 0, 0, 16), (3, 5, 0, 0)].map(
    ((from, via, to, width)) => Doodle { from, via, to, width: u8(width) }
  )
  expect_fair_shares([crossbar] + strokes_of(doodles, :border))
}
