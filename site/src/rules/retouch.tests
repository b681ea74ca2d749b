import json
import ./acts { Act }
import ./circuit { Circuit }
import ./circus { Circus }
import ./plumbing { Channel }
import ./point { Point }
import ./poster { Poster }
import ./routes { location }
import ./samples { Board, Doodle, line, pass_time, percents, strokes_of }
import ./stroke { Dab, are_soundly_pinned }

fn poster_with(widths: [F64]) -> Poster {
  dabs =
    List.filled_by(widths.size, i => Dab { at: Point(F64(100 + 6 * i), 200), width: widths[i] })
  Poster([Stroke { pigment: :teal, dabs }])
}

// Returns how many presses it took.
fn press_to_limit(edit poster: Poster, retouch: Retouch) -> Int {
  var presses = 0
  while retouch.would_change(poster.strokes[0]) {
    poster.apply(:retouch(0, retouch))
    presses += 1
  }

  presses
}

test "each notch scales the drawn widths by 1.25, and each width stops at its own limit" {
  var poster = poster_with([2.5, 10.0, 25.0])
  poster.apply(:retouch(0, :widen))
  expect poster.strokes[0].widths() == [3.125, 12.5, 28.0]
  for _ in 0..2 { poster.apply(:retouch(0, :squeeze)) }
  expect poster.strokes[0].widths() == [2.2, 8.0, 20.0]
  expect press_to_limit(edit poster, :squeeze) == 10
  expect poster.strokes[0].widths() == [2.2, 2.2, 2.2]
  expect press_to_limit(edit poster, :widen) == 22
  expect poster.strokes[0].widths() == [28.0, 28.0, 28.0]
}

test "from any drawn width, opposite presses cancel exactly, even by way of a limit" {
  width = F64(each(22..=280)) / 10.0
  (there, back) = each((Retouch.widen, Retouch.squeeze), (Retouch.squeeze, Retouch.widen))
  var poster = poster_with([width, width])
  presses = press_to_limit(edit poster, there)
  for _ in 0..presses { poster.apply(:retouch(0, back)) }
  expect poster.strokes[0].widths() == [width, width]
}

fn locations(circus: Circus) -> List<Point> {
  cells = circus.troupe.cells
  List.filled_by(cells.size, i => location(i, cells[i].place, circus.poster.circuit))
}

// How far the cells in a poster's first vessel stray from its line.
fn widest_weave(circus: Circus) -> F64 {
  circuit = circus.poster.circuit
  var furthest = 0.0
  for i, at in locations(circus) {
    if circus.troupe.cells[i].place is :road(road) and circuit.channels[road.channel].is_vessel(0) {
      furthest = max(furthest, at.distance(road.point(circuit)))
    }
  }

  furthest
}

test "a squeeze moves no cell, and they keep within the new walls once they move on" {
  var circus = Circus([line(100, 300, 400, 300, width: 28.0)])
  pass_time(edit circus, 12s, step: 250ms)
  before = locations(circus)
  for _ in 0..12 { circus.apply(:retouch(0, :squeeze)) }
  expect locations(circus) == before and widest_weave(circus) > 10.0
  circus.advance(20)
  expect 0.0 < widest_weave(circus) < 1.1
}

fn press(edit circus: Circus, vessel: Int, how: Retouch, times: Int = 1) {
  for _ in 0..times { circus.apply(:retouch(vessel, how)) }
}

fn reloaded(circus: Circus) -> Circus {
  Circus(json.decode<List<Stroke>>(json.encode(circus.poster.strokes)))
}

fn vessels(circus: Circus) -> List<Channel> {
  circus.poster.circuit.channels.filter(it => it.kind is :vessel(_))
}

fn tones(circus: Circus) -> List<List<Int>> {
  circus.poster.ink.tones.filter(it => not it.is_empty())
}

// The other channels that meet a vessel's start.
fn met_by(circus: Circus, vessel: Int) -> List<Channel> {
  own = vessels(circus)[vessel]
  circus.poster.circuit.channels.filter(
    it => it != own and it.junctions.values().has(own.junctions[0])
  )
}

test "squeezing the shortcut gives the Lion its color back, and widening it the first flow" {
  var circus = Circus(Act.lion.strokes() + Act.shortcut.strokes())
  pass_time(edit circus, 9s, step: 250ms)
  first = copy circus
  for share in [88, 75, 55] {
    expect percents(circus.poster.circuit)[36] == share
    press(edit circus, 36, :squeeze)
  }

  expect percents(circus.poster.circuit)[36] == 34
  press(edit circus, 36, :squeeze, times: 9)
  expect tones(circus) == tones(first) and circus.troupe.parachutes() == 0
  pass_time(edit circus, 30s, step: 250ms)
  expect tones(circus)[..36].sum(it => it.sum()) > 2 * tones(first)[..36].sum(it => it.sum())
  press(edit circus, 36, :widen, times: 12)
  expect circus.poster.circuit.traffic == first.poster.circuit.traffic
  expect circus.troupe.parachutes() == 0
}

test "removing the first vessel leaves the Lion's color and cells, with a lone Lion's shares" {
  var circus = Circus(Act.shortcut.strokes() + Act.lion.strokes())
  pass_time(edit circus, 9s, step: 250ms)
  before = copy circus
  press(edit circus, 0, :remove)
  expect percents(circus.poster.circuit) == percents(Circuit(Act.lion.strokes()))
  expect tones(circus) == tones(before)[1..]

  var riders = Set<Bool>()
  for i, cell in before.troupe.cells {
    :road(road) = cell.place else continue
    channel = before.poster.circuit.channels[road.channel]
    if channel.kind is :vein { continue }
    riders.add(channel.owner == 0)
    expect (circus.troupe.cells[i].place is :parachute(_, _)) == (channel.owner == 0)
    expect channel.owner == 0 or locations(circus)[i] == locations(before)[i]
  }

  expect riders.size == 2
  pass_time(edit circus, 9s, step: 250ms)
  circus.apply(:undo)
  expect circus.poster.circuit == before.poster.circuit and circus.poster.ink == before.poster.ink
}

const trunk = line(100, 300, 400, 300, width: 28.0)
const lane = line(250, 320, 250, 620)

test "a squeezed trunk keeps a lane that it would no longer reach" {
  var circus = Circus([trunk, lane])
  press(edit circus, 0, :squeeze, times: 6)
  expect percents(circus.poster.circuit) == [100, 40]
    and percents(reloaded(circus).poster.circuit) == [100, 40]
}

test "a widened trunk takes a new lane, but not the one that was already there" {
  var circus = Circus([line(100, 300, 400, 300), lane])
  expect percents(circus.poster.circuit) == [50, 50]
  press(edit circus, 0, :widen, times: 6)
  if each(false, true) { circus = reloaded(circus) }
  circus.apply(:draw([line(160, 320, 160, 620)]))
  expect met_by(circus, 1).map(it => it.kind) == [:flight]
  expect met_by(circus, 2) == [vessels(circus)[0]]
  press(edit circus, 0, :squeeze, times: 6)
  expect percents(reloaded(circus).poster.circuit) == [61, 39, 27]
}

test "a removed trunk's lanes stay where they were bent to, and flow as they did" {
  var circus = Circus([trunk, lane, line(400, 300, 400, 600), line(250, 470, 100, 470)])
  press(edit circus, 0, :remove)
  for shown in [circus, reloaded(circus)] {
    expect vessels(shown)[..2].map(it => it.points[0]) == [Point(250, 300), Point(400, 300)]
    expect met_by(shown, 0).map(it => it.kind) == [:flight]
    expect met_by(shown, 1).map(it => it.kind) == [:vein]
    expect met_by(shown, 2) == [vessels(shown)[0]]
      and percents(shown.poster.circuit) == [56, 44, 25]
  }

  circus = reloaded(circus)
  circus.apply(:undo)
  expect vessels(circus).map(it => it.points[0]) == [Point(250, 300), Point(400, 300)]
}

test "an end that was laid downstream gets a vein, though its host has since moved uphill" {
  var circus = Circus([trunk, lane, line(250, 470, 100, 470)])
  press(edit circus, 0, :remove, times: 2)
  expect met_by(circus, 0).map(it => it.kind) == [:vein]
}

test "ends that meet on a trunk part when it goes, and stay on it when one of them goes" {
  // The last of these reaches only the fat end of the second.
  strokes = [
    line(100, 200, 400, 200),
    line(250, 200, 250, 400, width: 28.0),
    line(250, 180, 250, 60),
  ]
  var circus = Circus(strokes)
  press(edit circus, 0, :remove)
  for vessel in 0..2 {
    expect met_by(circus, vessel).map(it => it.kind) == [:flight]
  }

  circus.apply(:undo)
  press(edit circus, 1, :remove)
  expect met_by(circus, 1) == [vessels(circus)[0]]
}

test "a removed vessel's twin gets neither its cells nor its color" {
  var circus = Circus([trunk])
  pass_time(edit circus, 12s, step: 250ms)
  circus.apply(:draw([trunk]))
  press(edit circus, 0, :remove)
  expect tones(circus)[0].sum() == 0 and circus.troupe.parachutes() > 50
  for cell in circus.troupe.cells {
    if cell.place is :road(road) {
      expect circus.poster.circuit.channels[road.channel].owner is none
    }
  }
}

// For each junction, the vessels' points that meet there, with the oldest vessel's first.
fn meetings(circus: Circus) -> List<List<(Int, Int)>> {
  var spots = Map<Int, List<(Int, Int)>>()
  for vessel in vessels(circus) {
    id: Int = vessel.owner else panic("every vessel has an id")
    for index, junction in vessel.junctions { spots.get_or_insert(junction, []).push((id, index)) }
  }

  spots.values().filter(it => it.size > 1).sorted()
}

fn expect_the_rest_untouched(before: Circus, after: Circus, vessel: Int, how: Retouch) {
  var lines = vessels(before).map(it => it.points), color = tones(before), met = meetings(before)
  if how is :reink(_) {
    color[vessel].fill(0)
    expect after.poster.circuit.traffic == before.poster.circuit.traffic
  }

  if how is :remove {
    id = before.poster.circuit.layouts[vessel].id
    _ = lines.remove(vessel)
    _ = color.remove(vessel)
    met.retain(spots => spots[0].0 != id)
    met = met.map(spots => spots.filter(it => it.0 != id)).filter(it => it.size > 1).sorted()
  } else {
    expect locations(after) == locations(before)
    expect after.troupe.parachutes() == before.troupe.parachutes()
  }

  expect are_soundly_pinned(after.poster.strokes)
  expect tones(after) == color and reloaded(after).poster.circuit == after.poster.circuit
  expect vessels(after).map(it => it.points) == lines and meetings(after) == met
}

test "on any poster, a retouch leaves the other lines, junctions and colors, after a reload too" (
  doodles: [Doodle; 5],
  steps: [(u8, Retouch, Doodle?); 6],
) {
  board = each(Board.all)
  var circus = Circus(strokes_of(doodles, board))
  pass_time(edit circus, 6s, step: 250ms)
  for (pick, how, next) in steps {
    if next is some(doodle) { circus.apply(:draw(strokes_of([doodle], board))) }
    pass_time(edit circus, 1s, step: 250ms)
    before = copy circus
    if before.poster.strokes.is_empty() { continue }
    vessel = Int(pick) % before.poster.strokes.size
    if not how.would_change(before.poster.strokes[vessel]) { continue }
    press(edit circus, vessel, how)
    expect_the_rest_untouched(before, circus, vessel, how)
  }
}
