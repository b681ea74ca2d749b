import ./circus { Circus }
import ./point { Point }
import ./poster { Poster }
import ./routes { location }
import ./samples { line }
import ./stroke { Dab }

fn poster_with(widths: [F64]) -> Poster {
  dabs =
    List.filled_by(widths.size, i => Dab { at: Point(F64(100 + 6 * i), 200), width: widths[i] })
  Poster([Stroke { pigment: :teal, dabs }])
}

// Returns how many presses it took.
fn press_to_limit(edit poster: Poster, retouch: Retouch) -> Int {
  var presses = 0
  while retouch.would_change(poster.strokes[0]) {
    poster.apply(:retouch(0, retouch))
    presses += 1
  }

  presses
}

test "each notch scales the drawn widths by 1.25, and each width stops at its own limit" {
  var poster = poster_with([2.5, 10.0, 25.0])
  poster.apply(:retouch(0, :widen))
  expect poster.strokes[0].widths() == [3.125, 12.5, 28.0]
  for _ in 0..2 { poster.apply(:retouch(0, :squeeze)) }
  expect poster.strokes[0].widths() == [2.2, 8.0, 20.0]
  expect press_to_limit(edit poster, :squeeze) == 10
  expect poster.strokes[0].widths() == [2.2, 2.2, 2.2]
  expect press_to_limit(edit poster, :widen) == 22
  expect poster.strokes[0].widths() == [28.0, 28.0, 28.0]
}

test "from any drawn width, opposite presses cancel exactly, even by way of a limit" {
  width = F64(each(22..=280)) / 10.0
  (there, back) = each((Retouch.widen, Retouch.squeeze), (Retouch.squeeze, Retouch.widen))
  var poster = poster_with([width, width])
  presses = press_to_limit(edit poster, there)
  for _ in 0..presses { poster.apply(:retouch(0, back)) }
  expect poster.strokes[0].widths() == [width, width]
}

fn run(edit circus: Circus, seconds: Int) {
  for _ in 0..seconds * 4 { circus.advance(250) }
}

fn locations(circus: Circus) -> List<Point> {
  cells = circus.troupe.cells
  List.filled_by(cells.size, i => location(i, cells[i].place, circus.poster.circuit))
}

// How far the cells in a poster's first vessel stray from its line.
fn widest_weave(circus: Circus) -> F64 {
  circuit = circus.poster.circuit
  var furthest = 0.0
  for i, at in locations(circus) {
    if circus.troupe.cells[i].place is :road(road) and circuit.channels[road.channel].is_vessel(0) {
      furthest = max(furthest, at.distance(road.point(circuit)))
    }
  }

  furthest
}

test "a squeeze moves no cell, and they keep within the new walls once they move on" {
  var circus = Circus([line(100, 300, 400, 300, width: 28.0)])
  run(edit circus, 12)
  before = locations(circus)
  for _ in 0..12 { circus.apply(:retouch(0, :squeeze)) }
  expect locations(circus) == before and widest_weave(circus) > 10.0
  circus.advance(20)
  expect 0.0 < widest_weave(circus) < 1.1
}
