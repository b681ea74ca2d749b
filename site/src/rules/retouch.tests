import ./point { Point }
import ./poster { Poster }
import ./stroke { Dab }

fn poster_with(widths: [F64]) -> Poster {
  dabs =
    List.filled_by(widths.size, i => Dab { at: Point(F64(100 + 6 * i), 200), width: widths[i] })
  Poster([Stroke { pigment: :teal, dabs }])
}

// Returns how many presses it took.
fn press_to_limit(edit poster: Poster, retouch: Retouch) -> Int {
  var presses = 0
  while retouch.would_change(poster.strokes[0]) {
    poster.apply(:retouch(0, retouch))
    presses += 1
  }

  presses
}

test "each notch scales the drawn widths by 1.25, and each width stops at its own limit" {
  var poster = poster_with([2.5, 10.0, 25.0])
  poster.apply(:retouch(0, :widen))
  expect poster.strokes[0].widths() == [3.125, 12.5, 28.0]
  for _ in 0..2 { poster.apply(:retouch(0, :squeeze)) }
  expect poster.strokes[0].widths() == [2.2, 8.0, 20.0]
  expect press_to_limit(edit poster, :squeeze) == 10
  expect poster.strokes[0].widths() == [2.2, 2.2, 2.2]
  expect press_to_limit(edit poster, :widen) == 22
  expect poster.strokes[0].widths() == [28.0, 28.0, 28.0]
}

test "from any drawn width, opposite presses cancel exactly, even by way of a limit" {
  width = F64(each(22..=280)) / 10.0
  (there, back) = each((Retouch.widen, Retouch.squeeze), (Retouch.squeeze, Retouch.widen))
  var poster = poster_with([width, width])
  presses = press_to_limit(edit poster, there)
  for _ in 0..presses { poster.apply(:retouch(0, back)) }
  expect poster.strokes[0].widths() == [width, width]
}
