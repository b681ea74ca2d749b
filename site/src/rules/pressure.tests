fn pipe(a: Int, b: Int, conductance: F64) -> Pipe { Pipe { a, b, conductance } }

test "an unbalanced bridge has the pressures that Kirchhoff's laws give" {
  // By hand, 4p - q = 2 and 4q - p = 1.
  found = pressures(
    [
      pipe(cannon, 2, 2.0),
      pipe(cannon, 3, 1.0),
      pipe(2, 3, 1.0),
      pipe(2, gate, 1.0),
      pipe(3, gate, 2.0),
    ],
    4,
  )
  expect found[2].is_near(0.6, 1e-12) and found[3].is_near(0.4, 1e-12)
}

test "a dead end ranks above its way out, even if rounding puts its pressure lower" {
  pipes = [pipe(cannon, 2, 1.0), pipe(2, gate, 1.0), pipe(2, 3, 1.0)]
  expect ranks(pipes, [0.0, 1.0, 0.5, 0.4999]) == [0, 3, 1, 2]
}
