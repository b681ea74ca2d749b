import ./samples { dashes, line }

expect vessel_near(Circuit([]), Point(100, 100), F64.infinity()) is none
expect [neighbor(none, 1, 3), neighbor(0, 1, 3), neighbor(2, 1, 3)] == [0, 1, 0]
expect [neighbor(none, -1, 3), neighbor(2, -1, 3), neighbor(0, -1, 3)] == [2, 1, 2]
expect neighbor(none, 1, 0) is none

test "the nearest line wins, but only if its wall is within reach" {
  circuit = Circuit([line(100, 200, 400, 200, width: 28.0), line(100, 264, 400, 264, width: 2.2)])
  picks = [161.0, 163.0, 231.0, 237.0, 240.0].map(y => vessel_near(circuit, Point(253, y), 24))
  expect picks == [none, 0, 0, 0, 1]

  // The highway's wall is 23 away and the hairline's 25.9, but the hairline's middle is nearer.
  expect vessel_near(circuit, Point(253, 237), 30) == 1
  expect vessel_near(circuit, Point(1100, 850), F64.infinity()) == 1
}

test "a line is as near between its dabs as at them" {
  circuit = Circuit([line(100, 200, 400, 200), line(255, 140, 255, 300)])
  expect vessel_near(circuit, Point(253, 200), 24) == 0
}

test "the newest wins where lines cross, meet or lie on each other" {
  newer = each(line(250, 101, 250, 300), line(250.3, 207.1, 250, 400), line(103, 200, 400, 200))
  expect vessel_near(Circuit([line(100, 200, 400, 200), newer]), Point(250, 200), 24) == 1
}

test "of equal vessels the newest is busiest, however their flows were rounded" {
  count = each(1, 2, 3, 4, 5, 7, 8, 10, 25, 50, 75)
  strokes = dashes(count, each(15.0, 93.0), each(2.2, 8.0, 28.0))
  expect busiest(Circuit(strokes).vessel_flows()) == count - 1
}

test "a trunk counts by its busiest stretch, and so beats the branch that starves the rest of it" {
  circuit = Circuit([line(100, 200, 400, 200), line(190, 200, 190, 400, width: 28.0)])
  expect busiest(circuit.vessel_flows()) == 0
}
