fn flows(traffic: Traffic) -> List<Int> { traffic.links.map(link => link.flow) }

test "exits share a junction's traffic by their pull" {
  traffic = Traffic(
    [
      Link { from: 2, to: 1, pull: 3 },
      Link { from: 2, to: 0, pull: 1 },
      Link { from: 1, to: 0, pull: 1 },
      Link { from: 1, to: 0, pull: 4 },
    ],
    2,
  )
  expect flows(traffic) == [75_000, 25_000, 15_000, 60_000]
}

test "rounding loses nothing" {
  third = Link { from: 1, to: 0, pull: 1 }
  expect flows(Traffic([third, third, third], 1)) == [33_333, 33_333, 33_334]
}

expect flows(Traffic([], home)).is_empty()
