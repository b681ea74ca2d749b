const stretches = List.filled_by(4, channel => Stretch { channel, start: 0, end: 9 })

test "after a first cell each, exits are dealt cells by their flows, and a dry one gets none" {
  links = [700, 0, 290, 10].map(flow => Link { from: 1, to: 0, pull: 1, flow })
  var usher = Usher(), dealt = [0; 4]
  for newest in [3, 2, 0] { expect usher.direct(links, stretches, 1) == newest }
  for _ in 0..100 { dealt[usher.direct(links, stretches, 1)] += 1 }
  expect dealt == [70, 0, 29, 1]
}

test "a cell at a dry junction still gets out" {
  var usher = Usher()
  expect usher.direct(
    [Link { from: 2, to: 0, pull: 1, flow: 9 }, Link { from: 1, to: 0, pull: 1 }],
    stretches[..2],
    1,
  ) == 1
}

test "the cannon fires only while the heart squeezes" {
  var usher = Usher()
  usher.tick(100, false)
  expect usher.fires()
  usher.tick(400, false)
  expect not usher.fires()
  usher.tick(400, false)
  expect usher.fires()
}

test "an exit that's renumbered doesn't jump the queue, and one that takes an old number does" {
  links = [900, 100].map(flow => Link { from: 1, to: 0, pull: 1, flow })
  var usher = Usher()
  for newest in [1, 0] { expect usher.direct(links, stretches[..2], 1) == newest }
  usher.renumber([none, 2])
  expect usher.direct(links, stretches[1..3], 1) == 0
  usher.renumber([none, 0, none])
  expect usher.direct(links, stretches[..2], 1) == 1
}
