fn swipe(from: Point, to: Point, milliseconds: F64, moves: Int = 30) -> Stroke? {
  var brush = Brush(:teal, from, 0.0)
  for i in 1..=moves {
    fraction = F64(i) / F64(moves)
    brush.move_to(from.toward(to, fraction), milliseconds * fraction)
  }

  brush.stroke()
}

test "slow strokes are wide and quick ones fine, however often the pointer reports" {
  moves = each(1, 30, 900)
  expect swipe(Point(100, 200), Point(400, 200), 6000.0, moves: moves)?.gauge() == :highway
  expect swipe(Point(100, 200), Point(400, 200), 1000.0, moves: moves)?.gauge() == :lane
  expect swipe(Point(100, 200), Point(400, 200), 200.0, moves: moves)?.gauge() == :hairline
}

test "a stroke narrows as the hand speeds up" {
  var brush = Brush(:teal, Point(100, 200), 0.0)
  brush.move_to(Point(300, 200), 5000.0)
  brush.move_to(Point(500, 200), 5100.0)
  stroke = brush.stroke() else panic("it's long enough")
  expect stroke.dabs.first()?.width == widest and stroke.dabs.last()?.width == thinnest
}

test "a small detail stays narrow, however slowly it's drawn" {
  expect swipe(Point(100, 200), Point(125, 200), 3000.0)?.gauge() == :lane
}

test "a twitch, or a stroke that never leaves the ring, makes nothing" {
  expect swipe(Point(100, 200), Point(108, 200), 100.0) is none
  expect swipe(Point(550, 500), Point(650, 500), 100.0) is none
}

test "a stroke begins at the ring's edge, and stops at the border" {
  stroke = swipe(paper.ring_center, Point(1500, 500), 500.0) else panic("it leaves the ring")
  expect 772.0 <= stroke.dabs[0].at.x <= 778.0
  expect 1150.0 <= stroke.dabs[stroke.dabs.size - 1].at.x <= 1156.0
}

test "any gesture stays on the paper, even if its clock runs backward" (
  moves: List<(i16, i16, u16)>,
) {
  var brush = Brush(:teal, Point(0, 0), 0.0)
  for (x, y, time) in moves { brush.move_to(Point(F64(x), F64(y)), F64(time)) }
  stroke = brush.stroke() else return
  expect stroke.dabs.all(dab => paper.kept_inside_border(dab.at) == dab.at)
}
