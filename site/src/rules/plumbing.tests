import ./samples { Doodle, line, strokes_of }

const trunk = line(100, 200, 400, 200)

// The kinds of channel that a stroke adds to a poster that has the trunk.
fn added_by(stroke: Stroke) -> List<Kind> {
  Plumbing([trunk, stroke]).channels[Plumbing([trunk]).channels.size..].map(it => it.kind)
}

expect Plumbing([]).channels.is_empty()

test "a stroke that touches nothing gets a flight and a vein" {
  expect added_by(line(100, 300, 400, 300)) == [:flight, :vein, :vessel(:crimson)]
}

test "a stroke from a vessel's upper part is a branch, and one from its lower end a tributary" {
  expect added_by(line(160, 205, 160, 400)) == [:vein, :vessel(:crimson)]
  expect added_by(line(400, 200, 400, 300)) == [:flight, :vessel(:crimson)]
}

test "a stroke with both ends on a vessel is a bypass, unless they're too close for it to flow" {
  expect added_by(line(130, 208, 370, 208)) == [:vessel(:crimson)]
  expect added_by(line(130, 208, 160, 208)) == [:vein, :vessel(:crimson)]
}

test "channels that share a junction meet at one place" (doodles: List<Doodle>) {
  var places = Map<Int, Point>()
  places[gate] = paper.ring_center + Point(0, paper.ring_radius)
  places[cannon] = paper.muzzle
  for channel in Plumbing(strokes_of(doodles)).channels {
    for index, junction in channel.junctions {
      point = channel.points[index]
      expect places.get_or_insert(junction, point).distance(point) < 0.001
    }
  }
}

test "a new stroke moves no earlier channel" (doodles: List<Doodle>) {
  strokes = strokes_of(doodles)
  after = Plumbing(strokes + [line(100, 300, 280, 420)])
  for i, channel in Plumbing(strokes).channels { expect after.channels[i].points == channel.points }
}
