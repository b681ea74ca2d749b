import ./samples { Board, Doodle, line, strokes_of }
import ./stroke { pinned }

const trunk = line(100, 200, 400, 200)

// The kinds of channel that a stroke adds to a poster that has the trunk.
fn added_by(stroke: Stroke) -> List<Kind> {
  Plumbing([trunk, stroke]).channels[Plumbing([trunk]).channels.size..].map(it => it.kind)
}

expect Plumbing([]).channels.is_empty()

test "a stroke that touches nothing gets a flight and a vein" {
  expect added_by(line(100, 300, 400, 300)) == [:flight, :vein, :vessel(:crimson)]
}

test "a stroke from a vessel's upper part is a branch, and one from its lower end a tributary" {
  expect added_by(line(160, 205, 160, 400)) == [:vein, :vessel(:crimson)]
  expect added_by(line(400, 200, 400, 300)) == [:flight, :vessel(:crimson)]
}

test "a stroke with both ends on a vessel is a bypass, unless they're too close for it to flow" {
  expect added_by(line(130, 208, 370, 208)) == [:vessel(:crimson)]
  expect added_by(line(130, 208, 160, 208)) == [:vein, :vessel(:crimson)]
}

test "channels that share a junction meet at one place" (doodles: List<Doodle>) {
  var places = Map<Int, Point>()
  places[gate] = paper.ring_center + Point(0, paper.ring_radius)
  places[cannon] = paper.muzzle
  for channel in Plumbing(strokes_of(doodles, each(Board.all))).channels {
    for index, junction in channel.junctions {
      point = channel.points[index]
      expect places.get_or_insert(junction, point).distance(point) < 0.001
    }
  }
}

test "a new stroke moves no earlier channel" (doodles: List<Doodle>) {
  strokes = strokes_of(doodles, each(Board.all))
  after = Plumbing(strokes + [line(100, 300, 280, 420)])
  for count in [strokes.size / 2, strokes.size] {
    for i, channel in Plumbing(strokes[..count]).channels {
      expect after.channels[i].points == channel.points and after.channels[i].kind == channel.kind
    }
  }
}

test "vessels and veins stay inside the border" (doodles: List<Doodle>) {
  for channel in Plumbing(strokes_of(doodles, each(Board.all))).channels {
    if channel.kind is :flight { continue }
    for point in channel.points {
      expect paper.kept_inside_border(point).distance(point) < 0.001
    }
  }
}

test "a stroke along the border isn't pushed over it, when its end is pulled onto a vessel" {
  strokes = strokes_of(
    [Doodle { from: 0, via: 1, to: 0, width: 12 }, Doodle { from: 1, via: 0, to: 10, width: 0 }],
    :border,
  )
  vessel = Plumbing(strokes).channels.last() else panic("there's a vessel")
  expect vessel.points.last()?.y == paper.border
  expect vessel.points.all(point => point.y >= paper.border)
}

test "each stroke makes one vessel, no further from it than an end can reach" (
  doodles: List<Doodle>,
) {
  strokes = strokes_of(doodles, each(Board.all))
  vessels = Plumbing(strokes).channels.filter(it => it.kind is :vessel(_))
  expect vessels.map(it => it.widths) == strokes.map(it => it.dabs.map(dab => dab.width))

  // An end reaches 9 to a wall, and the widest vessel's middle is 14 past that.
  for i, stroke in strokes {
    for j, dab in stroke.dabs { expect dab.at.distance(vessels[i].points[j]) <= 23.001 }
  }
}

test "a stroke that tunnels under the ring joins nothing on its way" {
  tunnel = Plumbing([line(380, 500, 820, 500)]).channels.last() else panic("there's a vessel")
  expect tunnel.points.any(paper.is_in_ring) and tunnel.junctions.size == 2
}

test "a stroke that starts on a highway joins it, though a hairline's middle is nearer" {
  earlier = [line(100, 200, 400, 200, width: 28.0), line(261, 100, 261, 400, width: 2.2)]
  branch = Plumbing(earlier + [line(250, 213, 150, 400)]).channels.last()
  expect branch?.points.first() == Point(250, 200)
}

type Offset = Int where -30 <= it <= 30

test "a stroke joins the vessels if it starts within 9 of any of their walls, and only then" (
  doodles: [Doodle; 6],
  starts: [(Offset, Offset); 8],
) {
  strokes = strokes_of(doodles, :grid)
  vessels = Plumbing(strokes).channels.filter(it => it.kind is :vessel(_))
  for (x, y) in starts {
    start = Point(F64(160 + x), F64(360 + y))
    var within_reach = List<Point>()
    for vessel in vessels {
      for i, point in vessel.points {
        if point.distance(start) - vessel.widths[i] / 2.0 <= 9.0 { within_reach.push(point) }
      }
    }

    channels = Plumbing(strokes + [line(start.x, start.y, 160, 600)]).channels
    added = channels[channels.size - 1]
    meeting =
      channels.count(it => it.kind is :vessel(_) and it.junctions.values().has(added.junctions[0]))
    expect (meeting > 1) == not within_reach.is_empty()
    expect meeting == 1 or within_reach.any(it => it.distance(added.points[0]) < 0.001)
  }
}

test "pinning strokes to their layouts changes no line or junction" (doodles: List<Doodle>) {
  strokes = strokes_of(doodles, each(Board.all))
  before = Plumbing(strokes)
  after = Plumbing(pinned(strokes, before.layouts))
  expect after.layouts == before.layouts and after.channels.size == before.channels.size
  for i, channel in before.channels {
    expect Channel { ..after.channels[i], levels: channel.levels } == channel
  }
}

test "an end that touches only a branch's fat end is joined to the trunk there" {
  branches = [line(250, 200, 250, 400, width: 28.0), line(250, 180, 250, 60)]
  expect Plumbing([trunk, branches[1]]).layouts[1].start is none
  expect Plumbing([trunk] + branches).layouts[2].start
    == Joint { host: 0, index: 25, at: Point(250, 200) }
}
