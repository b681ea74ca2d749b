import json { Json }

// A place on the poster, or a step across it, with y pointing down.
pub data Point { x: F64 = 0.0, y: F64 = 0.0 }
pub Point is vector
pub Point is Json

pub fn Point.new(x: F64, y: F64) -> Point { Point { x, y } }

pub fn Point.polar(radius: F64, angle: F64) -> Point { Point(angle.cos(), angle.sin()) * radius }

pub fn Point.length(self) -> F64 { (@x * @x + @y * @y).sqrt() }

pub fn Point.distance(self, other: Point) -> F64 { (other - self).length() }

pub fn Point.toward(self, other: Point, fraction: F64) -> Point { self + (other - self) * fraction }

pub fn Point.distance_to_segment(self, from: Point, to: Point) -> F64 {
  (offset, span) = (self - from, to - from)
  squared = span.x * span.x + span.y * span.y
  if squared == 0.0 { return @distance(from) }
  fraction = (offset.x * span.x + offset.y * span.y) / squared
  @distance(from.toward(to, fraction.clamp(0.0, 1.0)))
}

// The point that's `fraction` of the way along a line, counting each of its segments as equal.
pub fn along(line: [Point], fraction: F64) -> Point {
  require line.size >= 2

  position = fraction * F64(line.size - 1)
  segment = position.floor().to_int_clamped(0, line.size - 2)
  line[segment].toward(line[segment + 1], position - F64(segment))
}

// A parabola that leaves `from` heading for `aim`, and bends round to `to`.
pub fn arc(from: Point, aim: Point, to: Point, segments: Size) -> List<Point> {
  require segments >= 1

  List.filled_by(segments + 1, i => {
    fraction = F64(i) / F64(segments)
    from.toward(aim, fraction).toward(aim.toward(to, fraction), fraction)
  })
}

// A line through these corners, with the corners rounded off.
pub fn curve(corners: [(F64, F64)]) -> List<Point> {
  rounded(rounded(corners.map(((x, y)) => Point(x, y))))
}

fn rounded(line: [Point]) -> List<Point> {
  var points: List<Point> = [line[0]]
  for i in 1..line.size {
    for fraction in [0.25, 0.75] { points.push(line[i - 1].toward(line[i], fraction)) }
  }

  points + [line[line.size - 1]]
}

expect Point(4, 3).distance_to_segment(Point(0, 0), Point(8, 0)) == 3.0
expect Point(12, 3).distance_to_segment(Point(0, 0), Point(8, 0)) == 5.0
expect Point(4, 3).distance_to_segment(Point(0, 0), Point(0, 0)) == 5.0
expect along([Point(0, 0), Point(10, 0), Point(10, 20)], 0.75) == Point(10, 10)
expect along([Point(0, 0), Point(10, 0)], 1.0) == Point(10, 0)
expect arc(Point(0, 0), Point(4, 8), Point(8, 0), 2) == [Point(0, 0), Point(4, 4), Point(8, 0)]
