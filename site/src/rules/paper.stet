// Where things are on the poster. Every length in the program is in these units.
import ./point { Point }

pub const width = 1200.0
pub const height = 900.0
pub const border = 44.0

pub const ring_center = Point(600, 500)
pub const ring_radius = 172.0

// The cannon fires from here.
pub const muzzle = ring_center + Point(0, -112)

pub fn is_in_ring(point: Point) -> Bool { point.distance(ring_center) < ring_radius }

pub fn kept_inside_border(point: Point) -> Point {
  Point(point.x.clamp(border, width - border), point.y.clamp(border, height - border))
}
