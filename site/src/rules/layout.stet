// How a stroke was laid as a vessel. A stroke that's pinned to its layout keeps its line and its
// junctions, whatever becomes of the vessels that it touched.
import json { Json }
import ./paper
import ./point { Point }

// An end was bent to `at`, where it joined the point `index` of the vessel whose id is `host`.
pub data Joint { host: Size, index: Size, at: Point }
  where 0.0 <= at.x <= paper.width and 0.0 <= at.y <= paper.height

pub Joint is Json

pub data Layout {
  // Unlike a vessel's place in drawing order, this stays the same when an earlier one is removed.
  id: Size,
  // An end is loose if it has no joint, or if its host has left the poster.
  start: Joint?,
  end: Joint?,
  starts_upstream: Bool,
}

pub Layout is Json

// The vessel's line, given the one that was drawn.
pub fn Layout.bent(self, take points: List<Point>) -> List<Point> {
  claim result.size == old points.size

  if @start is some(joint) { bend(edit points, 0, joint.at) }
  if @end is some(joint) { bend(edit points, points.size - 1, joint.at) }
  points
}

// Pulls one end of a line onto `target`, and the points near that end part of the way.
fn bend(edit points: [Point], end: Int, target: Point) {
  shift = target - points[end]
  span = F64(min(points.size - 1, 8))
  for i in 0..points.size {
    pull = max(1.0 - F64((i - end).abs()) / span, 0.0)
    points[i] = paper.kept_inside_border(points[i] + shift * pull)
  }
}
