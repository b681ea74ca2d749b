// Finding the cell to follow, by its number, or the vessel to retouch, by its drawing order.
import ./circuit { Circuit }
import ./circus { Circus }
import ./plumbing { Channel }
import ./point { Point }
import ./routes { location }

// Rounding can put equal distances, and equal vessels' flows, this far apart. They still tie.
const distance_slop = 1e-6
const flow_slop = 5

// How far a place is from a vessel's line, and from its wall.
data Gap { line: F64, wall: F64 }

pub fn cell_near(circus: Circus, target: Point, reach: F64) -> Int? {
  var nearest: Int? = none, least = reach
  for number, cell in circus.troupe.cells {
    distance = location(number, cell.place, circus.poster.circuit).distance(target)
    if distance < least { (nearest, least) = (number, distance) }
  }

  nearest
}

// The vessel with the nearest line, of those that have a wall within reach. The newest wins a tie.
pub fn vessel_near(circuit: Circuit, target: Point, reach: F64) -> Int? {
  gaps = circuit.vessel_channels().map(number => gap_to(circuit.channels[number], target))
  least = try gaps.filter(gap => gap.wall <= reach).map(gap => gap.line).min()
  gaps.find_last_where(gap => gap.wall <= reach and gap.line <= least + distance_slop)
}

fn gap_to(vessel: Channel, target: Point) -> Gap {
  var gap = Gap { line: F64.infinity(), wall: F64.infinity() }
  for i in 1..vessel.points.size {
    distance = target.distance_to_segment(vessel.points[i - 1], vessel.points[i])
    gap.line = min(gap.line, distance)
    gap.wall = min(gap.wall, distance - vessel.radius_at(i - 1))
  }

  gap
}

pub fn busiest(flows: [Int]) -> Int? {
  claim (result is none) == flows.is_empty()
  claim if result is some(picked) {
    (every flow in flows { flow - flows[picked] <= 5 }) and every newer in picked + 1..flows.size {
      any flow in flows { flow - flows[newer] > 5 }
    }
  }

  most = try flows.max()
  flows.find_last_where(flow => flow >= most - flow_slop)
}

// The next of `count` vessels, or with a step of -1 the previous one, going round.
pub fn neighbor(picked: Int?, step: Int, count: Size) -> Int? {
  if count == 0 { return none }
  from = picked else if step > 0 { -1 } else { 0 }
  (from + step).floor_mod(count)
}
