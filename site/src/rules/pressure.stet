// Solves a network of pipes as one would a network of resistors.
import ./plumbing { cannon, gate }

pub data Pipe { a: Int, b: Int, conductance: F64 }

// For each junction, the conductance between it and each of its neighbors.
fn neighbors_in(pipes: [Pipe], junction_count: Size) -> List<Map<Int, F64>> {
  var neighbors = List.filled(junction_count, Map<Int, F64>())
  for pipe in pipes {
    neighbors[pipe.a].get_or_insert(pipe.b, 0.0) += pipe.conductance
    neighbors[pipe.b].get_or_insert(pipe.a, 0.0) += pipe.conductance
  }

  neighbors
}

// The pressure at each junction, when the cannon's is 1 and the gate's is 0.
pub fn pressures(pipes: [Pipe], junction_count: Size) -> List<F64> {
  var neighbors = neighbors_in(pipes, junction_count)
  for junction in reverse cannon + 1..junction_count { bypass(edit neighbors, junction) }

  // Each junction now has only earlier ones as neighbors, and its pressure is their weighted mean.
  var found = List.filled(junction_count, 0.0)
  found[cannon] = 1.0
  for junction in cannon + 1..junction_count {
    star = neighbors[junction]
    found[junction] = star.map((other, weight) => weight * found[other]).sum() / star.values().sum()
  }

  found
}

// The star-mesh transform replaces a junction with direct pipes between its neighbors.
fn bypass(edit neighbors: [Map<Int, F64>], junction: Int) {
  star = copy neighbors[junction]
  total = star.values().sum()
  for a, to_a in star {
    _ = neighbors[a].swap_remove(junction)
    for b, to_b in star {
      if a != b { neighbors[a].get_or_insert(b, 0.0) += to_a * to_b / total }
    }
  }
}

// Ranks the junctions from the gate up to the cannon, in the order that a rising flood would reach
// them. Unlike a sort, that leaves each one a way down even where the pressures are level.
pub fn ranks(pipes: [Pipe], pressure: [F64]) -> List<Int> {
  require pressure.size > cannon
  claim result.size == pressure.size and is_ranking(result)

  neighbors = neighbors_in(pipes, pressure.size)
  var rank = List.filled(pressure.size, pressure.size - 1)
  var reached = Set.of([gate, cannon]), shore: List<Int> = [gate], flooded = 0
  while shore.min_by(junction => pressure[junction]) is some(lowest) {
    spec dry = pressure.size - 1

    invariant reached.has(gate) and reached.has(cannon) and rank[cannon] == dry
    invariant every junction in shore {
      junction != cannon and (junction == gate) == (flooded == 0)
    }

    invariant if flooded == 0 { not shore.is_empty() } else { rank[gate] == 0 }
    invariant every i in 0..rank.size {
      rank[i] == dry
        or (0 <= rank[i] < flooded and every j in 0..rank.size { i == j or rank[i] != rank[j] })
    }

    shore.retain(junction => junction != lowest)
    rank[lowest] = flooded
    flooded += 1
    for next, _ in neighbors[lowest] {
      if reached.add(next) { shore.push(next) }
    }
  }

  if rank[cannon + 1..].any(it => it >= rank[cannon]) { panic("every junction drains to the gate") }
  rank
}

// The gate is lowest and the cannon highest, and no two junctions tie.
pub spec fn is_ranking(rank: [Int]) -> Bool {
  rank.size > cannon and rank[gate] == 0 and every i in 0..rank.size {
    0 <= rank[i] <= rank[cannon] and every j in 0..rank.size { i == j or rank[i] != rank[j] }
  }
}
