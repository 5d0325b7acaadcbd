// Which way triangles run along their sides, and what that alone says of where a mesh is open.

import ./loops { Triangle }

// One triangle's run along a side. The side's ends are named by their points, with the lower first,
// and by their vertices' indexes. `apex` is the triangle's other point.
pub data Run { points: (Int, Int), indexes: (u32, u32), apex: Int, is_forward: Bool, source: Int }

// Adds a run for each side that has a bit in `sides`.
pub fn add_runs(edit runs: List<Run>, source: Int, corners: Triangle, sides: u8, indices: [u32]) {
  for k in 0..3 {
    next = (k + 1) % 3
    if (sides >> k) & 1 == 0 or corners[k] == corners[next] { continue }
    is_forward = corners[k] < corners[next]
    (low, high) = if is_forward { (k, next) } else { (next, k) }
    runs.push(Run {
      points: (corners[low], corners[high]),
      indexes: (indices[3 * source + low], indices[3 * source + high]),
      apex: corners[(k + 2) % 3],
      is_forward,
      source,
    })
  }
}

pub fn are_balanced(runs: [Run]) -> Bool { 2 * runs.count(run => run.is_forward) == runs.size }

// A side that's only run one way is a free rim, and no closed part can have a triangle on it.
pub fn is_free_rim(side: [Run]) -> Bool { side.all(run => run.is_forward == side[0].is_forward) }

// Orders sides as their `points` do, but as one number, which is faster to sort a whole mesh
// by. The points are given vertices, so their numbers are below `max_count`, and fit in 31 bits.
inline fn Run.side_number(self) -> Int { (@points.0 << 32) | @points.1 }

// The runs that are left are sorted by side, and those that were taken are in their given order.
pub data Peeled { left: List<Run>, taken: List<Run> }

// Where one side's runs are in their sorted order, and how many are left that go backward and
// forward.
type Side { start: Size, end: Size, counts: [Int; 2] }

// Takes away the triangles on free rims, until there's no free rim. The runs have to be in their
// sources' order.
pub fn peel(runs: [Run]) -> Peeled {
  var places = List.filled_by(runs.size, at => at)
  places.sort_by_int(at => runs[at].side_number())

  var sides = List<Side>(), side_of = List.filled(runs.size, 0)
  for along in places.chunks_by(at => runs[at].points) {
    for at in along { side_of[at] = sides.size }
    start = sides.last()?.end else 0
    forward = along.count(at => runs[at].is_forward)
    sides.push(Side { start, end: start + along.size, counts: [along.size - forward, forward] })
  }

  var is_left = List.filled(runs.size, true), waiting = List.filled_by(sides.size, side => side)
  while waiting.pop() is some(side) {
    Side { start, end, counts } = sides[side]
    if (counts[0] == 0) == (counts[1] == 0) { continue }
    for rim in places[start..end] {
      // A triangle's runs are next to each other.
      for at in max(0, rim - 2)..min(rim + 3, runs.size) {
        if runs[at].source != runs[rim].source or not is_left[at] { continue }
        is_left[at] = false
        sides[side_of[at]].counts[Int(runs[at].is_forward)] -= 1
        waiting.push(side_of[at])
      }
    }
  }

  var taken = List<Run>()
  for at, run in runs {
    if not is_left[at] { taken.push(run) }
  }

  Peeled { left: places.filter(at => is_left[at]).map(at => runs[at]), taken }
}
