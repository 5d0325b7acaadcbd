// A shortcut for the many small meshes that no plane comes near. It only measures a box around one.
//
// The answer is exact, and not a guess. Rounding never puts two numbers in the other order, so no
// vertex's rounded distance can be beyond those of the box's nearest and farthest corners.

import ../geometry { Vertex }
import ./distances { PlaneGroup, outside_bits }
import ./queues { lanes_where }

// - `inside`: every vertex is inside every plane.
// - `outside`: every vertex is outside the same one of the first eight planes.
// - `unknown`: the box doesn't tell, or a position or a distance may not be finite.
pub type Placement = inside | outside | unknown

// Meanwhile it fetches `indices` into the cache.
pub simd fn place<n>(vertices: [Vertex<n>], groups: [PlaneGroup], indices: [u32]) -> Placement {
  if vertices.is_empty() { return :unknown }

  // Each vector holds four positions. A comparison can lose a NaN, but a sum can't.
  var low = [F32.infinity(); 16], high = [-F32.infinity(); 16], sums = [F32(0); 16]
  var at = 0
  while at < vertices.size {
    for k in 0..4 { vertices.prefetch(at + 80 + k) }

    // A closed mesh has about six indices for each vertex.
    indices.prefetch(6 * at)
    indices.prefetch(6 * at + 16)

    var row = [F32(0); 16]
    if at + 4 <= vertices.size {
      four = vertices[at..at + 4]
      for k in 0..16 { row[k] = four[k / 4].position[k % 4] }
      at += 4
    } else {
      position = vertices[at].position
      for k in 0..16 { row[k] = position[k % 4] }
      at += 1
    }

    for k in 0..16 {
      low[k] = least(low[k], row[k])
      high[k] = greatest(high[k], row[k])
      sums[k] += row[k]
    }
  }

  var start = [F32(0); 4], end = [F32(0); 4]
  for k in 0..4 {
    sum = (sums[k] + sums[k + 4]) + (sums[k + 8] + sums[k + 12])
    start[k] = least(least(low[k], low[k + 4]), least(low[k + 8], low[k + 12])) + (sum - sum)
    end[k] =
      greatest(greatest(high[k], high[k + 4]), greatest(high[k + 8], high[k + 12])) + (sum - sum)
  }

  place_box(start, end, groups)
}

inline fn place_box(start: [F32; 4], end: [F32; 4], groups: [PlaneGroup]) -> Placement {
  var is_inside = true, is_outside = false
  for number, group in groups {
    nearest = group.extreme(start, end, least)
    farthest = group.extreme(start, end, greatest)

    // A NaN fails this test too.
    if lanes_where(k => not (farthest[k] - nearest[k] < F32.infinity())) != 0 { return :unknown }

    is_inside &= outside_bits(nearest) == 0
    is_outside |= number == 0 and outside_bits(farthest) != 0
  }

  if is_inside { :inside } else if is_outside { :outside } else { :unknown }
}

inline fn least(a: F32, b: F32) -> F32 {
  if a < b { a } else { b }
}

inline fn greatest(a: F32, b: F32) -> F32 {
  if a > b { a } else { b }
}
