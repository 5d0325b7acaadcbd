// A shortcut for the many small meshes that no plane comes near. It only measures a box around one.
//
// The answer is exact, and not a guess. Rounding never puts two numbers in the other order, so no
// vertex's rounded distance can be beyond those of the box's nearest and farthest corners.

part proofs/bounds

import ../geometry { Plane, Vertex }
import ../sides { is_in_reach, is_inside, is_outside }
import ./distances { PlaneGroup, are_grouped, group_size, outside_bits }
import ./queues { lanes_where }

// - `inside`: every vertex is inside every plane.
// - `outside`: every vertex is outside the same one of the first eight planes.
// - `unknown`: the box doesn't tell, or a position or a distance may not be finite.
pub type Placement = inside | outside | unknown

// Meanwhile it fetches `indices` into the cache.
pub simd fn place<n>(
  vertices: [Vertex<n>],
  groups: [PlaneGroup],
  indices: [u32],
  planes: ProofOnly<List<Plane>>,
) -> Placement {
  proved require are_grouped(groups, planes)
  claim if result is not :unknown {
    every i in 0..vertices.size { is_in_reach(vertices[i].position, planes) }
  }

  claim if result is :inside {
    every i in 0..vertices.size { is_inside(vertices[i].position, planes) }
  }

  claim if result is :outside {
    any p in 0..min(planes.size, group_size) {
      every i in 0..vertices.size { is_outside(vertices[i].position, planes[p]) }
    }
  }

  if vertices.is_empty() { return :unknown }

  // Each vector holds four positions. A comparison can lose a NaN, but a sum can't.
  var low = [F32.infinity(); 16], high = [-F32.infinity(); 16], sums = [F32(0); 16]
  var at = 0
  while at < vertices.size {
    invariant 0 <= at <= vertices.size and (at % 4 == 0 or at + 4 > vertices.size)
    invariant every k in 0..16 {
      if at == 0 {
        low[k] == F32.infinity() and high[k] == -F32.infinity()
      } else {
        not sums[k].is_finite() or (low[k].is_finite() and high[k].is_finite())
      }
    }

    invariant every i in 0..at {
      every c in 0..4 {
        is_in_lane(vertices[i].position[c], low, high, sums, i % 4 * 4 + c)
      }
    }

    spec first = at
    for k in 0..4 { vertices.prefetch(at + 80 + k) }

    // A closed mesh has about six indices for each vertex.
    indices.prefetch(6 * at)
    indices.prefetch(6 * at + 16)

    var row = [F32(0); 16]
    if at + 4 <= vertices.size {
      four = vertices[at..at + 4]
      for k in 0..16 { row[k] = four[k / 4].position[k % 4] }
      at += 4
    } else {
      position = vertices[at].position
      for k in 0..16 { row[k] = position[k % 4] }
      at += 1
    }

    prove every i in first..at {
      every c in 0..4 { identical(row[i % 4 * 4 + c], vertices[i].position[c]) }
    }

    spec (old_low, old_high, old_sums) = (low, high, sums)
    for k in 0..16 {
      invariant every j in 0..16 {
        identical(low[j], if j < k { least(old_low[j], row[j]) } else { old_low[j] })
          and identical(high[j], if j < k { greatest(old_high[j], row[j]) } else { old_high[j] })
          and identical(sums[j], if j < k { old_sums[j] + row[j] } else { old_sums[j] })
      }

      low[k] = least(low[k], row[k])
      high[k] = greatest(high[k], row[k])
      sums[k] += row[k]
    }

    prove every k in 0..16 {
      if sums[k].is_finite() { old_sums[k].is_finite() and row[k].is_finite() }
    }
  }

  var start = [F32(0); 4], end = [F32(0); 4]
  for k in 0..4 {
    invariant every c in 0..k {
      every i in 0..vertices.size { is_in_range(vertices[i].position[c], start[c], end[c]) }
    }

    sum = (sums[k] + sums[k + 4]) + (sums[k + 8] + sums[k + 12])
    start[k] = least(least(low[k], low[k + 4]), least(low[k + 8], low[k + 12])) + (sum - sum)
    end[k] =
      greatest(greatest(high[k], high[k + 4]), greatest(high[k + 8], high[k + 12])) + (sum - sum)
    proof if sum.is_finite() {
      prove sum - sum == 0.0
      prove sums[k].is_finite()
        and sums[k + 4].is_finite()
        and sums[k + 8].is_finite()
        and sums[k + 12].is_finite()
      prove start[k].is_finite() and end[k].is_finite()
      prove every j in 0..4 { start[k] <= low[4 * j + k] and high[4 * j + k] <= end[k] } by {
        cases j
      }
    } else {
      prove (sum - sum).is_nan()
      prove start[k].is_nan() and end[k].is_nan()
    }
  }

  placement = place_box(start, end, groups)
  proof box_places_all(vertices, start, end, groups, planes, placement)
  placement
}

inline fn place_box(start: [F32; 4], end: [F32; 4], groups: [PlaneGroup]) -> Placement {
  claim is_box_placed(start, end, groups, result)

  var all_inside = true, all_outside = false
  for number, group in groups {
    invariant if all_inside {
      every g in 0..number {
        every k in 0..group_size { not (lowest(start, end, groups[g].plane(k)) < 0.0) }
      }
    }

    invariant if all_outside {
      number > 0 and any k in 0..group_size { highest(start, end, groups[0].plane(k)) < 0.0 }
    }

    nearest = group.extreme(start, end, least)
    farthest = group.extreme(start, end, greatest)

    // A NaN fails this test too.
    if lanes_where(k => not (farthest[k] - nearest[k] < F32.infinity())) != 0 { return :unknown }

    all_inside &= outside_bits(nearest) == 0
    all_outside |= number == 0 and outside_bits(farthest) != 0
  }

  if all_inside { :inside } else if all_outside { :outside } else { :unknown }
}

inline fn least(a: F32, b: F32) -> F32 {
  if a < b { a } else { b }
}

inline fn greatest(a: F32, b: F32) -> F32 {
  if a > b { a } else { b }
}
