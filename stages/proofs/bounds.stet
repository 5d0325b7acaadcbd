// Why what's true of a box's corners is true of every position in it.

part of bounds

import ../../sides { all_finite, blank_has_no_sides, finite_height_has_finite_position, height }
import ../distances { corner_height }
import ../rounding { product_is_between, sum_is_between }

// A lane's bounds only count while its sum is finite.
spec fn is_in_lane(
  number: F32,
  low: [F32; 16],
  high: [F32; 16],
  sums: [F32; 16],
  lane: Int,
) -> Bool {
  0 <= lane < 16 and (not sums[lane].is_finite() or low[lane] <= number <= high[lane])
}

// Both ends are NaN if the range isn't known.
spec fn is_in_range(number: F32, start: F32, end: F32) -> Bool {
  (start.is_nan() and end.is_nan())
    or (start.is_finite() and end.is_finite() and start <= number <= end)
}

spec fn lowest(start: [F32; 4], end: [F32; 4], plane: Plane) -> F32 {
  corner_height(plane, start, end, least)
}

spec fn highest(start: [F32; 4], end: [F32; 4], plane: Plane) -> F32 {
  corner_height(plane, start, end, greatest)
}

spec fn is_box_in_reach(start: [F32; 4], end: [F32; 4], plane: Plane) -> Bool {
  highest(start, end, plane) - lowest(start, end, plane) < F32.infinity()
}

spec fn is_box_placed(
  start: [F32; 4],
  end: [F32; 4],
  groups: [PlaneGroup],
  placement: Placement,
) -> Bool {
  (placement is :unknown or every g in 0..groups.size {
    every k in 0..group_size { is_box_in_reach(start, end, groups[g].plane(k)) }
  })
    and (placement is not :inside or every g in 0..groups.size {
      every k in 0..group_size { not (lowest(start, end, groups[g].plane(k)) < 0.0) }
    })
    and (placement is not :outside
      or (groups.size > 0
        and any k in 0..group_size { highest(start, end, groups[0].plane(k)) < 0.0 }))
}

proof fn term_is_between(factor: F32, start: F32, number: F32, end: F32) {
  require is_in_range(number, start, end)
  require least(factor * start, factor * end) > -F32.infinity()
  require greatest(factor * start, factor * end) < F32.infinity()
  claim least(factor * start, factor * end)
    <= factor * number
    <= greatest(factor * start, factor * end)

  product_is_between(factor, start, number, end)
}

proof fn height_is_between(position: [F32; 4], start: [F32; 4], end: [F32; 4], plane: Plane) {
  require every c in 0..4 { is_in_range(position[c], start[c], end[c]) }
  require is_box_in_reach(start, end, plane)
  claim lowest(start, end, plane) <= height(position, plane) <= highest(start, end, plane)
  claim height(position, plane).is_finite()

  low = [
    least(plane.x * start[0], plane.x * end[0]),
    least(plane.y * start[1], plane.y * end[1]),
    least(plane.z * start[2], plane.z * end[2]),
    least(plane.w * start[3], plane.w * end[3]),
  ]
  high = [
    greatest(plane.x * start[0], plane.x * end[0]),
    greatest(plane.y * start[1], plane.y * end[1]),
    greatest(plane.z * start[2], plane.z * end[2]),
    greatest(plane.w * start[3], plane.w * end[3]),
  ]
  own = [plane.x * position[0], plane.y * position[1], plane.z * position[2], plane.w * position[3]]
  prove lowest(start, end, plane) > -F32.infinity() and highest(start, end, plane) < F32.infinity()
  prove low[0] + low[1] > -F32.infinity() and low[2] + low[3] > -F32.infinity()
  prove high[0] + high[1] < F32.infinity() and high[2] + high[3] < F32.infinity()
  prove every c in 0..4 { low[c] > -F32.infinity() and high[c] < F32.infinity() } by { cases c }
  term_is_between(plane.x, start[0], position[0], end[0])
  term_is_between(plane.y, start[1], position[1], end[1])
  term_is_between(plane.z, start[2], position[2], end[2])
  term_is_between(plane.w, start[3], position[3], end[3])
  sum_is_between((low[0], low[1]), (own[0], own[1]), (high[0], high[1]))
  sum_is_between((low[2], low[3]), (own[2], own[3]), (high[2], high[3]))
  sum_is_between(
    (low[0] + low[1], low[2] + low[3]),
    (own[0] + own[1], own[2] + own[3]),
    (high[0] + high[1], high[2] + high[3]),
  )
  unfold height(position, plane)
}

proof fn box_places_all<n>(
  vertices: [Vertex<n>],
  start: [F32; 4],
  end: [F32; 4],
  groups: [PlaneGroup],
  planes: [Plane],
  placement: Placement,
) {
  require are_grouped(groups, planes),
    is_box_placed(start, end, groups, placement),
    vertices.size > 0
  require every c in 0..4 {
    every i in 0..vertices.size { is_in_range(vertices[i].position[c], start[c], end[c]) }
  }

  claim if placement is not :unknown {
    every i in 0..vertices.size { is_in_reach(vertices[i].position, planes) }
  }

  claim if placement is :inside {
    every i in 0..vertices.size { is_inside(vertices[i].position, planes) }
  }

  claim if placement is :outside {
    any p in 0..min(planes.size, group_size) {
      every i in 0..vertices.size { is_outside(vertices[i].position, planes[p]) }
    }
  }

  if placement is :unknown { return }
  prove every i in 0..vertices.size { all_finite(vertices[i].position) } by {
    height_is_between(vertices[i].position, start, end, groups[0].plane(0))
    finite_height_has_finite_position(vertices[i].position, groups[0].plane(0))
  }

  prove every p in 0..planes.size {
    identical(planes[p], groups[p / group_size].plane(p % group_size))
  }

  prove every i in 0..vertices.size {
    every p in 0..planes.size {
      height(vertices[i].position, planes[p]).is_finite()
        and lowest(start, end, planes[p])
          <= height(vertices[i].position, planes[p])
          <= highest(start, end, planes[p])
    }
  } by {
    height_is_between(vertices[i].position, start, end, planes[p])
  }

  prove every k in 0..group_size {
    if highest(start, end, groups[0].plane(k)) < 0.0 { k < planes.size }
  } by {
    height_is_between(vertices[0].position, start, end, groups[0].plane(k))
    blank_has_no_sides(vertices[0].position, groups[0].plane(k))
  }
}
