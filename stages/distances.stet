// Measures positions against eight planes at once, with one plane in each lane of a vector.

import ../geometry { Plane }
import ../sides { height, is_blank }
import ./ties

pub const group_size = 8

// A plane's place in its group.
pub type PlaneLane = Int where 0 <= it < group_size

// A position's signed distance from each plane of a group, times the length of the plane's normal.
pub type Distances = [F32; group_size]

// Lanes with no plane hold zeros, which nothing is outside of.
pub type PlaneGroup {
  x: Distances,
  y: Distances,
  z: Distances,
  w: Distances,

  // A bit for each plane whose ties go outside, so that a cut needn't work that out.
  outside_ties: u32 = 0,
}

pub inline fn PlaneGroup.ties_go_outside(self, lane: PlaneLane) -> Bool {
  (@outside_ties >> lane) & 1 == 1
}

pub spec fn PlaneGroup.plane(self, lane: Int) -> Plane {
  require 0 <= lane < group_size

  Plane { x: @x[lane], y: @y[lane], z: @z[lane], w: @w[lane] }
}

// Whether this is group `number` of the planes.
pub spec fn PlaneGroup.is_part(self, number: Int, planes: [Plane]) -> Bool {
  number >= 0 and every k in 0..group_size {
    if number * group_size + k < planes.size {
      identical(@plane(k), planes[number * group_size + k])
    } else {
      is_blank(@plane(k))
    }
  }
}

pub spec fn are_grouped(groups: [PlaneGroup], planes: [Plane]) -> Bool {
  groups.size >= 1
    and groups.size * group_size >= planes.size
    and every g in 0..groups.size { groups[g].is_part(g, planes) }
}

// Replaces `groups` with the planes, in order. There's always at least one group, so that every
// position gets measured, and one that isn't finite is noticed.
pub fn group_planes(planes: [Plane], edit groups: List<PlaneGroup>) {
  claim are_grouped(groups, planes)

  zeros = [F32(0); group_size]
  groups.clear()
  groups.grow_to(max(1, planes.size.ceil_div(group_size)), PlaneGroup {
    x: zeros,
    y: zeros,
    z: zeros,
    w: zeros,
  })

  for number, plane in planes {
    edit group = groups[number / group_size]
    lane = number % group_size
    group.x[lane] = plane.x
    group.y[lane] = plane.y
    group.z[lane] = plane.z
    group.w[lane] = plane.w
    group.outside_ties |= u32(ties.ties_go_outside(plane)) << lane
  }
}

pub inline fn PlaneGroup.measure(self, position: [F32; 4]) -> Distances {
  claim every k in 0..group_size { identical(result[k], height(position, @plane(k))) }

  [x, y, z, w] = position
  var distances = [F32(0); group_size]
  for k in 0..group_size {
    distances[k] = (@x[k] * x + @y[k] * y) + (@z[k] * z + @w[k] * w)
  }

  distances
}

// The distance of the corner of a box that `pick` prefers.
pub spec fn corner_height(
  plane: Plane,
  start: [F32; 4],
  end: [F32; 4],
  pick: fn(F32, F32) -> F32,
) -> F32 {
  (pick(plane.x * start[0], plane.x * end[0]) + pick(plane.y * start[1], plane.y * end[1]))
    + (pick(plane.z * start[2], plane.z * end[2]) + pick(plane.w * start[3], plane.w * end[3]))
}

// Returns the distances of the corners of a box that `pick` prefers, which is one corner for each
// plane. The sum has to be grouped as `measure`'s is.
pub inline fn PlaneGroup.extreme(
  self,
  start: [F32; 4],
  end: [F32; 4],
  pick: fn(F32, F32) -> F32,
) -> Distances {
  claim every k in 0..group_size {
    identical(result[k], corner_height(@plane(k), start, end, pick))
  }

  var distances = [F32(0); group_size]
  for k in 0..group_size {
    x = pick(@x[k] * start[0], @x[k] * end[0])
    y = pick(@y[k] * start[1], @y[k] * end[1])
    z = pick(@z[k] * start[2], @z[k] * end[2])
    w = pick(@w[k] * start[3], @w[k] * end[3])
    distances[k] = (x + y) + (z + w)
  }

  distances
}

// Returns a bit for each plane of the group that the position is outside of.
pub inline fn outside_bits(distances: Distances) -> u32 {
  claim result < 1 << group_size
  claim every k in 0..group_size { ((result >> k) & 1 == 1) == (distances[k] < 0.0) }

  var bits: u32 = 0
  for k in 0..group_size {
    bits |= if distances[k] < 0.0 { u32(1) << k } else { 0 }
  }

  bits
}
