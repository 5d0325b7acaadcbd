// Measures positions against eight planes at once, with one plane in each lane of a vector.

import ../geometry { Plane }

pub const group_size = 8

// A position's signed distance from each plane of a group, times the length of the plane's normal.
pub type Distances = [F32; group_size]

// Lanes with no plane hold zeros, which nothing is outside of.
pub type PlaneGroup { x: Distances, y: Distances, z: Distances, w: Distances }

// Replaces `groups` with the planes, in order. There's always at least one group, so that every
// position gets measured, and one that isn't finite is noticed.
pub fn group_planes(planes: [Plane], edit groups: List<PlaneGroup>) {
  zeros = [F32(0); group_size]
  groups.clear()
  groups.grow_to(max(1, planes.size.ceil_div(group_size)), PlaneGroup {
    x: zeros,
    y: zeros,
    z: zeros,
    w: zeros,
  })

  for number, plane in planes {
    edit group = groups[number / group_size]
    lane = number % group_size
    group.x[lane] = plane.x
    group.y[lane] = plane.y
    group.z[lane] = plane.z
    group.w[lane] = plane.w
  }
}

pub inline fn PlaneGroup.measure(self, position: [F32; 4]) -> Distances {
  [x, y, z, w] = position
  var distances = [F32(0); group_size]
  for k in 0..group_size {
    distances[k] = (@x[k] * x + @y[k] * y) + (@z[k] * z + @w[k] * w)
  }

  distances
}

// Returns the distances of the corners of a box that `pick` prefers, which is one corner for each
// plane. The sum has to be grouped as `measure`'s is.
pub inline fn PlaneGroup.extreme(
  self,
  start: [F32; 4],
  end: [F32; 4],
  pick: fn(F32, F32) -> F32,
) -> Distances {
  var distances = [F32(0); group_size]
  for k in 0..group_size {
    x = pick(@x[k] * start[0], @x[k] * end[0])
    y = pick(@y[k] * start[1], @y[k] * end[1])
    z = pick(@z[k] * start[2], @z[k] * end[2])
    w = pick(@w[k] * start[3], @w[k] * end[3])
    distances[k] = (x + y) + (z + w)
  }

  distances
}

// Returns a bit for each plane of the group that the position is outside of.
pub inline fn outside_bits(distances: Distances) -> u32 {
  claim result < 1 << group_size
  claim every k in 0..group_size { ((result >> k) & 1 == 1) == (distances[k] < 0.0) }

  var bits: u32 = 0
  for k in 0..group_size {
    bits |= if distances[k] < 0.0 { u32(1) << k } else { 0 }
  }

  bits
}
