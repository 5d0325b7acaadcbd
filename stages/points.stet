// The points of a batch of crossing triangles: their corners, and then the points that cuts make.
//
// A new point's distances are blended from its edge's ends, as its attributes are, and are never
// measured from its rounded position. So if both ends are on one side of a plane, the point is too.
// That's what lets sorting keep or discard a triangle by its corners alone, and still agree with a
// neighbor that's cut.

import ../geometry { Problem, Vertex, blank_vertex, max_count }
import ./distances { Distances, PlaneGroup, group_size, outside_bits }
import ./queues { Queue }
import ./rounding { at_most_half, stays_inside, stays_outside }

pub type PointId = u32

// A point, with a bit for each plane of the group that it's outside of.
pub data Corner { id: PointId, outside: u32 }

// A plane's place in the group that was measured last.
pub type PlaneLane = Int where 0 <= it < group_size

// What cutting needs to know of a point.
type Point {
  distances: Distances = [0.0; group_size],

  // A new point is this fraction of the way from `near` to `far`.
  near: PointId = 0,
  far: PointId = 0,
  fraction: F32 = 0.0,

  // A bit for each plane of the group that the point is outside of. A new point only has those for
  // planes after the one that made it.
  outside: u8 = 0,

  // This isn't 0 if a new point was outside a plane of an earlier group.
  earlier: u8 = 0,
}

// A new point only gets one of these when it's published. `index` is its place in the output, if
// it's inside.
type Placed<n> { vertex: Vertex<n>, index: u32 }

pub type Points<n> { all: Queue<Point>, placed: Queue<Placed<n>>, corner_count: Size }

pub fn Points.new() -> Points<n> {
  Points { all: Queue.new(), placed: Queue.new(), corner_count: 0 }
}

// Starts again, with room for this many corners.
pub inline fn Points.clear(edit self, corners: Size) {
  @all.truncate(0)
  @all.reserve(corners, Point {})
  @placed.truncate(0)
  @placed.reserve(corners, Placed { vertex: blank_vertex<n>(), index: 0 })
  @corner_count = 0
}

// Makes room for this many cuts, unless their points' ids might not fit.
pub inline fn Points.reserve(edit self, cuts: Size) fails Problem {
  if @all.size + cuts > max_count { fail :too_large }
  @all.reserve(cuts, Point {})
}

pub inline fn Points.outside(self, point: PointId) -> u32 { @all.item(Int(point)).outside }

// Returns the index in the output of a point that's inside, once `publish` has been called.
pub inline fn Points.output_index(self, point: PointId) -> u32 { @placed.item(Int(point)).index }

// Adds a triangle's corner, and measures it against the first group of planes. All the corners have
// to be added before anything is cut.
pub inline fn Points.add_corner(
  edit self,
  vertex: Vertex<n>,
  index: u32,
  group: PlaneGroup,
) -> Corner {
  distances = group.measure(vertex.position)
  outside = outside_bits(distances)
  @all.add(Point { distances, outside: u8(outside) })
  @placed.add(Placed { vertex, index })
  @corner_count += 1
  Corner { id: u32(@corner_count - 1), outside }
}

// Moves on to a later group of planes, by working out every point's distances from them.
pub simd fn Points.measure(edit self, group: PlaneGroup) {
  edit all = @all.items()
  for id in 0..all.size {
    // A new point comes after the ends of its edge.
    point = all[id]
    distances = if id < @corner_count {
      group.measure(@placed.item(id).vertex.position)
    } else {
      blend(all[Int(point.near)].distances, all[Int(point.far)].distances, point.fraction)
    }

    all[id] = Point {
      ..point,
      distances,
      outside: u8(outside_bits(distances)),
      earlier: point.earlier | point.outside,
    }
  }
}

// Returns the point where an edge meets a plane. That's `inside` itself if it's on the plane.
//
// The answer depends only on the two ends' values, and not on the way that a triangle runs along
// the edge, so neighbors get the same bits.
pub inline fn Points.cut(edit self, inside: PointId, outside: PointId, plane: PlaneLane) -> Corner {
  height = @all.item(Int(inside)).distances[plane]
  depth = -@all.item(Int(outside)).distances[plane]
  if height == 0.0 { return Corner { id: inside, outside: @outside(inside) } }

  // Starting from the nearer end keeps a long edge's point accurate, and the fraction at most 0.5.
  near = inside ^ ((inside ^ outside) * u32(depth < height))
  far = inside ^ outside ^ near
  fraction = nearer_fraction(height, depth)

  distances = blend(@all.item(Int(near)).distances, @all.item(Int(far)).distances, fraction)
  later = outside_bits(distances) & (u32(0xfe) << plane)
  @all.add(Point { distances, near, far, fraction, outside: u8(later) })
  Corner { id: u32(@all.size - 1), outside: later }
}

// Returns how far along an edge a plane is, from the end that's nearer to it.
inline fn nearer_fraction(height: F32, depth: F32) -> F32 {
  claim if height.is_finite() and depth.is_finite() and height > 0.0 and depth > 0.0 {
    0.0 <= result <= 0.5
  } by {
    at_most_half(height, depth)
    at_most_half(depth, height)
  }

  // The sum is an F64 so that it can't overflow.
  F32(F64(if depth < height { depth } else { height }) / (F64(height) + F64(depth)))
}

// Blends the new points' vertices, and adds those that are inside every plane to `vertices`, whose
// first item has `first_index` in the output.
pub simd fn Points.publish(edit self, first_index: Size, edit vertices: Queue<Vertex<n>>)
    fails Problem {
  added = @all.items()[@corner_count..]
  vertices.reserve(added.size, blank_vertex<n>())
  @placed.reserve(added.size, Placed { vertex: blank_vertex<n>(), index: 0 })
  for point in added {
    near = @placed.item(Int(point.near)).vertex
    far = @placed.item(Int(point.far)).vertex
    vertex = Vertex {
      position: blend(near.position, far.position, point.fraction),
      attributes: blend(near.attributes, far.attributes, point.fraction),
    }

    @placed.add(Placed { vertex, index: u32(first_index + vertices.size) })
    vertices.add_if(point.outside | point.earlier == 0, vertex)
  }

  if first_index + vertices.size > max_count { fail :too_large }
}

inline fn blend<size>(near: [F32; size], far: [F32; size], fraction: F32) -> [F32; size] {
  var blended = near
  for k in 0..size { blended[k] = between(near[k], far[k], fraction) }
  blended
}

// This doesn't subtract `near` from `far`, which could overflow.
inline fn between(near: F32, far: F32, fraction: F32) -> F32 {
  spec is_ordinary = near.is_finite() and far.is_finite() and 0.0 <= fraction <= 0.5

  // If an edge's ends are on one side of a plane, so is every point that's cut from it.
  claim if is_ordinary and near >= 0.0 and far >= 0.0 { result >= 0.0 } by {
    stays_inside(near, far, fraction)
  }

  claim if is_ordinary and near < 0.0 and far < 0.0 { result < 0.0 } by {
    stays_outside(near, far, fraction)
  }

  tested claim if is_ordinary { min(near, far) <= result <= max(near, far) }

  near + (fraction * far - fraction * near)
}
