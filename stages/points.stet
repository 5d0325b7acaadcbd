// The points of a batch of crossing triangles: their corners, and then the points that cuts make.
//
// A new point's distances are blended from its edge's ends, as its attributes are, and are never
// measured from its rounded position. So if both ends are on one side of a plane, the point is too.
// That's what lets sorting keep or discard a triangle by its corners alone, and still agree with a
// neighbor that's cut.

import ../geometry { Problem, Vertex, max_count }
import ./distances { Distances, PlaneGroup, group_size, outside_bits }

pub type PointId = u32

// A plane's place in the group that was measured last.
pub type PlaneLane = Int where 0 <= it < group_size

type Point<n> {
  distances: Distances,
  vertex: Vertex<n>,

  // A bit for each plane of the group that the point is outside of. A new point only has those for
  // planes after the one that made it.
  outside: u32,

  // A corner's is its vertex's index in the output. A new point's is 0 if it's been inside every
  // plane so far, until `publish` makes it an index in the output.
  mark: u32,

  // A new point is this fraction of the way from `near` to `far`.
  near: PointId,
  far: PointId,
  fraction: F32,
}

pub type Points<n> { all: List<Point<n>>, corner_count: Size }

pub fn Points.new() -> Points<n> { Points { all: [], corner_count: 0 } }

pub fn Points.clear(edit self) {
  @all.clear()
  @corner_count = 0
}

pub inline fn Points.outside(self, point: PointId) -> u32 { @all[Int(point)].outside }

// Returns the index in the output of a point that's inside, once `publish` has been called.
pub inline fn Points.output_index(self, point: PointId) -> u32 { @all[Int(point)].mark }

// Adds a triangle's corner. All the corners have to be added before anything is measured or cut.
pub inline fn Points.add_corner(edit self, vertex: Vertex<n>, mark: u32) -> PointId {
  require @corner_count == @all.size

  distances = [F32(0); group_size]
  @all.push(Point { distances, vertex, outside: 0, mark, near: 0, far: 0, fraction: 0.0 })
  @corner_count += 1
  u32(@corner_count - 1)
}

// Moves on to a group of planes, by working out every point's distances from them.
pub simd fn Points.measure(edit self, group: PlaneGroup) {
  for edit corner in @all[..@corner_count] {
    distances = group.measure(corner.vertex.position)
    corner.distances = distances
    corner.outside = outside_bits(distances)
  }

  // A new point comes after the ends of its edge.
  for id in @corner_count..@all.size {
    point = @all[id]
    distances =
      blend(@all[Int(point.near)].distances, @all[Int(point.far)].distances, point.fraction)
    outside = outside_bits(distances)
    @all[id].distances = distances
    @all[id].outside = outside
    @all[id].mark |= outside
  }
}

// Returns the point where an edge meets a plane. That's `inside` itself if it's on the plane.
//
// The answer depends only on the two ends' values, and not on the way that a triangle runs along
// the edge, so neighbors get the same bits.
pub inline fn Points.cut(
  edit self,
  inside: PointId,
  outside: PointId,
  plane: PlaneLane,
) -> PointId {
  height = @all[Int(inside)].distances[plane]
  depth = -@all[Int(outside)].distances[plane]
  if height == 0.0 { return inside }

  // Starting from the nearer end keeps a long edge's point accurate, and the fraction at most 0.5.
  // The sum is an F64 so that it can't overflow.
  near = if height <= depth { inside } else { outside }
  far = inside ^ outside ^ near
  fraction = F32(F64(min(height, depth)) / (F64(height) + F64(depth)))

  start = @all[Int(near)]
  end = @all[Int(far)]
  distances = blend(start.distances, end.distances, fraction)
  vertex = Vertex {
    position: blend(start.vertex.position, end.vertex.position, fraction),
    attributes: blend(start.vertex.attributes, end.vertex.attributes, fraction),
  }

  later = outside_bits(distances) & (u32(0xfe) << plane)
  @all.push(Point { distances, vertex, outside: later, mark: later, near, far, fraction })
  u32(@all.size - 1)
}

// Appends the new points that are inside every plane to `vertices`, whose first item has
// `first_index` in the output.
pub simd fn Points.publish(edit self, first_index: Size, edit vertices: List<Vertex<n>>)
    fails Problem {
  for edit point in @all[@corner_count..] {
    if point.mark == 0 {
      if first_index + vertices.size >= max_count { fail :too_large }
      point.mark = u32(first_index + vertices.size)
      vertices.push(point.vertex)
    }
  }
}

inline fn blend<size>(near: [F32; size], far: [F32; size], fraction: F32) -> [F32; size] {
  var blended = near
  for k in 0..size { blended[k] = between(near[k], far[k], fraction) }
  blended
}

// This doesn't subtract `near` from `far`, which could overflow.
inline fn between(near: F32, far: F32, fraction: F32) -> F32 {
  tested claim if near.is_finite() and far.is_finite() and 0.0 <= fraction <= 0.5 {
    min(near, far) <= result <= max(near, far)
  }

  near + (fraction * far - fraction * near)
}
