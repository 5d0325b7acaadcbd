// The points of a batch of crossing triangles: their corners, and then the points that cuts make.
//
// A new point's distances are blended from its edge's ends, as its attributes are, and are never
// measured from its rounded position. So if both ends are on one side of a plane, the point is too.
// That's what lets sorting keep or discard a triangle by its corners alone, and still agree with a
// neighbor that's cut.

part proofs/points

import ../geometry { Plane, Problem, Vertex, blank_vertex, max_count }
import ../sides { Sides, blank_has_no_sides, height, is_inside, is_outside }
import ./distances { Distances, PlaneGroup, PlaneLane, group_size, outside_bits }
import ./queues { Queue }
import ./rounding {
  at_most_half, infinite_fraction, is_fraction, never_turns_negative, stays_inside, stays_outside,
}
import ./ties { starts_outside }

pub type PointId = u32

// A point, with a bit for each plane of the group that it's outside of.
pub data Corner { id: PointId, outside: u32 }

// What cutting needs to know of a point.
pub data Point {
  distances: Distances = [0.0; group_size],

  // A new point is this fraction of the way from `near` to `far`.
  near: PointId = 0,
  far: PointId = 0,
  fraction: F32 = 0.0,

  // A bit for each plane of the group that the point is outside of. A new point only has those for
  // planes after the one that made it.
  outside: u8 = 0,

  // This isn't 0 if a new point was outside a plane of an earlier group.
  earlier: u8 = 0,
}

// A new point only gets one of these when it's published. `index` is its place in the output, if
// it's inside.
type Placed<n> { vertex: Vertex<n>, index: u32 }

pub type Points<n> {
  pub readonly all: Queue<Point>,
  placed: Queue<Placed<n>>,
  corner_count: Size,

  // The mesh that the corners are from, and the number of the group that was measured last.
  pub readonly sides: ProofOnly<Sides> = proof_only(Sides {}),
  pub readonly group_number: ProofOnly<Int> = proof_only(0),
}

pub fn Points.new() -> Points<n> {
  Points { all: Queue.new(), placed: Queue.new(), corner_count: 0 }
}

// Starts again, with room for this many corners.
pub inline fn Points.clear(edit self, corners: Size, sides: ProofOnly<Sides>) {
  claim @is_loading(corners) and @all.size == 0 and identical(@sides, sides)

  @sides = sides
  @group_number = proof_only(0)
  @all.truncate(0)
  @all.reserve(corners, Point {})
  @placed.truncate(0)
  @placed.reserve(corners, Placed { vertex: blank_vertex<n>(), index: 0 })
  @corner_count = 0
}

// Makes room for this many cuts, unless their points' ids might not fit.
pub inline fn Points.reserve(edit self, cuts: Size) fails Problem {
  claim @extends(old self) and @all.size == old @all.size
  claim if (old self).is_valid() { @is_valid() }
  claim if succeeds { @has_room(cuts) }
  claim if fails problem { problem is :too_large }

  if @all.size + cuts > max_count { fail :too_large }
  @all.reserve(cuts, Point {})
}

pub inline fn Points.outside(self, point: PointId) -> u32 { @all.item(Int(point)).outside }

pub inline fn Points.is_outside(self, point: PointId, plane: PlaneLane) -> Bool {
  (@outside(point) >> plane) & 1 == 1
}

pub inline fn Points.corner(self, id: PointId) -> Corner { Corner { id, outside: @outside(id) } }

// Returns the index in the output of a point that's inside, once `publish` has been called.
pub inline fn Points.output_index(self, point: PointId) -> u32 {
  claim result == @index_of(point)

  @placed.item(Int(point)).index
}

// Adds a triangle's corner, and measures it against the first group of planes. All the corners have
// to be added before anything is cut.
pub inline fn Points.add_corner(
  edit self,
  vertex: Vertex<n>,
  index: u32,
  group: PlaneGroup,
) -> Corner {
  proved require @is_loading(1), @all.size < max_count, group.is_part(0, @sides.planes)
  proved require if is_inside(vertex.position, @sides.planes) { index < @sides.inside_count() }
  claim never panics
  claim @extends(old self) and @all.size == old @all.size + 1 and result.id == old @all.size
  claim every more in 0..1 << 32 {
    if (old self).is_loading(more + 1) { @is_loading(more) }
  }

  claim @is_valid()
    and @has_live(result, all_lanes)
    and has_only_lanes(result.outside, @sides.planes.size)

  distances = group.measure(vertex.position)
  proof measured_sides(vertex.position, distances, group, 0, @sides.planes)
  outside = outside_bits(distances)
  @all.add(Point { distances, outside: u8(outside) })
  @placed.add(Placed { vertex, index })
  @corner_count += 1
  Corner { id: u32(@corner_count - 1), outside }
}

// Moves on to a later group of planes, by working out every point's distances from them.
pub simd fn Points.measure(edit self, group: PlaneGroup) {
  spec planes = old @sides.planes
  spec number = old @group_number + 1
  spec lane_count = planes.size - number * group_size

  proved require @is_valid(), number < 1 << 48, group.is_part(number, planes)
  claim never panics
  claim @is_valid()
    and identical(@sides, old @sides)
    and @group_number == number
    and @all.size == old @all.size
  claim every id in 0..@all.size {
    has_only_lanes(@all.slots[id].outside, lane_count)
      and (not (old @all).slots[id].is_clear() or @all.slots[id].is_live(all_lanes))
  }

  @group_number = proof_only(@group_number + 1)
  edit all = @all.items()
  for id in 0..all.size {
    invariant every i in 0..id {
      all[i].near == (old @all).slots[i].near
        and all[i].far == (old @all).slots[i].far
        and are_level_after(all[i].distances, lane_count)
        and has_only_lanes(all[i].outside, lane_count)
        and (not (old @all).slots[i].is_clear() or all[i].is_live(all_lanes))
    }

    // A new point comes after the ends of its edge.
    point = all[id]
    distances = if id < @corner_count {
      group.measure(@placed.item(id).vertex.position)
    } else {
      blend(all[Int(point.near)].distances, all[Int(point.far)].distances, point.fraction)
    }

    proof if id < @corner_count {
      measured_sides(@placed.slots[id].vertex.position, distances, group, number, planes)
    } else {
      blend_stays_level(
        all[Int(point.near)].distances,
        all[Int(point.far)].distances,
        point.fraction,
        distances,
        lane_count,
      )
    }

    all[id] = Point {
      ..point,
      distances,
      outside: u8(outside_bits(distances)),
      earlier: point.earlier | point.outside,
    }
  }
}

// Returns the point where an edge meets a plane of `group`, which has to be the one that was
// measured last. That's `inside` itself if it's on the plane.
//
// The answer depends only on the two ends' values, and not on the way that a triangle runs along
// the edge, so neighbors get the same bits.
pub inline fn Points.cut(
  edit self,
  inside: PointId,
  outside: PointId,
  group: PlaneGroup,
  plane: PlaneLane,
) -> Corner {
  spec start = (old @all).slots[Int(inside)]
  spec end = (old @all).slots[Int(outside)]

  proved require @is_valid(), @has_room(1), max(inside, outside) < @all.size
  claim never panics
  claim @is_valid() and @extends(old self) and @all.slots.size == old @all.slots.size
  claim result.id < @all.size and result.outside == @all.slots[Int(result.id)].outside

  // It's the inside end if that's on the plane, and otherwise a blend of the two ends.
  claim (result.id == inside) == (start.distances[plane] == 0.0)
  claim result.id == inside or @is_between(result.id, inside, outside)

  // A new point has passed this plane and the earlier ones.
  claim if result.id == inside {
    @all.size == old @all.size
  } else {
    result.id == old @all.size
      and @all.size == old @all.size + 1
      and @all.slots[Int(result.id)].earlier == 0
      and result.outside.trailing_zeros() > plane
  }

  // It isn't outside any plane that both ends are inside, so no plane that's skipped could cut it.
  claim every pending: u32 {
    if is_next(plane, pending)
        and start.is_live(pending)
        and end.is_live(pending)
        and not has_bit(start.outside, plane)
        and has_bit(end.outside, plane) {
      @has_live(result, after(pending))
    }
  }

  rise = @all.item(Int(inside)).distances[plane]
  depth = -@all.item(Int(outside)).distances[plane]
  prove every pending: u32 {
    if is_next(plane, pending) and start.is_live(pending) and not has_bit(start.outside, plane) {
      start.is_live(after(pending))
    }
  }

  if rise == 0.0 { return Corner { id: inside, outside: @outside(inside) } }

  is_outside_near = starts_outside(rise, depth, group.ties_go_outside(plane))
  (near, far) = if is_outside_near { (outside, inside) } else { (inside, outside) }
  fraction = nearer_fraction(rise, depth)

  distances = blend(@all.item(Int(near)).distances, @all.item(Int(far)).distances, fraction)
  later = outside_bits(distances) & (u32(0xfe) << plane)
  @all.add(Point { distances, near, far, fraction, outside: u8(later) })
  prove every pending: u32 {
    if is_next(plane, pending)
        and start.is_live(pending)
        and end.is_live(pending)
        and not has_bit(start.outside, plane)
        and has_bit(end.outside, plane) {
      @all.slots[@all.size - 1].is_live(after(pending))
    }
  } by {
    blend_is_live(
      @all.slots[Int(near)],
      @all.slots[Int(far)],
      @all.slots[@all.size - 1],
      plane,
      pending,
    )
  }

  Corner { id: u32(@all.size - 1), outside: later }
}

// Returns how far along an edge a plane is, from the end that's nearer to it.
pub inline fn nearer_fraction(rise: F32, depth: F32) -> F32 {
  spec are_ordinary = rise.is_finite() and depth.is_finite() and rise > 0.0 and depth > 0.0

  claim if are_ordinary { 0.0 <= result <= 0.5 }
  claim if not (rise <= 0.0) and depth > 0.0 { is_fraction(result) }

  proof if are_ordinary {
    at_most_half(rise, depth)
    at_most_half(depth, rise)
  } else {
    infinite_fraction(rise, depth)
  }

  // The sum is an F64 so that it can't overflow.
  F32(F64(if depth < rise { depth } else { rise }) / (F64(rise) + F64(depth)))
}

// Blends the new points' vertices, and adds those that are inside every plane to `vertices`, whose
// first item has `first_index` in the output.
pub simd fn Points.publish(edit self, first_index: Size, edit vertices: Queue<Vertex<n>>)
    fails Problem {
  proved require @is_valid(), (@group_number + 1) * group_size >= @sides.planes.size
  proved require first_index >= @sides.inside_count(), first_index + vertices.size <= max_count
  claim never panics
  claim identical(@all, old @all) and vertices.size >= old vertices.size
  claim if fails problem { problem is :too_large }
  claim if succeeds {
    first_index + vertices.size <= max_count and @are_placed(first_index + vertices.size)
  }

  added = @all.items()[@corner_count..]
  vertices.reserve(added.size, blank_vertex<n>())
  @placed.reserve(added.size, Placed { vertex: blank_vertex<n>(), index: 0 })
  for done, point in added {
    invariant @placed.size == @corner_count + done and @placed.room() >= added.size - done
    invariant every id in 0..@placed.size {
      if @all.slots[id].is_clear() { @placed.slots[id].index < first_index + vertices.size }
    }

    near = @placed.item(Int(point.near)).vertex
    far = @placed.item(Int(point.far)).vertex
    vertex = Vertex {
      position: blend(near.position, far.position, point.fraction),
      attributes: blend(near.attributes, far.attributes, point.fraction),
    }

    @placed.add(Placed { vertex, index: u32(first_index + vertices.size) })
    vertices.add_if(point.outside | point.earlier == 0, vertex)
  }

  if first_index + vertices.size > max_count { fail :too_large }
}

pub inline fn blend<size>(near: [F32; size], far: [F32; size], fraction: F32) -> [F32; size] {
  claim every k in 0..size {
    identical(result[k], near[k] + (fraction * far[k] - fraction * near[k]))
  }

  var blended = near
  for k in 0..size { blended[k] = between(near[k], far[k], fraction) }
  blended
}

// This doesn't subtract `near` from `far`, which could overflow.
pub inline fn between(near: F32, far: F32, fraction: F32) -> F32 {
  spec is_ordinary = near.is_finite() and far.is_finite() and 0.0 <= fraction <= 0.5

  // If an edge's ends are on one side of a plane, so is every point that's cut from it.
  claim if is_ordinary and near >= 0.0 and far >= 0.0 { result >= 0.0 } by {
    stays_inside(near, far, fraction)
  }

  claim if is_ordinary and near < 0.0 and far < 0.0 { result < 0.0 } by {
    stays_outside(near, far, fraction)
  }

  tested claim if is_ordinary { min(near, far) <= result <= max(near, far) }

  near + (fraction * far - fraction * near)
}
