// What's known of the points while they're being cut.

part of points

// `pending` has a bit for each plane of the group that's still to cut. They go lowest first.
pub const all_lanes: u32 = 0xff

pub spec fn is_next(plane: Int, pending: u32) -> Bool {
  0 < pending <= all_lanes and plane == pending.trailing_zeros()
}

pub spec fn after(pending: u32) -> u32 {
  if pending == 0 { 0 } else { pending & (pending - 1) }
}

pub spec fn has_only_lanes(bits: u32, count: Int) -> Bool {
  bits < 1 << max(0, min(count, group_size))
}

// Whether it's inside every plane that it's been measured against.
pub spec fn Point.is_clear(self) -> Bool { @earlier == 0 and @outside == 0 }

// Whether it can be a corner of a piece: it's only outside pending planes, and from the first of
// those on, its bits agree with its distances.
pub spec fn Point.is_live(self, pending: u32) -> Bool {
  opaque

  claim if result { @earlier == 0 and u32(@outside) & ~pending == 0 }

  @earlier == 0 and u32(@outside) & ~pending == 0 and every k in 0..group_size {
    k < pending.trailing_zeros() or has_bit(@outside, k) == (@distances[k] < 0.0)
  }
}

// A given corner is only clear if it's inside every plane up to the end of group `number`.
spec fn Point.is_right_for(self, position: [F32; 4], planes: [Plane], number: Int) -> Bool {
  not @is_clear() or every p in 0..min((number + 1) * group_size, planes.size) {
    not is_outside(position, planes[p])
  }
}

pub spec fn Points.has_live(self, corner: Corner, pending: u32) -> Bool {
  corner.id < @all.size
    and corner.outside == @all.slots[Int(corner.id)].outside
    and @all.slots[Int(corner.id)].is_live(pending)
}

pub spec fn Points.is_valid(self) -> Bool {
  @group_number >= 0
    and @placed.size == @corner_count
    and @corner_count <= @all.size <= max_count
    and (every id in @corner_count..@all.size {
      @all.slots[id].near < id and @all.slots[id].far < id
    })
    and every id in 0..@corner_count {
      position = @placed.slots[id].vertex.position
      @all.slots[id].is_right_for(position, @sides.planes, @group_number)
        and (not is_inside(position, @sides.planes)
          or @placed.slots[id].index < @sides.inside_count())
    }
}

// Whether nothing has been cut yet, and there's room for more corners.
pub spec fn Points.is_loading(self, more: Int) -> Bool {
  @is_valid()
    and @group_number == 0
    and @all.size == @corner_count
    and @all.room() >= more
    and @placed.room() >= more
}

// Whether a point is blended from these two.
pub spec fn Points.is_between(self, id: u32, a: u32, b: u32) -> Bool {
  id < @all.size
    and ((@all.slots[Int(id)].near == a and @all.slots[Int(id)].far == b)
      or (@all.slots[Int(id)].near == b and @all.slots[Int(id)].far == a))
}

pub spec fn Points.has_room(self, cuts: Int) -> Bool {
  @all.room() >= cuts and @all.size + cuts <= max_count
}

// Whether it's the same as `earlier`, apart from points that have been added.
pub spec fn Points.extends(self, earlier: Points<n>) -> Bool {
  @all.extends(earlier.all)
    and identical(@sides, earlier.sides)
    and @group_number == earlier.group_number
}

pub spec fn Points.index_of(self, id: Int) -> Int {
  if 0 <= id < @placed.slots.size { @placed.slots[id].index } else { 0 }
}

// Whether every point has an index, which is below `count` if it's inside.
pub spec fn Points.are_placed(self, count: Int) -> Bool {
  @placed.size == @all.size and every id in 0..@all.size {
    if @all.slots[id].is_clear() { @index_of(id) < count }
  }
}

// Whether the distances are 0 or NaN in the lanes that have no plane.
spec fn are_level_after(distances: Distances, count: Int) -> Bool {
  every k in 0..group_size { k < count or not (distances[k] < 0.0 or distances[k] > 0.0) }
}

proof fn level_has_no_bits(distances: Distances, count: Int) {
  require are_level_after(distances, count)
  claim has_only_lanes(outside_bits(distances), count)
}

proof fn measured_sides(
  position: [F32; 4],
  distances: Distances,
  group: PlaneGroup,
  number: Int,
  planes: [Plane],
) {
  require group.is_part(number, planes),
    every k in 0..group_size { identical(distances[k], height(position, group.plane(k))) }
  claim are_level_after(distances, planes.size - number * group_size)
  claim has_only_lanes(outside_bits(distances), planes.size - number * group_size)
  claim if outside_bits(distances) == 0 {
    every p in number * group_size..min((number + 1) * group_size, planes.size) {
      not is_outside(position, planes[p])
    }
  }

  prove every k in 0..group_size {
    number * group_size + k < planes.size or not (distances[k] < 0.0 or distances[k] > 0.0)
  } by {
    blank_has_no_sides(position, group.plane(k))
  }
}

spec fn is_blend(near: Distances, far: Distances, fraction: F32, blended: Distances) -> Bool {
  every k in 0..group_size {
    identical(blended[k], near[k] + (fraction * far[k] - fraction * near[k]))
  }
}

proof fn blend_stays_level(
  near: Distances,
  far: Distances,
  fraction: F32,
  blended: Distances,
  count: Int,
) {
  require are_level_after(near, count),
    are_level_after(far, count),
    is_blend(near, far, fraction, blended)
  claim are_level_after(blended, count) and has_only_lanes(outside_bits(blended), count)

  level_has_no_bits(blended, count)
}

pub proof fn inside_stays_live(point: Point, plane: Int, pending: u32) {
  require is_next(plane, pending), point.is_live(pending), not has_bit(point.outside, plane)
  claim point.is_live(after(pending))
}

proof fn blend_is_live(near: Point, far: Point, point: Point, plane: Int, pending: u32) {
  require is_next(plane, pending),
    near.is_live(pending),
    far.is_live(pending),
    is_fraction(point.fraction)
  require is_blend(near.distances, far.distances, point.fraction, point.distances)
  require point.earlier == 0, point.outside == outside_bits(point.distances) & (u32(0xfe) << plane)
  claim point.is_live(after(pending))

  prove every k in 0..group_size {
    has_bit(point.outside, k) == (k > plane and point.distances[k] < 0.0)
  }

  prove every k in 0..group_size {
    if has_bit(point.outside, k) { has_bit(near.outside, k) or has_bit(far.outside, k) }
  } by {
    if not (near.distances[k] < 0.0 or far.distances[k] < 0.0) {
      never_turns_negative(near.distances[k], far.distances[k], point.fraction)
    }
  }

  prove u32(point.outside) & ~after(pending) == 0
}
