// What's true of a polygon between one plane and the next.

part of cutting

spec fn are_live<n>(outline: [PointId], points: Points<n>, pending: u32) -> Bool {
  every i in 0..outline.size {
    outline[i] < points.all.size and points.all.slots[Int(outline[i])].is_live(pending)
  }
}

// Whether the corners only have bits for planes that there are.
spec fn are_within_lanes<n>(outline: [PointId], points: Points<n>) -> Bool {
  lane_count = points.sides.planes.size - points.group_number * group_size
  every i in 0..outline.size {
    outline[i] < points.all.size
      and has_only_lanes(points.all.slots[Int(outline[i])].outside, lane_count)
  }
}

spec fn PolygonCutter.is_ready(self, source: u32, pending: u32) -> Bool {
  @points.is_valid()
    and are_live(@outline, @points, pending)
    and all_fit(@borders, [source], @points)
}

spec fn PolygonCutter.is_for(self, sides: Sides, group_number: Int) -> Bool {
  identical(@points.sides, sides) and @points.group_number == group_number
}

proof fn inside_is_live<n>(id: PointId, points: Points<n>, plane: Int, pending: u32) {
  spec point = points.all.slots[Int(id)]

  require is_next(plane, pending), id < points.all.size, point.is_live(pending)

  claim has_bit(point.outside, plane) or point.is_live(after(pending))
}
