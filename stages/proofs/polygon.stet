// What's true of a polygon between one plane and the next.

part of cutting

spec fn are_live<n>(outline: [PointId], points: Points<n>, pending: u32) -> Bool {
  every i in 0..outline.size {
    outline[i] < points.all.size and points.all.slots[Int(outline[i])].is_live(pending)
  }
}

// Whether the corners only have bits for planes that there are.
spec fn are_within_lanes<n>(outline: [PointId], points: Points<n>) -> Bool {
  lane_count = points.sides.planes.size - points.group_number * group_size
  every i in 0..outline.size {
    outline[i] < points.all.size
      and has_only_lanes(points.all.slots[Int(outline[i])].outside, lane_count)
  }
}

spec fn PolygonCutter.is_ready(self, source: u32, pending: u32) -> Bool {
  @points.is_valid()
    and are_live(@outline, @points, pending)
    and all_fit(@cut_edges, [source], @points)
}

spec fn PolygonCutter.is_for(self, sides: Sides, group_number: Int) -> Bool {
  identical(@points.sides, sides) and @points.group_number == group_number
}

// Whether the outline's corners come in order around `uncut`, before stop `end`. As for a piece,
// the stops are a corner, a point on the side after it, the next corner, and so on.
spec fn PolygonCutter.goes_around(self, end: Int) -> Bool {
  @stops.size == @outline.size
    and (every i in 1..@stops.size { @stops[i - 1] < @stops[i] })
    and every i in 0..@stops.size {
      @stops[i] < end and is_at_polygon_stop(@outline[i], @stops[i], @uncut, @points)
    }
}

spec fn is_at_polygon_stop<n>(id: PointId, stop: Int, whole: [PointId], points: Points<n>) -> Bool {
  k = stop / 2
  0 <= stop < 2 * whole.size
    and if stop % 2 == 0 {
      id == whole[k]
    } else {
      points.is_between(id, whole[k], whole[if k + 1 == whole.size { 0 } else { k + 1 }])
    }
}

spec fn is_fan_piece<n>(piece: Triangle, outline: [PointId], points: Points<n>, last: Int) -> Bool {
  2 <= last < outline.size
    and piece.corners[0] == points.index_of(outline[0])
    and piece.corners[1] == points.index_of(outline[last - 1])
    and piece.corners[2] == points.index_of(outline[last])
}

proof fn inside_is_live<n>(id: PointId, points: Points<n>, plane: Int, pending: u32) {
  spec point = points.all.slots[Int(id)]

  require is_next(plane, pending), id < points.all.size, point.is_live(pending)

  claim has_bit(point.outside, plane) or point.is_live(after(pending))
}
