// Cuts a triangle that many planes cross. It's kept as one polygon, and only divided at the end.
//
// Pieces can't be used for these, since a plane also cuts the sides that earlier cuts left between
// them. Each plane could double their number, but it only adds a corner to a polygon.
//
// A side's new points depend only on its ends and the planes' order. So a polygon meets a neighbor
// that was cut in pieces, bit for bit.

part of cutting

// This many planes leave at most 256 pieces. It's enough for a view and two section planes.
pub const most_planes_for_pieces = 8

// Returns whether too many planes have a corner of the triangle outside them to cut it in pieces.
pub simd fn needs_polygon<n>(
  source: u32,
  vertices: [Vertex<n>],
  indices: [u32],
  groups: [PlaneGroup],
) -> Bool {
  proved require source < indices.size / 3,
    every k in 0..3 { indices[3 * source + k] < vertices.size }
  claim never panics
  claim terminates

  if groups.size <= most_planes_for_pieces / group_size { return false }

  var count = 0
  for group in groups {
    var crossed: u32 = 0
    for k in 0..3 {
      crossed |= outside_bits(group.measure(vertices[Int(indices[3 * Int(source) + k])].position))
    }

    count += crossed.count_ones()
    if count > most_planes_for_pieces { return true }
  }

  false
}

pub type PolygonCutter<n> {
  points: Points<n>,
  cut_edges: Queue<CutEdge>,

  // The polygon's corners, in the order that its source winds, and what they were before this
  // plane.
  outline: List<PointId> = [],
  uncut: List<PointId> = [],

  // Where each corner of `outline` is, on the way around `uncut`.
  stops: ProofOnly<List<Int>> = proof_only([]),
}

pub fn PolygonCutter.new() -> PolygonCutter<n> {
  PolygonCutter { points: Points.new(), cut_edges: Queue.new() }
}

// Does what `Cutter.cut` does, for one triangle.
pub simd fn PolygonCutter.cut(
  edit self,
  source: u32,
  vertices: [Vertex<n>],
  indices: [u32],
  marks: Marks,
  groups: [PlaneGroup],
  edit made: Made<n>,
) fails Problem {
  spec sides = marks.sides

  proved require is_batch([source], vertices, indices, marks),
    are_grouped(groups, sides.planes),
    made.fits(sides)
  claim never panics
  claim terminates
  claim if succeeds { made.fits(sides) and made.adds_to(old made, [source]) }
  claim if fails problem { problem is :too_large }

  for number, group in groups {
    invariant number == 0
      or (@is_ready(source, 0) and all_clear(@cut_edges, @points) and @is_for(sides, number - 1))

    if number == 0 {
      @load(source, vertices, indices, marks, group)
    } else {
      @points.measure(group)
    }

    var crossed = planes_crossed(@outline, @points)
    while crossed != 0 {
      decreases crossed
      invariant @is_ready(source, crossed) and @is_for(sides, number)
      invariant has_only_lanes(crossed, sides.planes.size - number * group_size)

      plane = crossed.trailing_zeros()
      proof next_plane_is_there(crossed, sides.planes.size - number * group_size)
      @cut_by(group, plane, number * group_size + plane, source, proof_only(crossed))
      crossed &= crossed - 1
    }

    trim_cut_edges(edit @cut_edges, edit @points, group, proof_only([source]))
  }

  made.add_points_and_edges(edit @points, @cut_edges, proof_only([source]))
  made.add_fan(@outline, @points, source)
}

inline fn PolygonCutter.load(
  edit self,
  source: u32,
  vertices: [Vertex<n>],
  indices: [u32],
  marks: Marks,
  group: PlaneGroup,
) {
  proved require is_batch([source], vertices, indices, marks), group.is_part(0, marks.sides.planes)
  claim never panics
  claim @is_ready(source, all_lanes) and @is_for(marks.sides, 0)
  claim are_within_lanes(@outline, @points)

  @points.clear(3, marks.sides)
  @cut_edges.truncate(0)
  @outline.clear()
  for k in 0..3 {
    invariant @points.is_loading(3 - k) and @points.all.size == k and @is_for(marks.sides, 0)

    @outline.push(add_corner(edit @points, vertices, indices[3 * Int(source) + k], marks, group).id)
  }
}

// Returns a bit for each plane of the group that a corner is outside of.
inline fn planes_crossed<n>(outline: [PointId], points: Points<n>) -> u32 {
  spec lane_count = points.sides.planes.size - points.group_number * group_size

  proved require are_live(outline, points, all_lanes), are_within_lanes(outline, points)
  claim never panics
  claim are_live(outline, points, result) and has_only_lanes(result, lane_count)

  var crossed: u32 = 0
  for done, corner in outline {
    invariant has_only_lanes(crossed, lane_count)
    invariant every i in 0..done {
      u32(points.all.slots[Int(outline[i])].outside) & ~crossed == 0
    }

    crossed |= points.outside(corner)
  }

  crossed
}

inline fn PolygonCutter.cut_by(
  edit self,
  group: PlaneGroup,
  plane: PlaneLane,
  plane_number: Size,
  source: u32,
  pending: ProofOnly<u32>,
) fails Problem {
  proved require @is_ready(source, pending),
    is_next(plane, pending),
    plane_number < @points.sides.planes.size
  claim never panics
  claim terminates
  claim if fails problem { problem is :too_large }
  claim if succeeds {
    @is_ready(source, after(pending)) and @points.extends(old @points)
  }

  swap(edit @outline, edit @uncut)
  @outline.clear()
  start = @uncut.find_where(corner => not @points.is_outside(corner, plane)) else return
  @uncut.rotate_left(start)
  @points.reserve(@uncut.size)
  @cut_edges.reserve(@uncut.size, CutEdge {})
  @keep_inside(group, plane, plane_number, source, pending)

  // If only a side is left, its cut edge is kept, as it is for a piece.
  if @outline.size < 3 { @outline.clear() }
}

// Walks once around `uncut`, whose first corner is inside the plane. Rounding may dent a polygon,
// so it can leave the plane more than once.
inline fn PolygonCutter.keep_inside(
  edit self,
  group: PlaneGroup,
  plane: PlaneLane,
  plane_number: Size,
  source: u32,
  pending: ProofOnly<u32>,
) {
  proved require @is_ready(source, pending),
    is_next(plane, pending),
    plane_number < @points.sides.planes.size
  proved require are_live(@uncut, @points, pending), @outline.size == 0
  proved require @uncut.size > 0, not @points.is_outside(@uncut[0], plane)
  proved require @points.has_room(@uncut.size), @cut_edges.room() >= @uncut.size
  claim never panics
  claim terminates
  claim @is_ready(source, after(pending)) and @points.extends(old @points)

  // What's left of the polygon isn't turned over.
  claim identical(@uncut, old @uncut) and @goes_around(2 * @uncut.size)

  @stops = proof_only([])
  for at in 0..@uncut.size {
    invariant @is_ready(source, after(pending)) and @points.extends(old @points)
    invariant @points.has_room(@uncut.size - at) and @cut_edges.room() >= @uncut.size - at
    invariant (at == 0 or @outline.size > 0) and @goes_around(2 * at)

    here = @uncut[at]
    next = @uncut[if at + 1 == @uncut.size { 0 } else { at + 1 }]
    proof inside_is_live(here, @points, plane, pending)
    proof inside_is_live(next, @points, plane, pending)
    if not @points.is_outside(here, plane) {
      @keep(here, proof_only(2 * at))
      if @points.is_outside(next, plane) {
        exit = @points.cut(here, next, group, plane).id
        if exit != here { @keep(exit, proof_only(2 * at + 1)) }
      }
    } else if not @points.is_outside(next, plane) {
      exit = @outline[@outline.size - 1]
      entry = @points.cut(next, here, group, plane).id
      if entry != exit {
        @cut_edges.add(CutEdge { from: exit, to: entry, source, plane: plane_number })
      }

      if entry != next { @keep(entry, proof_only(2 * at + 1)) }
    }
  }
}

inline fn PolygonCutter.keep(edit self, corner: PointId, stop: ProofOnly<Int>) {
  @outline.push(corner)
  @stops = proof_only(@stops + [stop])
}

// Divides a polygon into pieces that all have its first corner.
inline fn Made.add_fan(edit self, outline: [PointId], points: Points<n>, source: u32) {
  proved require are_live(outline, points, 0), points.are_placed(@first_point + @points.size)
  claim never panics
  claim terminates
  claim @pieces.extends(old @pieces)
  claim every i in old @pieces.size..@pieces.size {
    @pieces.slots[i].source == source and @pieces.slots[i].is_below(@first_point + @points.size)
  }

  // Every corner is used, and each piece has its three in the outline's order.
  claim @pieces.size == old @pieces.size + max(0, outline.size - 2)
  claim every last in 2..outline.size {
    is_fan_piece(@pieces.slots[old @pieces.size + last - 2], outline, points, last)
  }

  @pieces.reserve(outline.size, Triangle {})
  for last in 2..outline.size {
    invariant @pieces.room() >= outline.size - last and @pieces.size == old @pieces.size + last - 2

    corners = [
      points.output_index(outline[0]),
      points.output_index(outline[last - 1]),
      points.output_index(outline[last]),
    ]
    @pieces.add(Triangle { corners, source })
  }
}
