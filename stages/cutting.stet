// The third stage. It cuts a batch of crossing triangles, one plane at a time.
//
// Each plane sorts the pieces into two queues by how many corners are outside, and each queue has a
// loop for its standard case. A piece is cut in place, and a second piece is linked in after it, so
// a plane costs very little for the pieces that don't cross it. polygon.stet has the way to cut
// a triangle that many planes cross.

part polygon, proofs/cutting, proofs/linking, proofs/polygon, proofs/winding

import ../flags { rank_is_within }
import ../geometry { Edge, Problem, Vertex, max_count }
import ../sides { Sides }
import ./distances { PlaneGroup, PlaneLane, are_grouped, group_size, outside_bits }
import ./marking { Marks }
import ./piece { Piece, first_bits_lane, is_turned_by, lone_corner_first, next_lane, source_lane }
import ./points {
  Corner, PointId, Points, after, all_lanes, has_only_lanes, inside_stays_live, is_next,
}
import ./queues { Queue, add_lanes, adds_lanes, lanes, lanes_where }

// The state of a piece that's been cut away. Any other piece's state has a byte of outside bits for
// each corner.
const gone: u32 = 1 << 31

// An edge along a cut, which later planes may still trim. What's left of it becomes an `Edge`.
type CutEdge { from: PointId = 0, to: PointId = 0, source: u32 = 0, plane: Size = 0 }

pub data Triangle { corners: [u32; 3] = [0; 3], source: u32 = 0 }

// What's visible of some crossing triangles. New points are numbered from `first_point`, as if they
// came straight after the given vertices that are inside.
pub type Made<n> {
  pub readonly first_point: Size,
  pub readonly points: Queue<Vertex<n>>,

  // These are in the sources' order.
  pub readonly pieces: Queue<Triangle>,

  // Each edge comes with its plane's number.
  pub readonly edges: List<(Size, Edge)>,
}

// Whether everything names only vertices that the output has, and planes that there are.
pub spec fn Made.fits(self, sides: Sides) -> Bool {
  count = @first_point + @points.size
  @first_point == sides.inside_count()
    and count <= max_count
    and (every i in 0..@pieces.size { @pieces.slots[i].is_below(count) })
    and every i in 0..@edges.size {
      @edges[i].0 < sides.planes.size and @edges[i].1.from < count and @edges[i].1.to < count
    }
}

pub spec fn Triangle.is_below(self, count: Int) -> Bool {
  @corners[0] < count and @corners[1] < count and @corners[2] < count
}

// Whether it's `earlier` with pieces and edges of these sources added, and those pieces are in
// order.
pub spec fn Made.adds_to(self, earlier: Made<n>, sources: [u32]) -> Bool {
  @pieces.extends(earlier.pieces)
    and earlier.edges.size <= @edges.size
    and (every i in 0..earlier.edges.size { @edges[i] == earlier.edges[i] })
    and (every i in earlier.edges.size..@edges.size { sources.has(@edges[i].1.source) })
    and (every i in earlier.pieces.size..@pieces.size { sources.has(@pieces.slots[i].source) })
    and every j in earlier.pieces.size..@pieces.size {
      every i in earlier.pieces.size..j { @pieces.slots[i].source <= @pieces.slots[j].source }
    }
}

pub fn Made.new() -> Made<n> {
  Made { first_point: 0, points: Queue.new(), pieces: Queue.new(), edges: [] }
}

pub fn Made.clear(edit self, first_point: Size) {
  @first_point = first_point
  @points.truncate(0)
  @pieces.truncate(0)
  @edges.clear()
}

// Returns a corner's index in the output, if `earlier` other new points come before these.
pub inline fn Made.placed(self, corner: u32, earlier: u32) -> u32 {
  corner + earlier * u32(corner >= @first_point)
}

// After this, each point that's inside has its index in the output.
inline fn Made.add_points_and_edges(
  edit self,
  edit points: Points<n>,
  cut_edges: Queue<CutEdge>,
  sources: ProofOnly<List<u32>>,
) fails Problem {
  proved require points.is_valid(), @fits(points.sides)
  proved require all_fit(cut_edges, sources, points), all_clear(cut_edges, points)
  proved require (points.group_number + 1) * group_size >= points.sides.planes.size
  claim never panics
  claim identical(points.all, old points.all) and identical(@pieces, old @pieces)
  claim if succeeds {
    @fits(old points.sides)
      and @adds_to(old self, sources)
      and points.are_placed(@first_point + @points.size)
  }

  claim if fails problem { problem is :too_large }

  points.publish(@first_point, edit @points)
  spec count = @first_point + @points.size
  for edge in cut_edges.items() {
    invariant every i in old @edges.size..@edges.size {
      sources.has(@edges[i].1.source)
        and @edges[i].0 < (old points).sides.planes.size
        and @edges[i].1.from < count
        and @edges[i].1.to < count
    }

    from = points.output_index(edge.from)
    to = points.output_index(edge.to)
    @edges.push((edge.plane, Edge { from, to, source: edge.source }))
  }
}

// Piece 0 starts a linked list of them all.
type Pieces {
  all: Queue<Piece>,

  // One for each piece. They're kept apart so that one vector can test eight pieces.
  states: Queue<u32>,

  // Where each piece is in the linked list, and the triangles that they're cut from.
  places: ProofOnly<Places> = proof_only(Places {}),
  sources: ProofOnly<List<u32>> = proof_only([]),
}

inline fn Pieces.reserve(edit self, more: Size) {
  @all.reserve(more, [0; lanes])
  @states.reserve(more + lanes, gone)
}

inline fn Pieces.add(edit self, corners: [Corner; 3], source: u32, next: u32) {
  @all.add(piece_of(corners, source, next))
  @states.add(state_of(corners))
}

inline fn Pieces.set(edit self, id: Int, corners: [Corner; 3], source: u32, next: u32) {
  @all.item(id) = piece_of(corners, source, next)
  @states.item(id) = state_of(corners)
}

inline fn piece_of(corners: [Corner; 3], source: u32, next: u32) -> Piece {
  [a, b, c] = corners
  [a.id, b.id, c.id, source, a.outside, b.outside, c.outside, next]
}

inline fn state_of(corners: [Corner; 3]) -> u32 {
  claim result == state_for(corners[0].outside, corners[1].outside, corners[2].outside)

  corners[0].outside | (corners[1].outside <<% 8) | (corners[2].outside <<% 16)
}

inline fn Pieces.standard_case(self, id: Int, plane: PlaneLane) -> Piece {
  spec own = @all.slots[id]
  spec count = corners_outside(own, plane)

  proved require 0 <= id < @all.size
  claim any steps in 0..3 { is_turned_by(result, own, steps) }
  claim result[source_lane] == own[source_lane] and result[next_lane] == own[next_lane]

  // The first corner is alone on its side of the plane.
  claim if count == 1 or count == 2 {
    has_bit(result[4], plane) == (count == 1)
      and has_bit(result[5], plane) == (count == 2)
      and has_bit(result[6], plane) == (count == 2)
  }

  piece = @all.item(id)
  outside = lanes_where(k => (piece[k] >> plane) & 1 == 1)
  lone_corner_first(piece, (outside >> first_bits_lane) & 7)
}

inline fn corner_of(piece: Piece, k: Int) -> Corner {
  Corner { id: piece[k], outside: piece[first_bits_lane + k] }
}

pub type Cutter<n> {
  points: Points<n>,
  pieces: Pieces,
  one_outside: Queue<u32>,
  two_outside: Queue<u32>,
  cut_edges: Queue<CutEdge>,
}

pub fn Cutter.new() -> Cutter<n> {
  Cutter {
    points: Points.new(),
    pieces: Pieces { all: Queue.new(), states: Queue.new() },
    one_outside: Queue.new(),
    two_outside: Queue.new(),
    cut_edges: Queue.new(),
  }
}

// Cuts the triangles whose numbers are in `sources` by every plane, and adds what's visible to
// `made`.
pub simd fn Cutter.cut(
  edit self,
  sources: [u32],
  vertices: [Vertex<n>],
  indices: [u32],
  marks: Marks,
  groups: [PlaneGroup],
  edit made: Made<n>,
) fails Problem {
  spec sides = marks.sides

  proved require is_batch(sources, vertices, indices, marks),
    are_grouped(groups, sides.planes),
    made.fits(sides)
  claim never panics
  claim terminates
  claim if succeeds { made.fits(sides) and made.adds_to(old made, sources) }
  claim if fails problem { problem is :too_large }

  for number, group in groups {
    invariant number == 0
      or (@is_ready(0) and all_clear(@cut_edges, @points) and @is_for(sides, sources, number - 1))

    var crossed = if number == 0 {
      @load(sources, vertices, indices, marks, group)
    } else {
      @measure(group)
    }

    while crossed != 0 {
      decreases crossed

      // No piece that's left is outside a plane of this group that isn't in `crossed`.
      invariant @is_ready(crossed) and @is_for(sides, sources, number)

      plane = crossed.trailing_zeros()
      proof next_plane_is_there(crossed, sides.planes.size - number * group_size)
      @fill_queues(plane, proof_only(crossed))
      @cut_one_outside(group, plane, number * group_size + plane, proof_only(crossed))
      @cut_two_outside(group, plane, number * group_size + plane, proof_only(crossed))
      crossed &= crossed - 1
    }

    trim_cut_edges(edit @cut_edges, edit @points, group, @pieces.sources)
  }

  @publish(edit made)
}

// Returns a bit for each plane that a corner is outside of.
simd fn Cutter.load(
  edit self,
  sources: [u32],
  vertices: [Vertex<n>],
  indices: [u32],
  marks: Marks,
  group: PlaneGroup,
) -> u32 {
  spec sides = marks.sides

  proved require is_batch(sources, vertices, indices, marks), group.is_part(0, sides.planes)
  claim never panics
  claim @is_ready(result)
    and @is_for(sides, sources, 0)
    and has_only_lanes(result, sides.planes.size)

  @points.clear(3 * sources.size, marks.sides)
  @cut_edges.truncate(0)
  @pieces.all.truncate(0)
  @pieces.states.truncate(0)
  @pieces.reserve(sources.size)
  @pieces.sources = proof_only(sources)

  var crossed: u32 = 0
  for at, source in sources {
    invariant @points.is_loading(3 * (sources.size - at))
      and @points.all.size == 3 * at
      and identical(@points.sides, sides)
    invariant @pieces.all.size == at
      and @pieces.has_room(sources.size - at)
      and identical(@pieces.sources, sources)
    invariant every i in 0..at {
      @pieces.all.slots[i][source_lane] == sources[i]
        and @pieces.all.slots[i][next_lane] == i + 1
        and is_live(@pieces.all.slots[i], @points, all_lanes)
        and @pieces.has_state(i)
        and is_within(@pieces.all.slots[i], crossed)
    }

    corners = [
      add_corner(edit @points, vertices, indices[3 * Int(source)], marks, group),
      add_corner(edit @points, vertices, indices[3 * Int(source) + 1], marks, group),
      add_corner(edit @points, vertices, indices[3 * Int(source) + 2], marks, group),
    ]

    @pieces.add(corners, source, u32(at + 1))
    proof more_lanes(crossed, corners, sides.planes.size)
    crossed |= corners[0].outside | corners[1].outside | corners[2].outside
  }

  @pieces.places = proof_only(Places.in_order(sources.size))
  proof row_is_linked(@pieces.all.items())
  proof narrowed_is_live(@pieces, @points, crossed)
  crossed
}

inline fn add_corner<n>(
  edit points: Points<n>,
  vertices: [Vertex<n>],
  index: u32,
  marks: Marks,
  group: PlaneGroup,
) -> Corner {
  proved require marks.are_right(),
    identical(marks.sides, Sides.of(vertices, marks.sides.planes)),
    identical(points.sides, marks.sides)
  proved require index < vertices.size,
    points.is_loading(1),
    points.all.size < max_count,
    group.is_part(0, marks.sides.planes)
  claim never panics
  claim points.extends(old points) and points.all.size == old points.all.size + 1
  claim every more in 0..1 << 32 {
    if (old points).is_loading(more + 1) { points.is_loading(more) }
  }

  claim points.has_live(result, all_lanes)
    and has_only_lanes(result.outside, marks.sides.planes.size)

  proof rank_is_within(marks.sides.inside(), index)
  points.add_corner(vertices[Int(index)], marks.rank(index), group)
}

// Moves on to a later group of planes. Returns a bit for each one that a piece is partly outside
// of.
fn Cutter.measure(edit self, group: PlaneGroup) -> u32 {
  spec number = old @points.group_number + 1
  spec lane_count = old @points.sides.planes.size - number * group_size

  proved require @is_ready(0),
    all_clear(@cut_edges, @points),
    number < 1 << 48,
    group.is_part(number, @points.sides.planes)
  claim never panics
  claim @is_ready(result)
    and @is_for(old @points.sides, old @pieces.sources, number)
    and has_only_lanes(result, lane_count)

  @points.measure(group)
  var crossed: u32 = 0
  for id in 0..@pieces.all.size {
    invariant every i in 0..id {
      @pieces.states.slots[i] == gone
        or (is_live(@pieces.all.slots[i], @points, all_lanes)
          and @pieces.has_state(i)
          and is_within(@pieces.all.slots[i], crossed))
    }

    if @pieces.states.item(id) == gone { continue }
    piece = @pieces.all.item(id)
    corners = [@points.corner(piece[0]), @points.corner(piece[1]), @points.corner(piece[2])]
    @pieces.set(id, corners, piece[source_lane], piece[next_lane])
    proof more_lanes(crossed, corners, lane_count)
    crossed |= corners[0].outside | corners[1].outside | corners[2].outside
  }

  proof same_links_are_linked((old @pieces).all.items(), @pieces.all.items(), @pieces.places)
  proof narrowed_is_live(@pieces, @points, crossed)
  crossed
}

// Queues the pieces that cross a plane, drops those that are wholly outside it, and makes room for
// what the cuts will add.
inline fn Cutter.fill_queues(edit self, plane: PlaneLane, pending: ProofOnly<u32>) fails Problem {
  proved require @is_ready(pending), is_next(plane, pending)
  claim never panics
  claim if fails problem { problem is :too_large }
  claim if succeeds {
    @is_like(old self)
      and is_cutting(@pieces, @points, @cut_edges, plane, pending)
      and has_room(@pieces, @points, @cut_edges, @one_outside.size, @two_outside.size)
      and is_queue(@one_outside, 0, @pieces, plane, 1)
      and is_queue(@two_outside, 0, @pieces, plane, 2)
  }

  queue_crossing(edit @pieces.states, plane, edit @one_outside, edit @two_outside)
  proof queued_is_cutting(old @pieces, @pieces, @points, plane, pending)
  @pieces.reserve(@one_outside.size)
  @points.reserve(2 * (@one_outside.size + @two_outside.size))
  @cut_edges.reserve(@one_outside.size + @two_outside.size, CutEdge {})
}

inline fn queue_crossing(
  edit all: Queue<u32>,
  plane: PlaneLane,
  edit one_outside: Queue<u32>,
  edit two_outside: Queue<u32>,
) {
  spec was = old all

  proved require all.size <= max_count, all.room() >= lanes
  claim never panics
  claim all.size == was.size and all.slots.size == was.slots.size
  claim every i in 0..all.size { all.slots[i] == swept(was.slots[i], plane) }
  claim lists(one_outside, was, all.size, plane, 1) and lists(two_outside, was, all.size, plane, 2)

  count = all.size
  one_outside.truncate(0)
  one_outside.reserve(count + lanes, 0)
  two_outside.truncate(0)
  two_outside.reserve(count + lanes, 0)

  for at in 0..count by lanes {
    invariant every i in 0..all.slots.size {
      all.slots[i] == if i < at { swept(was.slots[i], plane) } else { was.slots[i] }
    }

    invariant one_outside.slots.size >= count + lanes
      and lists(one_outside, was, min(at, count), plane, 1)
    invariant two_outside.slots.size >= count + lanes
      and lists(two_outside, was, min(at, count), plane, 2)

    outside_count = sweep(edit all.row(at), plane)
    present = u32(0xff) >> max(0, at + lanes - count)
    ones = present & lanes_where(k => outside_count[k] == 1)
    twos = present & lanes_where(k => outside_count[k] == 2)
    spec (ones_before, twos_before) = (one_outside, two_outside)
    add_lanes(edit one_outside, u32(at), ones)
    add_lanes(edit two_outside, u32(at), twos)
    proof row_is_listed(ones_before, one_outside, was, at, ones, plane, 1)
    proof row_is_listed(twos_before, two_outside, was, at, twos, plane, 2)
  }
}

// Returns how many corners each of a row's pieces has outside a plane, and drops those with three.
inline fn sweep(edit states: [u32], plane: PlaneLane) -> [u32; lanes] {
  require states.size == lanes
  claim every k in 0..lanes {
    result[k] == count_outside((old states)[k], plane)
      and states[k] == swept((old states)[k], plane)
  }

  var outside_count = [u32(0); lanes]
  for k in 0..lanes {
    bits = (states[k] >> plane) & 0x01_01_01
    outside_count[k] = (bits +% (bits >> 8) +% (bits >> 16)) & 3
    prove outside_count[k] == count_outside(states[k], plane)

    states[k] = if outside_count[k] == 3 { gone } else { states[k] }
  }

  outside_count
}

// The lone corner is cut off, which leaves the four-sided `entry, b, c, exit`. If b or c is on the
// plane, it's the entry or the exit itself, and the piece that would be empty is left out.
simd fn Cutter.cut_one_outside(
  edit self,
  group: PlaneGroup,
  plane: PlaneLane,
  plane_number: Size,
  pending: ProofOnly<u32>,
) {
  proved require is_cutting(@pieces, @points, @cut_edges, plane, pending),
    plane_number < @points.sides.planes.size
  proved require has_room(@pieces, @points, @cut_edges, @one_outside.size, @two_outside.size)
  proved require is_queue(@one_outside, 0, @pieces, plane, 1),
    is_queue(@two_outside, 0, @pieces, plane, 2)
  claim never panics
  claim @is_like(old self) and is_cutting(@pieces, @points, @cut_edges, plane, pending)
  claim has_room(@pieces, @points, @cut_edges, 0, @two_outside.size)
    and is_queue(@two_outside, 0, @pieces, plane, 2)
  claim every i in 0..@pieces.states.size { count_outside(@pieces.states.slots[i], plane) != 1 }

  for done, queued in @one_outside.items() {
    invariant has_room(@pieces, @points, @cut_edges, @one_outside.size - done, @two_outside.size)
    invariant is_queue(@one_outside, done, @pieces, plane, 1)
      and is_queue(@two_outside, 0, @pieces, plane, 2)

    cut_off_corner(
      edit @pieces,
      edit @points,
      edit @cut_edges,
      Int(queued),
      group,
      plane,
      plane_number,
      pending,
    )
  }
}

inline fn cut_off_corner<n>(
  edit pieces: Pieces,
  edit points: Points<n>,
  edit cut_edges: Queue<CutEdge>,
  id: Int,
  group: PlaneGroup,
  plane: PlaneLane,
  plane_number: Size,
  pending: ProofOnly<u32>,
) {
  proved require is_cutting(pieces, points, cut_edges, plane, pending),
    plane_number < points.sides.planes.size
  proved require has_room(pieces, points, cut_edges, 1, 0),
    0 <= id < pieces.all.size,
    count_outside(pieces.states.slots[id], plane) == 1
  claim never panics
  claim is_cutting(pieces, points, cut_edges, plane, pending)
    and pieces.has_cut(old pieces, id, plane, 1)
  claim has_added(points, old points, cut_edges, old cut_edges)

  // What's left of the piece isn't turned over.
  claim pieces.are_wound_as(old pieces, id, points)

  spec (pieces_before, points_before, cut_edges_before) = (pieces, points, cut_edges)
  spec own = pieces.all.slots[id]
  proof piece_is_live(pieces, points, cut_edges, id, plane, pending)
  piece = pieces.standard_case(id, plane)
  prove is_live(piece, points, pending)
  source = piece[source_lane]
  b = corner_of(piece, 1)
  c = corner_of(piece, 2)
  proof inside_stays_live(points.all.slots[Int(b.id)], plane, pending)
  proof inside_stays_live(points.all.slots[Int(c.id)], plane, pending)
  entry = points.cut(b.id, piece[0], group, plane)
  exit = points.cut(c.id, piece[0], group, plane)
  prove points.has_live(entry, after(pending)) and points.has_live(exit, after(pending))
  prove points.has_live(b, after(pending)) and points.has_live(c, after(pending))

  // This is kept even if no piece is left, or a cut that runs along the mesh's own edges would
  // have gaps in its outline.
  cut_edges.add(CutEdge { from: exit.id, to: entry.id, source, plane: plane_number })

  if entry.id != b.id and exit.id != c.id {
    pieces.set(id, [entry, b, c], source, u32(pieces.all.size))
    pieces.add([entry, c, exit], source, piece[next_lane])
    pieces.places = proof_only(pieces.places.with_one_after(id))
    proof goes_around(pieces.all.slots[id], piece, own, points, 1, 2, 4)
    proof goes_around(pieces.all.slots[pieces.all.size - 1], piece, own, points, 1, 4, 5)
  } else if entry.id != b.id {
    pieces.set(id, [entry, b, c], source, piece[next_lane])
    proof goes_around(pieces.all.slots[id], piece, own, points, 1, 2, 4)
  } else if exit.id != c.id {
    pieces.set(id, [entry, c, exit], source, piece[next_lane])
    proof goes_around(pieces.all.slots[id], piece, own, points, 2, 4, 5)
  } else {
    pieces.states.item(id) = gone
  }

  proof cut_keeps_pieces(
    pieces_before, points_before, cut_edges_before, pieces, points, cut_edges, id, plane, pending,
  )
}

// Only the tip at the lone corner is left, and nothing is if that corner is on the plane.
simd fn Cutter.cut_two_outside(
  edit self,
  group: PlaneGroup,
  plane: PlaneLane,
  plane_number: Size,
  pending: ProofOnly<u32>,
) {
  proved require is_cutting(@pieces, @points, @cut_edges, plane, pending),
    plane_number < @points.sides.planes.size
  proved require has_room(@pieces, @points, @cut_edges, 0, @two_outside.size),
    is_queue(@two_outside, 0, @pieces, plane, 2)
  proved require every i in 0..@pieces.states.size {
    count_outside(@pieces.states.slots[i], plane) != 1
  }

  claim never panics
  claim @is_like(old self) and @is_ready(after(pending))

  for done, queued in @two_outside.items() {
    invariant has_room(@pieces, @points, @cut_edges, 0, @two_outside.size - done)
      and is_queue(@two_outside, done, @pieces, plane, 2)
    invariant every i in 0..@pieces.states.size {
      count_outside(@pieces.states.slots[i], plane) != 1
    }

    cut_to_tip(
      edit @pieces,
      edit @points,
      edit @cut_edges,
      Int(queued),
      group,
      plane,
      plane_number,
      pending,
    )
  }
}

inline fn cut_to_tip<n>(
  edit pieces: Pieces,
  edit points: Points<n>,
  edit cut_edges: Queue<CutEdge>,
  id: Int,
  group: PlaneGroup,
  plane: PlaneLane,
  plane_number: Size,
  pending: ProofOnly<u32>,
) {
  proved require is_cutting(pieces, points, cut_edges, plane, pending),
    plane_number < points.sides.planes.size
  proved require has_room(pieces, points, cut_edges, 0, 1),
    0 <= id < pieces.all.size,
    count_outside(pieces.states.slots[id], plane) == 2
  claim never panics
  claim is_cutting(pieces, points, cut_edges, plane, pending)
    and pieces.has_cut(old pieces, id, plane, 0)
  claim has_added(points, old points, cut_edges, old cut_edges)

  // What's left of the piece isn't turned over.
  claim pieces.are_wound_as(old pieces, id, points)

  spec (pieces_before, points_before, cut_edges_before) = (pieces, points, cut_edges)
  spec own = pieces.all.slots[id]
  proof piece_is_live(pieces, points, cut_edges, id, plane, pending)
  piece = pieces.standard_case(id, plane)
  prove is_live(piece, points, pending)
  lone = corner_of(piece, 0)
  proof inside_stays_live(points.all.slots[Int(lone.id)], plane, pending)
  exit = points.cut(lone.id, piece[1], group, plane)
  entry = points.cut(lone.id, piece[2], group, plane)
  prove points.has_live(entry, after(pending))
    and points.has_live(exit, after(pending))
    and points.has_live(lone, after(pending))
  if exit.id == lone.id {
    pieces.states.item(id) = gone
  } else {
    cut_edges.add(CutEdge {
      from: exit.id,
      to: entry.id,
      source: piece[source_lane],
      plane: plane_number,
    })

    pieces.set(id, [entry, lone, exit], piece[source_lane], piece[next_lane])
    proof goes_around(pieces.all.slots[id], piece, own, points, 5, 6, 7)
  }

  proof cut_keeps_pieces(
    pieces_before, points_before, cut_edges_before, pieces, points, cut_edges, id, plane, pending,
  )
}

// Trims every cut edge by the group's planes that come after its own.
simd fn trim_cut_edges<n>(
  edit cut_edges: Queue<CutEdge>,
  edit points: Points<n>,
  group: PlaneGroup,
  sources: ProofOnly<List<u32>>,
) fails Problem {
  proved require points.is_valid(), all_fit(cut_edges, sources, points)
  claim never panics
  claim terminates
  claim if fails problem { problem is :too_large }
  claim if succeeds {
    points.is_valid()
      and points.extends(old points)
      and all_fit(cut_edges, sources, points)
      and all_clear(cut_edges, points)
  }

  count = cut_edges.size
  cut_edges.truncate(0)
  for at in 0..count {
    invariant points.is_valid() and points.extends(old points)
    invariant cut_edges.size <= at and cut_edges.slots.size == old cut_edges.slots.size

    var edge = copy cut_edges.item(at)
    is_left = trim(edit edge, edit points, group)
    cut_edges.add_if(is_left, edge)
  }
}

// Returns false if nothing is left of the cut edge, or just a point.
inline fn trim<n>(edit edge: CutEdge, edit points: Points<n>, group: PlaneGroup) -> Bool
    fails Problem {
  proved require points.is_valid(), edge.has_ends(points)
  claim never panics
  claim terminates
  claim if fails problem { problem is :too_large }
  claim points.is_valid()
    and points.extends(old points)
    and edge.source == old edge.source
    and edge.plane == old edge.plane
  claim if succeeds and result { edge.has_ends(points) and edge.is_clear(points) }

  loop {
    invariant points.is_valid() and points.extends(old points) and edge.has_ends(points)
    decreases 32 - (points.outside(edge.from) | points.outside(edge.to)).trailing_zeros()

    at_start = points.outside(edge.from)
    at_end = points.outside(edge.to)

    // This is one branch for both the cut edges that are done and those that are cut away.
    if (at_start | at_end == 0) | (at_start & at_end != 0) { return at_start == 0 }

    plane = (at_start | at_end).trailing_zeros()
    is_start_outside = (at_start >> plane) & 1 == 1
    (inside, outside) = if is_start_outside { (edge.to, edge.from) } else { (edge.from, edge.to) }
    points.reserve(1)
    end = points.cut(inside, outside, group, plane).id
    if end == inside { return false }

    edge.from = if is_start_outside { end } else { inside }
    edge.to = if is_start_outside { inside } else { end }
  }
}

simd fn Cutter.publish(edit self, edit made: Made<n>) fails Problem {
  spec sources = old @pieces.sources
  spec first = old made.pieces.size

  proved require @is_ready(0), all_clear(@cut_edges, @points), made.fits(@points.sides)
  proved require (@points.group_number + 1) * group_size >= @points.sides.planes.size
  claim never panics
  claim if succeeds {
    made.fits(old @points.sides) and made.adds_to(old made, sources)
  }

  claim if fails problem { problem is :too_large }

  made.add_points_and_edges(edit @points, @cut_edges, @pieces.sources)
  made.pieces.reserve(@pieces.all.size, Triangle {})
  proof first_is_linked(@pieces.all.items(), @pieces.places)
  var id = 0
  for done in 0..@pieces.all.size {
    invariant done == @pieces.all.size
      or (0 <= id < @pieces.all.size
        and @pieces.places.of(id) == done
        and every i in first..made.pieces.size {
          made.pieces.slots[i].source <= @pieces.all.slots[id][source_lane]
        })

    piece = @pieces.all.item(id)
    corners = [
      @points.output_index(piece[0]),
      @points.output_index(piece[1]),
      @points.output_index(piece[2]),
    ]
    made.pieces.add_if(@pieces.states.item(id) != gone, Triangle {
      corners,
      source: piece[source_lane],
    })

    id = Int(piece[next_lane])
  }
}
