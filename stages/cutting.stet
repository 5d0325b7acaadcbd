// The third stage. It cuts a batch of crossing triangles, one plane at a time.
//
// Each plane sorts the pieces into two queues by how many corners are outside, and each queue has a
// loop for its standard case. A piece is cut in place, and a second piece is linked in after it, so
// a plane costs very little for the pieces that don't cross it.

import ../geometry { Edge, Problem, Vertex }
import ./distances { PlaneGroup, group_size }
import ./marking { Marks }
import ./piece { Piece, first_bits_lane, lone_corner_first, next_lane, no_piece, source_lane }
import ./points { PlaneLane, PointId, Points }
import ./queues { Queue, lanes, lanes_where }

// The state of a piece that's been cut away. Any other piece's state has a byte of outside bits for
// each corner.
const gone: u32 = 1 << 31

// An edge along a cut, which later planes may still trim.
type Border { from: PointId, to: PointId, source: u32, plane: Int }

pub data Triangle { corners: [u32; 3], source: u32 }

// What's visible of some crossing triangles. New points are numbered from `first_point`, as if they
// came straight after the given vertices that are inside.
pub type Made<n> {
  first_point: Size = 0,
  pub readonly points: List<Vertex<n>> = [],

  // These are in the sources' order.
  pub readonly pieces: List<Triangle> = [],

  // Each edge comes with its plane's number.
  pub readonly edges: List<(Int, Edge)> = [],
}

pub fn Made.new() -> Made<n> { Made {} }

pub fn Made.clear(edit self, first_point: Size) {
  @first_point = first_point
  @points.clear()
  @pieces.clear()
  @edges.clear()
}

// Returns a corner's index in the output, if `earlier` other new points come before these.
pub inline fn Made.placed(self, corner: u32, earlier: u32) -> u32 {
  corner + earlier * u32(corner >= @first_point)
}

pub type Cutter<n> {
  points: Points<n>,

  // Triangle k of the batch starts as piece k, which stays at the head of its list of pieces.
  pieces: List<Piece>,

  // One for each piece. They're kept apart so that one vector can test eight pieces.
  states: List<u32>,
  one_outside: Queue,
  two_outside: Queue,
  borders: List<Border>,
}

pub fn Cutter.new() -> Cutter<n> {
  Cutter {
    points: Points.new(),
    pieces: [],
    states: [],
    one_outside: Queue.new(),
    two_outside: Queue.new(),
    borders: [],
  }
}

// Starts a batch with the triangles whose numbers are in `sources`.
pub simd fn Cutter.load(
  edit self,
  sources: [u32],
  vertices: [Vertex<n>],
  indices: [u32],
  marks: Marks,
) {
  @points.clear()
  @borders.clear()
  @pieces.clear()
  for source in sources {
    var corners = [u32(0); 3]
    for k in 0..3 {
      index = indices[3 * Int(source) + k]
      corners[k] = @points.add_corner(vertices[Int(index)], marks.rank(index))
    }

    @pieces.push([corners[0], corners[1], corners[2], source, 0, 0, 0, no_piece])
  }

  @states.clear()
  @states.grow_by(sources.size, 0)
}

// Cuts the batch by every plane, and adds what's visible to `made`.
pub simd fn Cutter.cut(edit self, groups: [PlaneGroup], edit made: Made<n>) fails Problem {
  count = @pieces.size
  for number, group in groups {
    crossed = @measure(group)
    for plane in 0..group_size {
      if (crossed >> plane) & 1 == 0 { continue }
      @fill_queues(plane)
      @cut_one_outside(plane, number * group_size + plane)
      @cut_two_outside(plane, number * group_size + plane)
    }

    @trim_borders()
  }

  @points.publish(made.first_point, edit made.points)
  for border in @borders {
    from = @points.output_index(border.from)
    to = @points.output_index(border.to)
    made.edges.push((border.plane, Edge { from, to, source: border.source }))
  }

  for head in 0..count { @add_pieces(head, edit made.pieces) }
}

// Adds what's left of one of the batch's triangles.
inline fn Cutter.add_pieces(self, head: Size, edit visible: List<Triangle>) {
  var id = u32(head)
  while id != no_piece {
    piece = @pieces[Int(id)]
    if @states[Int(id)] != gone {
      var corners = [u32(0); 3]
      for k in 0..3 { corners[k] = @points.output_index(piece[k]) }
      visible.push(Triangle { corners, source: piece[source_lane] })
    }

    id = piece[next_lane]
  }
}

// Moves on to a group of planes. Returns a bit for each one that some corner is outside of.
inline fn Cutter.measure(edit self, group: PlaneGroup) -> u32 {
  @points.measure(group)
  var crossed: u32 = 0
  for id in 0..@pieces.size {
    if @states[id] == gone { continue }
    @set_corners(id, @pieces[id][0], @pieces[id][1], @pieces[id][2])
    crossed |= @states[id]
  }

  (crossed | (crossed >> 8) | (crossed >> 16)) & 0xff
}

inline fn Cutter.set_corners(edit self, id: Int, a: PointId, b: PointId, c: PointId) {
  bits = [@points.outside(a), @points.outside(b), @points.outside(c)]
  edit piece = @pieces[id]
  for k, corner in [a, b, c] {
    piece[k] = corner
    piece[first_bits_lane + k] = bits[k]
  }

  @states[id] = bits[0] | (bits[1] <<% 8) | (bits[2] <<% 16)
}

// Queues the pieces that cross a plane, and drops those that are wholly outside it.
inline fn Cutter.fill_queues(edit self, plane: PlaneLane) {
  count = @states.size
  @one_outside.reset(count)
  @two_outside.reset(count)
  @states.grow_to(count.round_up(lanes), gone)

  plane_bits = u32(0x01_01_01) << plane
  for at in 0..count by lanes {
    edit states = @states[at..at + lanes]
    var outside_count = [u32(0); lanes]
    for k in 0..lanes {
      bits = (states[k] & plane_bits) >> plane
      outside_count[k] = (bits +% (bits >> 8) +% (bits >> 16)) & 3
      states[k] = if outside_count[k] == 3 { gone } else { states[k] }
    }

    @one_outside.add_lanes(u32(at), lanes_where(k => outside_count[k] == 1))
    @two_outside.add_lanes(u32(at), lanes_where(k => outside_count[k] == 2))
  }

  @states.truncate(count)
}

inline fn Cutter.standard_case(self, id: Int, plane: PlaneLane) -> Piece {
  piece = @pieces[id]
  outside = lanes_where(k => (piece[k] >> plane) & 1 == 1)
  lone_corner_first(piece, (outside >> first_bits_lane) & 7)
}

// The lone corner is cut off, which leaves the four-sided `entry, b, c, exit`. If b or c is on the
// plane, it's the entry or the exit itself, and the piece that would be empty is left out.
inline fn Cutter.cut_one_outside(edit self, plane: PlaneLane, plane_number: Int) {
  for at in 0..@one_outside.size {
    id = Int(@one_outside.items()[at])
    piece = @standard_case(id, plane)
    [lone, b, c, source, ..] = piece
    entry = @points.cut(b, lone, plane)
    exit = @points.cut(c, lone, plane)

    // This is kept even if no piece is left, or a cut that runs along the mesh's own edges would
    // have gaps in its outline.
    @borders.push(Border { from: exit, to: entry, source, plane: plane_number })

    if entry != b and exit != c {
      @set_corners(id, entry, b, c)
      @set_corners(@insert_after(id), entry, c, exit)
    } else if entry != b {
      @set_corners(id, entry, b, c)
    } else if exit != c {
      @set_corners(id, entry, c, exit)
    } else {
      @states[id] = gone
    }
  }
}

// Only the tip at the lone corner is left, and nothing is if that corner is on the plane.
inline fn Cutter.cut_two_outside(edit self, plane: PlaneLane, plane_number: Int) {
  for at in 0..@two_outside.size {
    id = Int(@two_outside.items()[at])
    piece = @standard_case(id, plane)
    [lone, b, c, source, ..] = piece
    exit = @points.cut(lone, b, plane)
    entry = @points.cut(lone, c, plane)
    if exit == lone {
      @states[id] = gone
    } else {
      @borders.push(Border { from: exit, to: entry, source, plane: plane_number })
      @set_corners(id, entry, lone, exit)
    }
  }
}

// Adds a piece of the same source after piece `id`, and returns it for its corners to be set.
inline fn Cutter.insert_after(edit self, id: Int) -> Int {
  added = @pieces.size
  @pieces.push(@pieces[id])
  @states.push(gone)
  @pieces[id][next_lane] = u32(added)
  added
}

// Trims every border by the group's planes that come after its own.
inline fn Cutter.trim_borders(edit self) {
  var count = 0
  for at in 0..@borders.size {
    var border = @borders[at]
    is_left = trim(edit border, edit @points)
    @borders[count] = border
    count += Int(is_left)
  }

  @borders.truncate(count)
}

// Returns false if nothing is left of the border, or just a point.
inline fn trim<n>(edit border: Border, edit points: Points<n>) -> Bool {
  loop {
    at_start = points.outside(border.from)
    at_end = points.outside(border.to)
    if at_start | at_end == 0 { return true }
    if at_start & at_end != 0 { return false }

    plane = (at_start | at_end).trailing_zeros()
    if (at_start >> plane) & 1 == 1 {
      border.from = points.cut(border.to, border.from, plane)
    } else {
      border.to = points.cut(border.from, border.to, plane)
    }

    if border.from == border.to { return false }
  }
}
