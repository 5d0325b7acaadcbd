// The third stage. It cuts a batch of crossing triangles, one plane at a time.
//
// Each plane sorts the pieces into two queues by how many corners are outside, and each queue has a
// loop for its standard case. A piece is cut in place, and a second piece is linked in after it, so
// a plane costs very little for the pieces that don't cross it.

import ../geometry { Edge, Problem, Vertex }
import ./distances { PlaneGroup, group_size }
import ./marking { Marks }
import ./piece { Piece, first_bits_lane, lone_corner_first, next_lane, source_lane }
import ./points { Corner, PlaneLane, PointId, Points }
import ./queues { Queue, add_lanes, lanes, lanes_where }

// The state of a piece that's been cut away. Any other piece's state has a byte of outside bits for
// each corner.
const gone: u32 = 1 << 31

// An edge along a cut, which later planes may still trim.
type Border { from: PointId = 0, to: PointId = 0, source: u32 = 0, plane: Size = 0 }

pub data Triangle { corners: [u32; 3] = [0; 3], source: u32 = 0 }

// What's visible of some crossing triangles. New points are numbered from `first_point`, as if they
// came straight after the given vertices that are inside.
pub type Made<n> {
  first_point: Size,
  pub readonly points: Queue<Vertex<n>>,

  // These are in the sources' order.
  pub readonly pieces: Queue<Triangle>,

  // Each edge comes with its plane's number.
  pub readonly edges: List<(Size, Edge)>,
}

pub fn Made.new() -> Made<n> {
  Made { first_point: 0, points: Queue.new(), pieces: Queue.new(), edges: [] }
}

pub fn Made.clear(edit self, first_point: Size) {
  @first_point = first_point
  @points.truncate(0)
  @pieces.truncate(0)
  @edges.clear()
}

// Returns a corner's index in the output, if `earlier` other new points come before these.
pub inline fn Made.placed(self, corner: u32, earlier: u32) -> u32 {
  corner + earlier * u32(corner >= @first_point)
}

// Piece 0 starts a linked list of them all.
type Pieces {
  all: Queue<Piece>,

  // One for each piece. They're kept apart so that one vector can test eight pieces.
  states: Queue<u32>,
}

inline fn Pieces.reserve(edit self, more: Size) {
  @all.reserve(more, [0; lanes])
  @states.reserve(more + lanes, gone)
}

inline fn Pieces.add(edit self, corners: [Corner; 3], source: u32, next: u32) {
  @all.add(piece_of(corners, source, next))
  @states.add(state_of(corners))
}

inline fn Pieces.set(edit self, id: Int, corners: [Corner; 3], source: u32, next: u32) {
  @all.item(id) = piece_of(corners, source, next)
  @states.item(id) = state_of(corners)
}

inline fn piece_of(corners: [Corner; 3], source: u32, next: u32) -> Piece {
  [a, b, c] = corners
  [a.id, b.id, c.id, source, a.outside, b.outside, c.outside, next]
}

inline fn state_of(corners: [Corner; 3]) -> u32 {
  corners[0].outside | (corners[1].outside <<% 8) | (corners[2].outside <<% 16)
}

inline fn Pieces.standard_case(self, id: Int, plane: PlaneLane) -> Piece {
  piece = @all.item(id)
  outside = lanes_where(k => (piece[k] >> plane) & 1 == 1)
  lone_corner_first(piece, (outside >> first_bits_lane) & 7)
}

inline fn corner_of(piece: Piece, k: Int) -> Corner {
  Corner { id: piece[k], outside: piece[first_bits_lane + k] }
}

pub type Cutter<n> {
  points: Points<n>,
  pieces: Pieces,
  one_outside: Queue<u32>,
  two_outside: Queue<u32>,
  borders: Queue<Border>,
}

pub fn Cutter.new() -> Cutter<n> {
  Cutter {
    points: Points.new(),
    pieces: Pieces { all: Queue.new(), states: Queue.new() },
    one_outside: Queue.new(),
    two_outside: Queue.new(),
    borders: Queue.new(),
  }
}

// Cuts the triangles whose numbers are in `sources` by every plane, and adds what's visible to
// `made`.
pub simd fn Cutter.cut(
  edit self,
  sources: [u32],
  vertices: [Vertex<n>],
  indices: [u32],
  marks: Marks,
  groups: [PlaneGroup],
  edit made: Made<n>,
) fails Problem {
  for number, group in groups {
    bits = if number == 0 {
      @load(sources, vertices, indices, marks, group)
    } else {
      @measure(group)
    }

    var crossed = (bits | (bits >> 8) | (bits >> 16)) & 0xff
    while crossed != 0 {
      plane = crossed.trailing_zeros()
      crossed &= crossed - 1
      @fill_queues(plane)
      @cut_one_outside(plane, number * group_size + plane)
      @cut_two_outside(plane, number * group_size + plane)
    }

    @trim_borders()
  }

  @publish(edit made)
}

// Returns all the pieces' states, or'ed together.
simd fn Cutter.load(
  edit self,
  sources: [u32],
  vertices: [Vertex<n>],
  indices: [u32],
  marks: Marks,
  group: PlaneGroup,
) -> u32 {
  @points.clear(3 * sources.size)
  @borders.truncate(0)
  @pieces.all.truncate(0)
  @pieces.states.truncate(0)
  @pieces.reserve(sources.size)

  var bits: u32 = 0
  for at, source in sources {
    var corners = [Corner { id: 0, outside: 0 }; 3]
    for k in 0..3 {
      index = indices[3 * Int(source) + k]
      corners[k] = @points.add_corner(vertices[Int(index)], marks.rank(index), group)
    }

    @pieces.add(corners, source, u32(at + 1))
    bits |= state_of(corners)
  }

  bits
}

// Moves on to a later group of planes. Returns the states of the pieces that are left, or'ed
// together.
fn Cutter.measure(edit self, group: PlaneGroup) -> u32 {
  @points.measure(group)
  var bits: u32 = 0
  for id in 0..@pieces.all.size {
    if @pieces.states.item(id) == gone { continue }
    piece = @pieces.all.item(id)
    var corners = [Corner { id: 0, outside: 0 }; 3]
    for k in 0..3 {
      corners[k] = Corner { id: piece[k], outside: @points.outside(piece[k]) }
    }

    @pieces.set(id, corners, piece[source_lane], piece[next_lane])
    bits |= state_of(corners)
  }

  bits
}

// Queues the pieces that cross a plane, drops those that are wholly outside it, and makes room for
// what the cuts will add.
inline fn Cutter.fill_queues(edit self, plane: PlaneLane) fails Problem {
  count = @pieces.all.size
  @one_outside.truncate(0)
  @one_outside.reserve(count + lanes, 0)
  @two_outside.truncate(0)
  @two_outside.reserve(count + lanes, 0)

  for at in 0..count by lanes {
    edit states = @pieces.states.row(at)
    var outside_count = [u32(0); lanes]
    for k in 0..lanes {
      bits = (states[k] >> plane) & 0x01_01_01
      outside_count[k] = (bits +% (bits >> 8) +% (bits >> 16)) & 3
      states[k] = if outside_count[k] == 3 { gone } else { states[k] }
    }

    present = u32(0xff) >> max(0, at + lanes - count)
    add_lanes(edit @one_outside, u32(at), present & lanes_where(k => outside_count[k] == 1))
    add_lanes(edit @two_outside, u32(at), present & lanes_where(k => outside_count[k] == 2))
  }

  @pieces.reserve(@one_outside.size)
  @points.reserve(2 * (@one_outside.size + @two_outside.size))
  @borders.reserve(@one_outside.size + @two_outside.size, Border {})
}

// The lone corner is cut off, which leaves the four-sided `entry, b, c, exit`. If b or c is on the
// plane, it's the entry or the exit itself, and the piece that would be empty is left out.
simd fn Cutter.cut_one_outside(edit self, plane: PlaneLane, plane_number: Size) {
  for queued in @one_outside.items() {
    id = Int(queued)
    piece = @pieces.standard_case(id, plane)
    source = piece[source_lane]
    b = corner_of(piece, 1)
    c = corner_of(piece, 2)
    entry = @points.cut(b.id, piece[0], plane)
    exit = @points.cut(c.id, piece[0], plane)

    // This is kept even if no piece is left, or a cut that runs along the mesh's own edges would
    // have gaps in its outline.
    @borders.add(Border { from: exit.id, to: entry.id, source, plane: plane_number })

    if entry.id != b.id and exit.id != c.id {
      @pieces.set(id, [entry, b, c], source, u32(@pieces.all.size))
      @pieces.add([entry, c, exit], source, piece[next_lane])
    } else if entry.id != b.id {
      @pieces.set(id, [entry, b, c], source, piece[next_lane])
    } else if exit.id != c.id {
      @pieces.set(id, [entry, c, exit], source, piece[next_lane])
    } else {
      @pieces.states.item(id) = gone
    }
  }
}

// Only the tip at the lone corner is left, and nothing is if that corner is on the plane.
simd fn Cutter.cut_two_outside(edit self, plane: PlaneLane, plane_number: Size) {
  for queued in @two_outside.items() {
    id = Int(queued)
    piece = @pieces.standard_case(id, plane)
    lone = corner_of(piece, 0)
    exit = @points.cut(lone.id, piece[1], plane)
    entry = @points.cut(lone.id, piece[2], plane)
    if exit.id == lone.id {
      @pieces.states.item(id) = gone
    } else {
      @borders.add(Border {
        from: exit.id,
        to: entry.id,
        source: piece[source_lane],
        plane: plane_number,
      })

      @pieces.set(id, [entry, lone, exit], piece[source_lane], piece[next_lane])
    }
  }
}

// Trims every border by the group's planes that come after its own.
simd fn Cutter.trim_borders(edit self) fails Problem {
  count = @borders.size
  @borders.truncate(0)
  for at in 0..count {
    var border = copy @borders.item(at)
    is_left = trim(edit border, edit @points)
    @borders.add_if(is_left, border)
  }
}

// Returns false if nothing is left of the border, or just a point.
inline fn trim<n>(edit border: Border, edit points: Points<n>) -> Bool fails Problem {
  loop {
    at_start = points.outside(border.from)
    at_end = points.outside(border.to)

    // This is one branch for both the borders that are done and those that are cut away.
    if (at_start | at_end == 0) | (at_start & at_end != 0) { return at_start == 0 }

    plane = (at_start | at_end).trailing_zeros()
    is_start_outside = (at_start >> plane) & 1 == 1
    inside = if is_start_outside { border.to } else { border.from }
    points.reserve(1)
    end = points.cut(inside, border.from ^ border.to ^ inside, plane).id
    if end == inside { return false }

    border.from = if is_start_outside { end } else { inside }
    border.to = end ^ inside ^ border.from
  }
}

simd fn Cutter.publish(edit self, edit made: Made<n>) fails Problem {
  @points.publish(made.first_point, edit made.points)
  for border in @borders.items() {
    from = @points.output_index(border.from)
    to = @points.output_index(border.to)
    made.edges.push((border.plane, Edge { from, to, source: border.source }))
  }

  made.pieces.reserve(@pieces.all.size, Triangle {})
  var id = 0
  for _ in 0..@pieces.all.size {
    piece = @pieces.all.item(id)
    var corners = [u32(0); 3]
    for k in 0..3 { corners[k] = @points.output_index(piece[k]) }
    made.pieces.add_if(@pieces.states.item(id) != gone, Triangle {
      corners,
      source: piece[source_lane],
    })

    id = Int(piece[next_lane])
  }
}
