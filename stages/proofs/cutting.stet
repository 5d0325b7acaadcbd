// What's true of the pieces and the cut edges between one plane and the next, and during one.

part of cutting

// Whether these are triangles of the mesh that was marked, in order.
pub spec fn is_batch<n>(
  sources: [u32],
  vertices: [Vertex<n>],
  indices: [u32],
  marks: Marks,
) -> Bool {
  marks.are_right()
    and identical(marks.sides, Sides.of(vertices, marks.sides.planes))
    and 3 * sources.size <= max_count
    and (every i in 0..sources.size { marks.sides.has_corners(indices, sources[i]) })
    and every j in 0..sources.size {
      every i in 0..j { sources[i] < sources[j] }
    }
}

// How many of a piece's corners are outside a plane, by its state.
spec fn count_outside(state: u32, plane: Int) -> Int {
  opaque

  claim 0 <= result <= 3
  claim if state == gone and 0 <= plane < group_size { result == 0 }

  Int(has_bit(state, plane)) + Int(has_bit(state, plane + 8)) + Int(has_bit(state, plane + 16))
}

// The same, by the piece itself.
spec fn corners_outside(piece: Piece, plane: Int) -> Int {
  Int(has_bit(piece[4], plane)) + Int(has_bit(piece[5], plane)) + Int(has_bit(piece[6], plane))
}

spec fn state_for(a: u32, b: u32, c: u32) -> u32 {
  opaque

  a | (b <<% 8) | (c <<% 16)
}

spec fn swept(state: u32, plane: Int) -> u32 {
  if count_outside(state, plane) == 3 { gone } else { state }
}

spec fn has_points<n>(piece: Piece, points: Points<n>) -> Bool {
  max(piece[0], max(piece[1], piece[2])) < points.all.size
}

spec fn is_live<n>(piece: Piece, points: Points<n>, pending: u32) -> Bool {
  points.has_live(Corner { id: piece[0], outside: piece[4] }, pending)
    and points.has_live(Corner { id: piece[1], outside: piece[5] }, pending)
    and points.has_live(Corner { id: piece[2], outside: piece[6] }, pending)
}

spec fn is_within(piece: Piece, pending: u32) -> Bool {
  (piece[4] | piece[5] | piece[6]) & ~pending == 0
}

spec fn Pieces.has_state(self, id: Int) -> Bool {
  0 <= id < min(@all.size, @states.size)
    and @states.slots[id] == state_for(@all.slots[id][4], @all.slots[id][5], @all.slots[id][6])
}

spec fn Pieces.has_room(self, more: Int) -> Bool {
  @states.size == @all.size and @all.room() >= more and @states.room() >= more + lanes
}

// Whether the piece is gone, or is only outside the pending planes.
spec fn Pieces.is_fit<n>(self, id: Int, points: Points<n>, pending: u32) -> Bool {
  0 <= id < min(@all.size, @states.size)
    and (@states.slots[id] == gone or (@has_state(id) and is_live(@all.slots[id], points, pending)))
}

// During a plane, a piece that's outside it still has it pending, and the others don't.
spec fn Pieces.are_fit<n>(self, points: Points<n>, plane: Int, pending: u32) -> Bool {
  every i in 0..@states.size {
    count = count_outside(@states.slots[i], plane)
    count < 3 and @is_fit(i, points, if count == 0 { after(pending) } else { pending })
  }
}

spec fn CutEdge.has_ends<n>(self, points: Points<n>) -> Bool {
  max(@from, @to) < points.all.size
    and points.all.slots[Int(@from)].earlier == 0
    and points.all.slots[Int(@to)].earlier == 0
}

spec fn CutEdge.fits<n>(self, sources: [u32], points: Points<n>) -> Bool {
  @has_ends(points) and @plane < points.sides.planes.size and sources.has(@source)
}

spec fn CutEdge.is_clear<n>(self, points: Points<n>) -> Bool {
  max(@from, @to) < points.all.size
    and points.all.slots[Int(@from)].is_clear()
    and points.all.slots[Int(@to)].is_clear()
}

spec fn all_fit<n>(cut_edges: Queue<CutEdge>, sources: [u32], points: Points<n>) -> Bool {
  every i in 0..cut_edges.size { cut_edges.slots[i].fits(sources, points) }
}

spec fn all_clear<n>(cut_edges: Queue<CutEdge>, points: Points<n>) -> Bool {
  every i in 0..cut_edges.size { cut_edges.slots[i].is_clear(points) }
}

// What's true of them all the time.
spec fn is_sound<n>(pieces: Pieces, points: Points<n>, cut_edges: Queue<CutEdge>) -> Bool {
  points.is_valid()
    and pieces.has_room(0)
    and pieces.all.size <= points.all.size
    and are_linked(pieces.all.items(), pieces.places)
    and (every i in 0..pieces.all.size {
      has_points(pieces.all.slots[i], points)
        and pieces.sources.has(pieces.all.slots[i][source_lane])
    })
    and all_fit(cut_edges, pieces.sources, points)
}

spec fn is_cutting<n>(
  pieces: Pieces,
  points: Points<n>,
  cut_edges: Queue<CutEdge>,
  plane: Int,
  pending: u32,
) -> Bool {
  opaque

  claim if result {
    points.is_valid() and is_next(plane, pending) and pieces.states.size == pieces.all.size
  }

  is_next(plane, pending)
    and is_sound(pieces, points, cut_edges)
    and pieces.are_fit(points, plane, pending)
}

spec fn Cutter.is_ready(self, pending: u32) -> Bool {
  pending <= all_lanes
    and is_sound(@pieces, @points, @cut_edges)
    and every i in 0..@pieces.all.size { @pieces.is_fit(i, @points, pending) }
}

spec fn Cutter.is_for(self, sides: Sides, sources: [u32], group_number: Int) -> Bool {
  identical(@points.sides, sides)
    and identical(@pieces.sources, sources)
    and @points.group_number == group_number
}

spec fn Cutter.is_like(self, earlier: Cutter<n>) -> Bool {
  @is_for(earlier.points.sides, earlier.pieces.sources, earlier.points.group_number)
}

// Whether there's room to cut this many pieces that have one corner outside, and two.
spec fn has_room<n>(
  pieces: Pieces,
  points: Points<n>,
  cut_edges: Queue<CutEdge>,
  ones: Int,
  twos: Int,
) -> Bool {
  pieces.has_room(ones) and points.has_room(2 * (ones + twos)) and cut_edges.room() >= ones + twos
}

// What one cut may add.
spec fn has_added<n>(
  points: Points<n>,
  points_before: Points<n>,
  cut_edges: Queue<CutEdge>,
  cut_edges_before: Queue<CutEdge>,
) -> Bool {
  identical(points.sides, points_before.sides)
    and points.group_number == points_before.group_number
    and points.all.size <= points_before.all.size + 2
    and points.all.slots.size == points_before.all.slots.size
    and cut_edges.room() >= cut_edges_before.room() - 1
}

// Whether only piece `id` and at most `added` new ones differ, and those aren't outside the plane.
spec fn Pieces.has_cut(self, earlier: Pieces, id: Int, plane: Int, added: Int) -> Bool {
  identical(@sources, earlier.sources)
    and earlier.states.size <= @states.size <= earlier.states.size + added
    and @all.size == @states.size
    and @all.slots.size == earlier.all.slots.size
    and @states.slots.size == earlier.states.slots.size
    and every i in 0..@states.size {
      if i == id or i >= earlier.states.size {
        count_outside(@states.slots[i], plane) == 0
      } else {
        @states.slots[i] == earlier.states.slots[i]
      }
    }
}

// Whether the queue's items from `done` on are just the pieces among the first `count` that have
// this many corners outside, in order.
spec fn lists_from(
  queue: Queue<u32>,
  done: Int,
  states: Queue<u32>,
  count: Int,
  plane: Int,
  outside: Int,
) -> Bool {
  0 <= done
    and count <= states.size
    and (every j in done..queue.size {
      queue.slots[j] < count and count_outside(states.slots[Int(queue.slots[j])], plane) == outside
    })
    and (every j in done..queue.size {
      every i in done..j { queue.slots[i] < queue.slots[j] }
    })
    and every id in 0..count {
      count_outside(states.slots[id], plane) != outside or is_queued(queue, done, id)
    }
}

spec fn is_queued(queue: Queue<u32>, done: Int, id: Int) -> Bool {
  opaque

  claim if result { done < queue.size }

  any j in max(done, 0)..queue.size { queue.slots[j] == id }
}

spec fn lists(queue: Queue<u32>, states: Queue<u32>, count: Int, plane: Int, outside: Int) -> Bool {
  queue.size <= count and lists_from(queue, 0, states, count, plane, outside)
}

spec fn is_queue(queue: Queue<u32>, done: Int, pieces: Pieces, plane: Int, outside: Int) -> Bool {
  lists_from(queue, done, pieces.states, pieces.states.size, plane, outside)
}

proof fn row_is_listed(
  before: Queue<u32>,
  queue: Queue<u32>,
  states: Queue<u32>,
  at: Int,
  mask: u32,
  plane: Int,
  outside: Int,
) {
  spec end = min(at + lanes, states.size)

  require 0 <= at < states.size, mask < 1 << lanes, lists(before, states, at, plane, outside)
  require adds_lanes(queue, before, at, mask), queue.size == before.size + mask.count_ones()
  require every k in 0..lanes {
    has_bit(mask, k)
      == (at + k < states.size and count_outside(states.slots[at + k], plane) == outside)
  }

  claim lists(queue, states, end, plane, outside)

  prove mask.count_ones() <= end - at
  prove every id in 0..end {
    count_outside(states.slots[id], plane) != outside or is_queued(queue, 0, id)
  } by {
    prove id < at or has_bit(mask, id - at) == (count_outside(states.slots[id], plane) == outside)
  }
}

proof fn next_plane_is_there(pending: u32, count: Int) {
  require pending != 0, has_only_lanes(pending, count)
  claim is_next(pending.trailing_zeros(), pending)
    and pending.trailing_zeros() < min(count, group_size)
  claim after(pending) < pending
}

proof fn more_lanes(crossed: u32, corners: [Corner; 3], count: Int) {
  spec more = crossed | (corners[0].outside | corners[1].outside | corners[2].outside)

  require has_only_lanes(crossed, count),
    every k in 0..3 { has_only_lanes(corners[k].outside, count) }

  claim has_only_lanes(more, count)
  claim every bits: u32 { bits & ~crossed != 0 or bits & ~more == 0 }
}

proof fn narrowed_is_live<n>(pieces: Pieces, points: Points<n>, pending: u32) {
  require pieces.has_room(0)
  require every i in 0..pieces.all.size {
    pieces.is_fit(i, points, all_lanes)
      and (pieces.states.slots[i] == gone or is_within(pieces.all.slots[i], pending))
  }

  claim every i in 0..pieces.all.size { pieces.is_fit(i, points, pending) } by {
    if pieces.states.slots[i] != gone {
      piece = pieces.all.slots[i]
      unfold points.all.slots[Int(piece[0])].is_live(all_lanes)
      unfold points.all.slots[Int(piece[1])].is_live(all_lanes)
      unfold points.all.slots[Int(piece[2])].is_live(all_lanes)
      prove points.all.slots[Int(piece[0])].is_live(pending)
      prove points.all.slots[Int(piece[1])].is_live(pending)
      prove points.all.slots[Int(piece[2])].is_live(pending)
    }
  }
}

proof fn state_has_count(piece: Piece, plane: Int) {
  spec state = state_for(piece[4], piece[5], piece[6])

  require 0 <= plane < group_size, max(piece[4], max(piece[5], piece[6])) <= all_lanes

  claim count_outside(state, plane) == corners_outside(piece, plane)
}

proof fn queued_is_cutting<n>(
  before: Pieces,
  pieces: Pieces,
  points: Points<n>,
  plane: Int,
  pending: u32,
) {
  require is_next(plane, pending),
    before.has_room(0),
    identical(pieces.all, before.all),
    pieces.states.size == before.states.size
  require every i in 0..before.all.size {
    before.is_fit(i, points, pending)
      and pieces.states.slots[i] == swept(before.states.slots[i], plane)
  }

  claim pieces.are_fit(points, plane, pending)

  prove every i in 0..pieces.states.size {
    count_outside(pieces.states.slots[i], plane) != 0 or pieces.is_fit(i, points, after(pending))
  } by {
    if pieces.states.slots[i] != gone and count_outside(pieces.states.slots[i], plane) == 0 {
      piece = pieces.all.slots[i]
      prove before.is_fit(i, points, pending)
      state_has_count(piece, plane)
      inside_stays_live(points.all.slots[Int(piece[0])], plane, pending)
    }
  }
}

proof fn piece_is_live<n>(
  pieces: Pieces,
  points: Points<n>,
  cut_edges: Queue<CutEdge>,
  id: Int,
  plane: Int,
  pending: u32,
) {
  require is_cutting(pieces, points, cut_edges, plane, pending),
    0 <= id < pieces.all.size,
    count_outside(pieces.states.slots[id], plane) > 0
  claim is_live(pieces.all.slots[id], points, pending) and pieces.all.size <= points.all.size
  claim corners_outside(pieces.all.slots[id], plane)
    == count_outside(pieces.states.slots[id], plane)

  unfold is_cutting(pieces, points, cut_edges, plane, pending)
  state_has_count(pieces.all.slots[id], plane)
}

proof fn passed_has_none_outside<n>(
  pieces: Pieces,
  points: Points<n>,
  id: Int,
  plane: Int,
  pending: u32,
) {
  require is_next(plane, pending), pieces.is_fit(id, points, after(pending))
  claim count_outside(pieces.states.slots[id], plane) == 0

  if pieces.states.slots[id] != gone { state_has_count(pieces.all.slots[id], plane) }
}

// One piece has been replaced by none, by one, or by two that are linked in a row.
proof fn cut_keeps_pieces<n>(
  before: Pieces,
  points_before: Points<n>,
  cut_edges_before: Queue<CutEdge>,
  pieces: Pieces,
  points: Points<n>,
  cut_edges: Queue<CutEdge>,
  id: Int,
  plane: Int,
  pending: u32,
) {
  spec size = before.all.size
  spec own = before.all.slots[id]

  require is_cutting(before, points_before, cut_edges_before, plane, pending), 0 <= id < size
  require points.is_valid(),
    points.extends(points_before),
    pieces.has_room(0),
    pieces.all.size <= points.all.size
  require identical(pieces.sources, before.sources),
    size <= pieces.all.size <= size + 1,
    cut_edges.extends(cut_edges_before)
  require every i in 0..size {
    i == id
      or (pieces.all.slots[i] == before.all.slots[i]
        and pieces.states.slots[i] == before.states.slots[i])
  }

  require pieces.is_fit(id, points, after(pending)), has_points(pieces.all.slots[id], points)
  require if pieces.all.size == size {
    is_linked_alike(pieces.all.slots[id], own) and identical(pieces.places, before.places)
  } else {
    pieces.all.slots[id][source_lane] == own[source_lane]
      and pieces.all.slots[id][next_lane] == size
      and is_linked_alike(pieces.all.slots[size], own)
      and identical(pieces.places, before.places.with_one_after(id))
      and pieces.is_fit(size, points, after(pending))
      and has_points(pieces.all.slots[size], points)
  }

  require every i in cut_edges_before.size..cut_edges.size {
    cut_edges.slots[i].has_ends(points)
      and cut_edges.slots[i].plane < points.sides.planes.size
      and cut_edges.slots[i].source == own[source_lane]
  }

  claim is_cutting(pieces, points, cut_edges, plane, pending)
  claim count_outside(pieces.states.slots[id], plane) == 0
    and (pieces.all.size == size or count_outside(pieces.states.slots[size], plane) == 0)

  prove is_sound(before, points_before, cut_edges_before)
    and before.are_fit(points_before, plane, pending)

  passed_has_none_outside(pieces, points, id, plane, pending)
  if pieces.all.size == size {
    same_links_are_linked(before.all.items(), pieces.all.items(), before.places)
  } else {
    passed_has_none_outside(pieces, points, size, plane, pending)
    split_is_linked(before.all.items(), pieces.all.items(), before.places, id)
  }

  prove is_sound(pieces, points, cut_edges)
}
