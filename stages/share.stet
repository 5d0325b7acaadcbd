// A run of a mesh's triangles that one thread sorts and cuts. Once every share knows how much it
// has, each one writes its own part of the result.

part proofs/share

import masks
import ../flags {
  Flags, is_part, part_goes_on, part_has_count, part_splits, rank_is_within, ranks_rise,
}
import ../geometry { Edge, Problem, Vertex, max_count }
import ../promises { are_edges_in_range }
import ../sides { Sides }
import ./cutting { Cutter, Made, PolygonCutter, needs_polygon }
import ./distances { PlaneGroup, are_grouped }
import ./marking { Marks }
import ./sorting { Kept, Shift, Sorted, block_indices, block_size, is_run }

// The crossing triangles among this many are cut together, so that their queues stay cached. Shares
// are made of whole batches, so the result doesn't depend on how a mesh is shared out.
pub const batch_size = 512
pub const max_share_size = 32768

pub type Share<n> {
  // The number of the share's first triangle, and of the one after its last.
  pub readonly first: u32,
  pub readonly end: ProofOnly<Int> = proof_only(0),
  pub readonly sorted: Sorted,
  cutter: Cutter<n>,
  polygon_cutter: PolygonCutter<n>,
  pub readonly made: Made<n>,

  // Why the last call of `try_clip` failed, if it did.
  pub readonly problem: Problem? = none,
}

pub spec fn Share.is_sorted(self, sides: Sides, indices: [u32]) -> Bool {
  is_run(indices, @first, @end)
    and @end - @first <= max_share_size
    and @sorted.is_right(sides, indices, @first, @end)
}

pub spec fn Share.is_cut(self, sides: Sides, indices: [u32]) -> Bool {
  (@made.points.size == 0 or not sides.are_all_whole(indices))
    and @is_sorted(sides, indices)
    and @made.fits(sides)
    and are_cut_from(@made, sides, indices, @first, @end)
}

// Whether it's all from triangles in this range that aren't kept, and the pieces are in order.
spec fn are_cut_from<n>(made: Made<n>, sides: Sides, indices: [u32], start: Int, end: Int) -> Bool {
  (every i in 0..made.pieces.size {
    start <= made.pieces.slots[i].source < end
      and not sides.whole(indices).has(made.pieces.slots[i].source)
  })
    and (every j in 0..made.pieces.size {
      every i in 0..j { made.pieces.slots[i].source <= made.pieces.slots[j].source }
    })
    and every i in 0..made.edges.size {
      start <= made.edges[i].1.source < end and not sides.whole(indices).has(made.edges[i].1.source)
    }
}

// Whether the marks and the groups are those of this mesh and its planes.
pub spec fn are_for<n>(marks: Marks, groups: [PlaneGroup], vertices: [Vertex<n>]) -> Bool {
  marks.are_right()
    and identical(marks.sides, Sides.of(vertices, marks.sides.planes))
    and are_grouped(groups, marks.sides.planes)
}

pub fn Share.new() -> Share<n> {
  Share {
    first: 0,
    sorted: Sorted.new(),
    cutter: Cutter.new(),
    polygon_cutter: PolygonCutter.new(),
    made: Made.new(),
  }
}

// Sorts and cuts the triangles from `start` up to `end`. It keeps its failure, since nothing can be
// proved of a parallel loop whose passes fail.
pub inline fn Share.try_clip(
  edit self,
  vertices: [Vertex<n>],
  indices: [u32],
  start: Size,
  end: Size,
  marks: Marks,
  groups: [PlaneGroup],
) {
  proved require are_for(marks, groups, vertices),
    is_run(indices, start, end),
    end - start <= max_share_size
  claim never panics
  claim @has_tried(marks.sides, indices, start, end)

  @problem = {
    @sort(indices, start, end, marks)
    @cut(vertices, indices, marks, groups)
    none
  } catch problem {
    problem
  }
}

pub spec fn Share.has_tried(self, sides: Sides, indices: [u32], start: Int, end: Int) -> Bool {
  opaque

  if @problem is some(problem) {
    (problem is :too_large and not sides.are_all_whole(indices))
      or sides.is_first_bad_index(indices, start, problem)
  } else {
    @first == start and @end == end and @is_cut(sides, indices)
  }
}

// Takes the triangles from `start` up to `end`.
pub fn Share.sort(edit self, indices: [u32], start: Size, end: Size, marks: Marks) fails Problem {
  proved require marks.are_right(), is_run(indices, start, end), end - start <= max_share_size
  claim never panics
  claim if succeeds {
    @first == start and @end == end and @is_sorted(marks.sides, indices)
  }

  claim if fails problem { marks.sides.is_first_bad_index(indices, start, problem) }

  @first = u32(start)
  @end = proof_only(end)
  @sorted.sort(indices, start, end, marks)
}

pub fn Share.cut(
  edit self,
  vertices: [Vertex<n>],
  indices: [u32],
  marks: Marks,
  groups: [PlaneGroup],
) fails Problem {
  spec sides = marks.sides

  proved require are_for(marks, groups, vertices), @is_sorted(sides, indices)
  claim never panics
  claim terminates
  claim if succeeds {
    @is_cut(sides, indices) and @first == old @first and @end == old @end
  }

  claim if fails problem { problem is :too_large and not sides.are_all_whole(indices) }

  @made.clear(marks.inside_count)
  var rest = @sorted.crossing[..]

  // A batch may have only a few crossing triangles, and would wait for each one's corners.
  for source in rest.first_items(batch_size) {
    for index in indices.chunk(Int(source), 3) { vertices.prefetch(Int(index)) }
  }

  while rest.first() is some(first) {
    decreases rest.size
    invariant rest.size <= @sorted.crossing.size
      and rest == @sorted.crossing[@sorted.crossing.size - rest.size..]
    invariant @made.fits(sides)
      and are_cut_from(
        @made,
        sides,
        indices,
        @first,
        if rest.is_empty() { @end } else { Int(rest[0]) },
      )

    if needs_polygon(first, vertices, indices, groups) {
      @polygon_cutter.cut(first, vertices, indices, marks, groups, edit @made)
      rest = rest[1..]
    } else {
      // A polygon ends a batch early, which keeps the sources in order.
      others = rest[1..].find_where(source => {
        source / batch_size != first / batch_size
          or needs_polygon(source, vertices, indices, groups)
      })

      count = 1 + (others else rest.size - 1)
      @cutter.cut(rest[..count], vertices, indices, marks, groups, edit @made)
      rest = rest[count..]
    }
  }
}

pub inline fn Share.triangle_count(self) -> Int { @sorted.kept_count + @made.pieces.size }

// The two lists of the result that have something for each visible triangle.
type Column = sources | indices

pub simd fn Share.write_sources(self, indices: [u32], marks: Marks, edit sources: [u32]) {
  proved require marks.are_right(), @is_cut(marks.sides, indices), sources.size == @triangle_count()
  claim never panics
  claim terminates
  claim @has_sources(sources, marks.sides.whole(indices), sources.size, @end)

  @merge(:sources, indices, marks, 0, edit sources)
}

// `earlier` is the number of new points that the shares before this one made.
pub simd fn Share.write_indices(
  self,
  indices: [u32],
  marks: Marks,
  earlier: u32,
  edit visible: [u32],
) {
  proved require marks.are_right(),
    @is_cut(marks.sides, indices),
    visible.size == 3 * @triangle_count()
  proved require @points_end(earlier) <= max_count
  claim never panics
  claim terminates
  claim @has_indices(visible, marks.sides, indices, earlier, @triangle_count(), @end)

  @merge(:indices, indices, marks, earlier, edit visible)
}

// Writes a column for the kept triangles and the pieces, in their sources' order.
inline fn Share.merge(
  self,
  column: Column,
  indices: [u32],
  marks: Marks,
  earlier: u32,
  edit out: [u32],
) {
  spec sides = marks.sides
  spec whole = sides.whole(indices)

  proved require marks.are_right(), @is_cut(sides, indices), @points_end(earlier) <= max_count
  proved require out.size == column.width() * @triangle_count()
  claim never panics
  claim terminates
  claim @has_column(column, out, sides, indices, earlier, @triangle_count(), @end)

  pieces = @made.pieces.items()
  var next = 0, at = 0
  proof nothing_is_written(self, column, out, sides, indices, earlier)
  for number, kept in @sorted.kept {
    invariant @is_at(whole, at, next, @first + number * block_size)
    invariant @has_column(column, out, sides, indices, earlier, at, @first + number * block_size)

    start = @first + u32(number * block_size)
    var left = kept.mask
    spec var low = Int(start)
    proof block_is_there(self, sides, indices, number)
    loop {
      decreases pieces.size - next
      invariant is_part(left, whole, start, low, start + block_size)
        and @is_at(whole, at, next, low)
      invariant @has_column(column, out, sides, indices, earlier, at, low)
      invariant kept.layout is not :shifted(_) or left == u64.max_value()

      is_last = next == pieces.size or pieces[next].source - start >= block_size
      spec high = if is_last { start + block_size } else { Int(pieces[next].source) }
      proof part_has_count(left, whole, start, low, start + block_size)
      proof if not is_last { part_splits(left, whole, start, low, high) }
      run = if is_last { left } else { left & ((u64(1) << (pieces[next].source - start)) - 1) }

      proof part_has_count(run, whole, start, low, high)
      proof run_has_room(self, sides, indices, high)
      spec before = out
      match column {
        :sources =>
          write_kept_sources(edit out, at, start, run, proof_only(Run { whole, low, high }))
        :indices => write_kept_indices(
          edit out,
          at,
          start,
          Kept { ..kept, mask: run },
          indices,
          marks,
          proof_only(Run { whole, low, high }),
        )
      }

      proof run_is_written(self, column, before, out, sides, indices, earlier, at, next, low, high)
      at += run.count_ones()
      if is_last { break }

      spec with_run = out
      piece = pieces[next]
      match column {
        :sources => out[at] = piece.source
        :indices => for corner in 0..3 {
          invariant every i in 0..3 * at { out[i] == with_run[i] }
          invariant every i in 3 * at..3 * at + corner { out[i] < @points_end(earlier) }

          out[3 * at + corner] = @made.placed(piece.corners[corner], earlier)
        }
      }

      proof piece_is_written(self, column, with_run, out, sides, indices, earlier, at, next)
      left ^= run
      at += 1
      next += 1
      spec low = high
    }
  }

  proof all_is_written(self, column, out, sides, indices, earlier, at, next)
}

// `mask` has some of the kept triangles of the block that begins at triangle `start`.
inline fn write_kept_sources(edit out: [u32], at: Int, start: u32, mask: u64, run: ProofOnly<Run>) {
  proved require is_part(mask, run.whole, start, run.low, run.high),
    start < max_count,
    0 <= at,
    at + run.size() <= out.size
  claim never panics
  claim terminates
  claim run.has_sources(out, old out, at)

  proof part_has_count(mask, run.whole, start, run.low, run.high)
  if mask == u64.max_value() {
    for k in 0..block_size { out[at + k] = start + u32(k) }

    return
  }

  var to = at, left = mask
  spec var done = Run { ..run, high: run.low }
  while left != 0 {
    decreases left
    invariant is_part(left, run.whole, start, done.high, run.high)
      and identical(done, Run { ..run, high: done.high })
    invariant run.low <= done.high
      and at <= to
      and to == at + done.size()
      and done.has_sources(out, old out, at)

    proof part_goes_on(left, run.whole, start, done.high, run.high)
    source = start + u32(masks.first_set_bit(left))
    proof ranks_rise(run.whole, source, run.high)
    out[to] = source
    left = masks.clear_first_set_bit(left)
    to += 1
    spec done = Run { ..run, high: source + 1 }
  }

  proof part_goes_on(left, run.whole, start, done.high, run.high)
}

inline fn write_kept_indices(
  edit out: [u32],
  at: Int,
  start: u32,
  kept: Kept,
  indices: [u32],
  marks: Marks,
  run: ProofOnly<Run>,
) {
  spec sides = marks.sides

  proved require marks.are_right(),
    identical(run.whole, sides.whole(indices)),
    is_part(kept.mask, run.whole, start, run.low, run.high)
  proved require kept.layout.fits(sides, indices, start),
    kept.layout is not :shifted(_) or kept.mask == u64.max_value()
  proved require start < indices.size / 3, 0 <= at, 3 * (at + run.size()) <= out.size
  claim never panics
  claim terminates
  claim run.has_indices(out, old out, at, sides, indices)

  block = indices[3 * Int(start)..]
  proof part_has_count(kept.mask, run.whole, start, run.low, run.high)
  if kept.layout is :shifted(shift) {
    shift_block(block[..block_indices], shift, edit out[3 * at..][..block_indices], marks.sides)
    return
  }

  var to = at, left = kept.mask
  spec var done = Run { ..run, high: run.low }
  while left != 0 {
    decreases left
    invariant is_part(left, run.whole, start, done.high, run.high)
      and identical(done, Run { ..run, high: done.high })
    invariant run.low <= done.high
      and at <= to
      and to == at + done.size()
      and done.has_indices(out, old out, at, sides, indices)

    proof part_goes_on(left, run.whole, start, done.high, run.high)
    k = masks.first_set_bit(left)
    proof ranks_rise(run.whole, start + k, run.high)
    spec before = out
    edit corners = out[3 * to..3 * to + 3]
    if kept.layout is :in_order(lowest) {
      prove indices[3 * (start + k)] == lowest + 3 * k
        and indices[3 * (start + k) + 1] == lowest + 3 * k + 1
        and indices[3 * (start + k) + 2] == lowest + 3 * k + 2
      first = marks.rank(lowest + u32(3 * k))
      (corners[0], corners[1], corners[2]) = (first, first + 1, first + 2)
    } else {
      from = block[3 * k..3 * k + 3]
      (corners[0], corners[1], corners[2]) =
        (marks.rank(from[0]), marks.rank(from[1]), marks.rank(from[2]))
    }

    proof one_more_is_ranked(done, old out, before, out, at, sides, indices, start + k)
    left = masks.clear_first_set_bit(left)
    to += 1
    spec done = Run { ..run, high: start + k + 1 }
  }

  proof part_goes_on(left, run.whole, start, done.high, run.high)
}

inline fn shift_block(from: [u32], shift: Shift, edit corners: [u32], sides: ProofOnly<Sides>) {
  require from.size == block_indices, corners.size == block_indices
  proved require every i in 0..block_indices { shift.gives_rank(sides, from[i]) }
  claim never panics
  claim every i in 0..block_indices {
    corners[i] == sides.rank(from[i]) and corners[i] < sides.inside_count()
  }

  for k in 0..block_indices {
    corners[k] = from[k] - if from[k] < shift.pivot { shift.low } else { shift.high }
  }
}

pub fn Share.add_edges(
  self,
  earlier: u32,
  edit cuts: [List<Edge>],
  sides: ProofOnly<Sides>,
  indices: ProofOnly<List<u32>>,
) {
  proved require @is_cut(sides, indices),
    @points_end(earlier) <= max_count,
    cuts.size == sides.planes.size
  proved require are_edges_in_range(cuts, @made.first_point + earlier, sides, indices)
  claim never panics
  claim are_edges_in_range(cuts, @points_end(earlier), sides, indices)

  for (plane, edge) in @made.edges {
    from = @made.placed(edge.from, earlier)
    to = @made.placed(edge.to, earlier)
    cuts[plane].push(Edge { ..edge, from, to })
  }
}
