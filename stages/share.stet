// A run of a mesh's triangles that one thread sorts and cuts. Once every share knows how much it
// has, each one writes its own part of the result.

import ../geometry { Edge, Problem, Vertex }
import ../sides { Sides }
import ./cutting { Cutter, Made, Triangle }
import ./distances { PlaneGroup, are_grouped }
import ./marking { Marks }
import ./sorting { Kept, Sorted, block_indices, block_size, each_bit, is_run }

// The crossing triangles among this many are cut together, so that their queues stay cached. Shares
// are made of whole batches, so the result doesn't depend on how a mesh is shared out.
pub const batch_size = 512
pub const max_share_size = 32768

pub type Share<n> {
  // The number of the share's first triangle, and of the one after its last.
  pub readonly first: u32,
  pub readonly end: ProofOnly<Int> = proof_only(0),
  pub readonly sorted: Sorted,
  cutter: Cutter<n>,
  pub readonly made: Made<n>,

  // Why the last call of `try_clip` failed, if it did.
  pub readonly problem: Problem? = none,
}

pub spec fn Share.is_sorted(self, sides: Sides, indices: [u32]) -> Bool {
  is_run(indices, @first, @end)
    and @end - @first <= max_share_size
    and @sorted.is_right(sides, indices, @first, @end)
}

pub spec fn Share.is_cut(self, sides: Sides, indices: [u32]) -> Bool {
  @is_sorted(sides, indices)
    and @made.fits(sides)
    and are_cut_from(@made, sides, indices, @first, @end)
}

// Whether it's all from triangles in this range that aren't kept, and the pieces are in order.
spec fn are_cut_from<n>(made: Made<n>, sides: Sides, indices: [u32], start: Int, end: Int) -> Bool {
  (every i in 0..made.pieces.size {
    start <= made.pieces.slots[i].source < end
      and not sides.whole(indices).has(made.pieces.slots[i].source)
  })
    and (every j in 0..made.pieces.size {
      every i in 0..j { made.pieces.slots[i].source <= made.pieces.slots[j].source }
    })
    and every i in 0..made.edges.size {
      start <= made.edges[i].1.source < end and not sides.whole(indices).has(made.edges[i].1.source)
    }
}

// Whether the marks and the groups are those of this mesh and its planes.
pub spec fn are_for<n>(marks: Marks, groups: [PlaneGroup], vertices: [Vertex<n>]) -> Bool {
  marks.are_right()
    and identical(marks.sides, Sides.of(vertices, marks.sides.planes))
    and are_grouped(groups, marks.sides.planes)
}

pub fn Share.new() -> Share<n> {
  Share { first: 0, sorted: Sorted.new(), cutter: Cutter.new(), made: Made.new() }
}

// Sorts and cuts the triangles from `start` up to `end`. It keeps its failure, since nothing can be
// proved of a parallel loop whose passes fail.
pub inline fn Share.try_clip(
  edit self,
  vertices: [Vertex<n>],
  indices: [u32],
  start: Size,
  end: Size,
  marks: Marks,
  groups: [PlaneGroup],
) {
  proved require are_for(marks, groups, vertices),
    is_run(indices, start, end),
    end - start <= max_share_size
  claim never panics
  claim @has_tried(marks.sides, indices, start, end)

  @problem = {
    @sort(indices, start, end, marks)
    @cut(vertices, indices, marks, groups)
    none
  } catch problem {
    problem
  }
}

pub spec fn Share.has_tried(self, sides: Sides, indices: [u32], start: Int, end: Int) -> Bool {
  opaque

  if @problem is some(problem) {
    problem is :too_large or sides.is_first_bad_index(indices, start, problem)
  } else {
    @first == start and @end == end and @is_cut(sides, indices)
  }
}

// Takes the triangles from `start` up to `end`.
pub fn Share.sort(edit self, indices: [u32], start: Size, end: Size, marks: Marks) fails Problem {
  proved require marks.are_right(), is_run(indices, start, end), end - start <= max_share_size
  claim never panics
  claim if succeeds {
    @first == start and @end == end and @is_sorted(marks.sides, indices)
  }

  claim if fails problem { marks.sides.is_first_bad_index(indices, start, problem) }

  @first = u32(start)
  @end = proof_only(end)
  @sorted.sort(indices, start, end, marks)
}

pub fn Share.cut(
  edit self,
  vertices: [Vertex<n>],
  indices: [u32],
  marks: Marks,
  groups: [PlaneGroup],
) fails Problem {
  spec sides = marks.sides

  proved require are_for(marks, groups, vertices), @is_sorted(sides, indices)
  claim never panics
  claim terminates
  claim if succeeds {
    @is_cut(sides, indices) and @first == old @first and @end == old @end
  }

  claim if fails problem { problem is :too_large }

  @made.clear(marks.inside_count)
  var rest = @sorted.crossing[..]

  // A batch may have only a few crossing triangles, and would wait for each one's corners.
  for source in rest.first_items(batch_size) {
    for index in indices.chunk(Int(source), 3) { vertices.prefetch(Int(index)) }
  }

  while rest.first() is some(first) {
    decreases rest.size
    invariant rest.size <= @sorted.crossing.size
      and rest == @sorted.crossing[@sorted.crossing.size - rest.size..]
    invariant @made.fits(sides)
      and are_cut_from(
        @made,
        sides,
        indices,
        @first,
        if rest.is_empty() { @end } else { Int(rest[0]) },
      )

    count = rest.find_where(source => source / batch_size != first / batch_size) else rest.size
    @cutter.cut(rest[..count], vertices, indices, marks, groups, edit @made)
    rest = rest[count..]
  }
}

pub fn Share.triangle_count(self) -> Size { @sorted.kept_count + @made.pieces.size }

// Visits the visible triangles in their sources' order. Kept ones come as a mask of the block that
// starts at a given triangle. Each function also gets the place of its first triangle in the share.
inline fn Share.merge(
  self,
  edit out: [u32],
  write_kept: fn(edit [u32], Int, u32, Kept),
  write_piece: fn(edit [u32], Int, Triangle),
) {
  pieces = @made.pieces.items()
  var next = 0, at = 0
  for number, kept in @sorted.kept {
    start = @first + u32(number * block_size)
    var left = kept.mask
    loop {
      is_last = next == pieces.size or pieces[next].source - start >= block_size
      earlier = if is_last { left } else { left & ((u64(1) << (pieces[next].source - start)) - 1) }
      if earlier != 0 {
        write_kept(edit out, at, start, Kept { ..kept, mask: earlier })
      }

      at += earlier.count_ones()
      if is_last { break }

      left ^= earlier
      write_piece(edit out, at, pieces[next])
      at += 1
      next += 1
    }
  }
}

pub simd fn Share.write_sources(self, edit sources: [u32]) {
  @merge(
    edit sources,
    (edit out, at, start, kept) => {
      if kept.mask == u64.max_value() {
        for k, edit source in out[at..at + block_size] { source = start + u32(k) }
      } else {
        var to = at
        each_bit(kept.mask, k => {
          out[to] = start + u32(k)
          to += 1
        })
      }
    },
    (edit out, at, piece) => { out[at] = piece.source },
  )
}

// `earlier` is the number of new points that the shares before this one made.
pub simd fn Share.write_indices(
  self,
  indices: [u32],
  marks: Marks,
  earlier: u32,
  edit visible: [u32],
) {
  @merge(
    edit visible,
    (edit out, at, start, kept) => {
      block = indices[3 * Int(start)..]
      var to = at
      match kept.layout {
        :shifted(shift) => {
          from = block[..block_indices]
          edit corners = out[3 * at..][..block_indices]
          for k in 0..block_indices {
            corners[k] = from[k] - if from[k] < shift.pivot { shift.low } else { shift.high }
          }
        }
        :in_order(lowest) => each_bit(kept.mask, k => {
          first = marks.rank(lowest + u32(3 * k))
          edit corners = out[3 * to..3 * to + 3]
          for corner in 0..3 { corners[corner] = first + u32(corner) }
          to += 1
        })
        :any => each_bit(kept.mask, k => {
          from = block[3 * k..3 * k + 3]
          edit corners = out[3 * to..3 * to + 3]
          for corner in 0..3 { corners[corner] = marks.rank(from[corner]) }
          to += 1
        })
      }
    },
    (edit out, at, piece) => {
      for corner in 0..3 {
        out[3 * at + corner] = @made.placed(piece.corners[corner], earlier)
      }
    },
  )
}

pub fn Share.add_edges(self, earlier: u32, edit cuts: [List<Edge>]) {
  for (plane, edge) in @made.edges {
    from = @made.placed(edge.from, earlier)
    to = @made.placed(edge.to, earlier)
    cuts[plane].push(Edge { ..edge, from, to })
  }
}
