// Takes a mesh through the stages, and shares a large one among threads.

part proofs/work

import ./clipper { Counts, Visible }
import ./flags { Flags, all_flags_keep_their_places }
import ./geometry { Edge, Plane, Problem, Vertex, blank_vertex, max_count }
import ./promises { are_edges_in_range, is_copy, is_first_fault, is_good_input, is_right }
import ./sides { Sides, are_copied, is_inside, is_outside }
import ./stages/bounds { place }
import ./stages/distances { PlaneGroup, group_planes }
import ./stages/marking { Marks }
import ./stages/share { Share, are_for, batch_size, can_follow, is_ranked, max_share_size }
import ./stages/sorting { check_indices }
import ./stages/threads { write_parts }

// More triangles than this are worth sharing among threads, as are more crossing ones than this.
pub const most_sorted_alone = 8192
const most_cut_alone = 256

// A wave of shares is sorted and cut, and then written while its indices are still in the cache.
// There are more shares than cores, since some take much longer than others.
const wave_shares = 16

pub type Work<n> {
  // The most vertices or triangles that a mesh can have. Only tests lower it.
  pub readonly limit: Int where 0 <= it <= max_count = max_count,
  groups: List<PlaneGroup> = [],
  marks: Marks,

  // Only the first few may be in use.
  shares: List<Share<n>>,

  // Where each of a wave's shares starts in the result's lists, and then where the last one ends.
  triangle_offsets: List<Int> = [],
  index_offsets: List<Int> = [],
  point_offsets: List<Int> = [],

  // How much of the result has been written. Its lists may have old items after that.
  vertex_count: Size = 0,
  triangle_count: Size = 0,
}
  claim @shares.size > 0

pub fn Work.new() -> Work<n> {
  claim result.limit == max_count

  Work { marks: Marks.new(), shares: [Share.new()] }
}

pub fn Work.clip(
  edit self,
  vertices: [Vertex<n>],
  indices: [u32],
  planes: [Plane],
  edit visible: Visible<n>,
) fails Problem {
  spec sides = Sides.of(vertices, planes)

  claim never panics
  claim terminates
  claim @limit == old @limit
  claim if succeeds {
    is_good_input(sides, indices, @limit) and is_right(visible, sides, vertices, indices)
  }

  claim if fails problem { is_first_fault(problem, sides, indices, @limit) }

  if indices.size % 3 != 0 { fail :partial_triangle }
  count = indices.size / 3
  if max(count, vertices.size) > @limit { fail :too_large }
  if planes.find_where(plane => not plane.is_finite()) is some(bad) { fail :bad_plane(bad) }

  group_planes(planes, edit @groups)
  clear_cuts(edit visible.cuts, planes.size)
  visible.counts = Counts {}
  @vertex_count = 0
  @triangle_count = 0

  is_small = max(count, vertices.size) <= most_sorted_alone
  match if is_small { place(vertices, @groups, indices, proof_only(planes)) } else { :unknown } {
    :inside => {
      check_indices(indices, vertices.size)
      keep_all(vertices, indices, edit visible)
      proof all_inside_is_right(visible, vertices, indices, planes)
      return
    }
    :outside => {
      check_indices(indices, vertices.size)
      proof all_outside_is_written(self, visible, vertices, indices, planes)
    }
    :unknown => {
      @marks.mark(vertices, planes, edit visible.vertices)
      @vertex_count = @marks.inside_count
      @clip_triangles(vertices, indices, edit visible)
    }
  }

  spec written = visible
  visible.vertices.truncate(@vertex_count)
  visible.indices.truncate(3 * @triangle_count)
  visible.sources.truncate(@triangle_count)
  visible.counts.discarded = count - visible.counts.kept - visible.counts.crossing
  proof written_is_right(written, visible, sides, vertices, indices, @vertex_count, @triangle_count)
}

inline fn clear_cuts(edit cuts: List<List<Edge>>, count: Size) {
  claim cuts.size == count and every p in 0..count { cuts[p].size == 0 }

  cuts.grow_to(count, [])
  cuts.truncate(count)
  for edit cut in cuts { cut.clear() }
}

simd fn keep_all<n>(vertices: [Vertex<n>], indices: [u32], edit visible: Visible<n>) {
  proved require indices.size / 3 <= max_count
  claim never panics
  claim is_all(visible, vertices, indices) and identical(visible.cuts, old visible.cuts)

  visible.vertices.clear()
  visible.vertices.extend(vertices)
  visible.indices.clear()
  visible.indices.extend(indices)

  count = u32(indices.size / 3)
  visible.sources.clear()
  for source in 0..count { visible.sources.push(u32(source)) }
  visible.counts.kept = count
}

fn Work.clip_triangles(edit self, vertices: [Vertex<n>], indices: [u32], edit visible: Visible<n>)
    fails Problem {
  spec sides = old @marks.sides

  proved require are_for(@marks, @groups, vertices),
    indices.size % 3 == 0,
    indices.size / 3 <= max_count
  proved require @vertex_count <= @limit, @has_written(visible, sides, vertices, indices, 0)
  claim never panics
  claim terminates
  claim @limit == old @limit
  claim if succeeds {
    @has_written(visible, sides, vertices, indices, indices.size / 3)
  }

  claim if fails problem { is_late_fault(problem, sides, indices) }

  count = indices.size / 3
  if count <= most_sorted_alone {
    @shares[0].sort(indices, 0, count, @marks)
    if @shares[0].sorted.crossing.size <= most_cut_alone or count <= batch_size {
      @shares[0].cut(vertices, indices, @marks, @groups)
      @write_wave(1, indices, edit visible, proof_only(vertices), 0, count)
      return
    }
  }

  share_size = min(count.ceil_div(wave_shares).round_up(batch_size), max_share_size)
  prove share_size > 0 and share_size % batch_size == 0
  var first = 0
  while first < count {
    decreases count - first

    // The result so far is right for the triangles before this wave.
    invariant @has_written(visible, sides, vertices, indices, first)

    end = min(first + wave_shares * share_size, count)
    share_count = (end - first).ceil_div(share_size)
    while @shares.size < share_count { @shares.push(Share.new()) }

    clip_wave(
      edit @shares[..share_count],
      vertices,
      indices,
      first,
      end,
      share_size,
      @marks,
      @groups,
    )
    @write_wave(share_count, indices, edit visible, proof_only(vertices), first, end)
    first = end
  }
}

// Sorts and cuts the triangles from `first` up to `end`, with `size` of them in each share.
inline fn clip_wave<n>(
  edit shares: [Share<n>],
  vertices: [Vertex<n>],
  indices: [u32],
  first: Size,
  end: Size,
  size: Size,
  marks: Marks,
  groups: [PlaneGroup],
) fails Problem {
  spec sides = marks.sides

  proved require are_for(marks, groups, vertices),
    indices.size % 3 == 0,
    indices.size / 3 <= max_count
  proved require 0 < size <= max_share_size, size % batch_size == 0, 1 <= shares.size <= wave_shares
  proved require first + (shares.size - 1) * size < end,
    end == min(first + shares.size * size, indices.size / 3)
  proved require every t in 0..first { sides.has_corners(indices, t) }
  claim never panics
  claim terminates
  claim if succeeds { is_wave(shares, sides, indices, first, end) }
  claim if fails problem { is_late_fault(problem, sides, indices) }

  proof starts_are_in_order(first, end, size, shares.size)
  shares.parallel_each((k, edit share) => {
    invariant every j in 0..k {
      shares[j].has_tried(
        sides,
        indices,
        start_of(j, first, end, size),
        start_of(j + 1, first, end, size),
      )
    }

    start = first + k * size
    share.try_clip(vertices, indices, start, min(start + size, end), marks, groups)
  })

  for k, share in shares {
    invariant every t in 0..start_of(k, first, end, size) { sides.has_corners(indices, t) }
    invariant every j in 0..k {
      shares[j].is_cut(sides, indices)
        and shares[j].first == start_of(j, first, end, size)
        and shares[j].end == start_of(j + 1, first, end, size)
    }

    if share.problem is some(problem) { fail problem }
  }
}

// Adds what's visible of the first few shares, which have the triangles from `first` up to `end`,
// to the result.
fn Work.write_wave(
  edit self,
  count: Size,
  indices: [u32],
  edit visible: Visible<n>,
  vertices: ProofOnly<List<Vertex<n>>>,
  first: Size,
  end: Size,
) fails Problem {
  spec sides = old @marks.sides

  proved require @marks.are_right(),
    count <= @shares.size,
    is_wave(@shares[..count], sides, indices, first, end)
  proved require @vertex_count <= @limit, @has_written(visible, sides, vertices, indices, first)
  claim never panics
  claim terminates
  claim @limit == old @limit and identical(@marks, old @marks) and identical(@groups, old @groups)
  claim if succeeds {
    @vertex_count <= @limit and @has_written(visible, sides, vertices, indices, end)
  }

  claim if fails problem { problem is :too_large and not sides.are_all_whole(indices) }

  proof written_has_corners(
    visible, sides, vertices, indices, @vertex_count, @triangle_count, first,
  )
  shares = @shares[..count]
  set_offsets(
    shares,
    @vertex_count,
    @triangle_count,
    edit @point_offsets,
    edit @triangle_offsets,
    @marks.sides,
    proof_only(indices),
  )
  if @point_offsets[count] > @limit { fail :too_large }

  write_points(shares, @point_offsets, edit visible.vertices)
  write_sources(shares, @triangle_offsets, indices, @marks, edit visible.sources)
  write_indices(
    shares,
    @triangle_offsets,
    @point_offsets,
    indices,
    @marks,
    edit @index_offsets,
    edit visible.indices,
  )
  for k, share in shares {
    invariant visible.cuts.size == sides.planes.size
      and are_edges_in_range(visible.cuts, @point_offsets[k], sides, indices)
    invariant visible.counts.kept
      == sides.whole(indices).rank(if k < count { Int(shares[k].first) } else { end })
    invariant 0 <= visible.counts.crossing <= if k < count { Int(shares[k].first) } else { end }

    share.add_edges(
      u32(@point_offsets[k] - @marks.inside_count),
      edit visible.cuts,
      @marks.sides,
      proof_only(indices),
    )
    visible.counts.kept += share.sorted.kept_count
    visible.counts.crossing += share.sorted.crossing.size
  }

  proof wave_is_written(
    old visible,
    visible,
    shares,
    @triangle_offsets,
    @point_offsets,
    sides,
    vertices,
    indices,
    first,
    end,
  )
  @vertex_count = @point_offsets[count]
  @triangle_count = @triangle_offsets[count]
}

// Finds where each share's new points and triangles start in the result, and where the last one's
// end.
inline fn set_offsets<n>(
  shares: [Share<n>],
  first_point: Size,
  first_triangle: Size,
  edit point_offsets: List<Int>,
  edit triangle_offsets: List<Int>,
  sides: ProofOnly<Sides>,
  indices: ProofOnly<List<u32>>,
) {
  proved require shares.size <= wave_shares,
    every k in 0..shares.size { shares[k].is_cut(sides, indices) }
  proved require first_point <= max_count, first_triangle <= 1 << 48
  claim never panics
  claim are_point_offsets(point_offsets, shares) and point_offsets[0] == first_point
  claim are_triangle_offsets(triangle_offsets, shares) and triangle_offsets[0] == first_triangle
  claim point_offsets[shares.size] == first_point or not sides.are_all_whole(indices)

  point_offsets.clear()
  point_offsets.push(first_point)
  triangle_offsets.clear()
  triangle_offsets.push(first_triangle)
  for k, share in shares {
    invariant are_point_offsets(point_offsets, shares[..k])
      and point_offsets[0] == first_point
      and point_offsets[k] <= (k + 1) * max_count
    invariant are_triangle_offsets(triangle_offsets, shares[..k])
      and triangle_offsets[0] == first_triangle
      and triangle_offsets[k] <= (k + 1) << 49

    point_offsets.push(point_offsets[k] + share.made.points.size)
    triangle_offsets.push(triangle_offsets[k] + share.triangle_count())
  }
}

inline fn write_points<n>(
  shares: [Share<n>],
  point_offsets: [Int],
  edit vertices: List<Vertex<n>>,
) {
  proved require shares.size > 0,
    are_point_offsets(point_offsets, shares),
    point_offsets[0] <= vertices.size
  claim never panics
  claim terminates
  claim vertices.size >= point_offsets[shares.size]
    and every v in 0..point_offsets[0] { identical(vertices[v], (old vertices)[v]) }

  write_parts(edit vertices, point_offsets, blank_vertex<n>(), (k, edit part) => {
    part.copy_from(shares[k].made.points.items())
  })
}

inline fn write_sources<n>(
  shares: [Share<n>],
  triangle_offsets: [Int],
  indices: [u32],
  marks: Marks,
  edit sources: List<u32>,
) {
  spec whole = marks.sides.whole(indices)

  proved require shares.size > 0,
    are_triangle_offsets(triangle_offsets, shares),
    triangle_offsets[0] <= sources.size,
    marks.are_right()
  proved require every k in 0..shares.size { shares[k].is_cut(marks.sides, indices) }
  claim never panics
  claim terminates
  claim sources.size >= triangle_offsets[shares.size]
    and every j in 0..triangle_offsets[0] { sources[j] == (old sources)[j] }
  claim every k in 0..shares.size {
    has_sources_at(shares[k], sources, triangle_offsets[k], whole)
  }

  write_parts(edit sources, triangle_offsets, 0, (k, edit part) => {
    invariant every j in 0..k {
      has_sources_at(shares[j], sources, triangle_offsets[j], whole)
    }

    shares[k].write_sources(indices, marks, edit part)
  })
}

inline fn write_indices<n>(
  shares: [Share<n>],
  triangle_offsets: [Int],
  point_offsets: [Int],
  indices: [u32],
  marks: Marks,
  edit index_offsets: List<Int>,
  edit out: List<u32>,
) {
  spec sides = marks.sides

  proved require shares.size > 0,
    are_triangle_offsets(triangle_offsets, shares),
    3 * triangle_offsets[0] <= out.size,
    marks.are_right()
  proved require are_point_offsets(point_offsets, shares),
    marks.inside_count <= point_offsets[0],
    point_offsets[shares.size] <= max_count
  proved require every k in 0..shares.size { shares[k].is_cut(sides, indices) }
  claim never panics
  claim terminates
  claim out.size >= 3 * triangle_offsets[shares.size]
    and every i in 0..3 * triangle_offsets[0] { out[i] == (old out)[i] }
  claim every k in 0..shares.size {
    has_indices_at(shares[k], out, triangle_offsets[k], point_offsets[k], sides, indices)
  }

  index_offsets.clear()
  for k, offset in triangle_offsets {
    invariant index_offsets.size == k
      and every j in 0..k { index_offsets[j] == 3 * triangle_offsets[j] }

    index_offsets.push(3 * offset)
  }

  write_parts(edit out, index_offsets, 0, (k, edit part) => {
    invariant every j in 0..k {
      has_indices_at(shares[j], out, triangle_offsets[j], point_offsets[j], sides, indices)
    }

    shares[k].write_indices(indices, marks, u32(point_offsets[k] - marks.inside_count), edit part)
  })
}
