// Why the shares' parts add up to a result that keeps the promises.

part of work

// A fault that's found once the vertices have been marked.
spec fn is_late_fault(problem: Problem, sides: Sides, indices: [u32]) -> Bool {
  (problem is :too_large and not sides.are_all_whole(indices))
    or sides.is_first_bad_index(indices, 0, problem)
}

spec fn start_of(share: Int, first: Int, end: Int, size: Int) -> Int {
  opaque

  min(first + share * size, end)
}

proof fn starts_are_in_order(first: Int, end: Int, size: Int, count: Int) {
  require size > 0,
    size % batch_size == 0,
    1 <= count <= wave_shares,
    first + (count - 1) * size < end <= first + count * size
  claim start_of(0, first, end, size) == first and start_of(count, first, end, size) == end
  claim every k in 0..count {
    first <= start_of(k, first, end, size) < end
      and start_of(k, first, end, size) == first + k * size
      and start_of(k + 1, first, end, size) == min(start_of(k, first, end, size) + size, end)
  }
}

// Whether the shares have the triangles from `first` up to `end`, in order, and have been cut.
spec fn is_wave<n>(shares: [Share<n>], sides: Sides, indices: [u32], first: Int, end: Int) -> Bool {
  1 <= shares.size <= wave_shares
    and shares[0].first == first
    and shares[shares.size - 1].end == end
    and (every k in 0..shares.size { shares[k].is_cut(sides, indices) })
    and every k in 1..shares.size { shares[k].first == shares[k - 1].end }
}

spec fn are_rising(offsets: [Int]) -> Bool {
  every j in 0..offsets.size {
    every i in 0..=j { 0 <= offsets[i] <= offsets[j] < 1 << 55 }
  }
}

spec fn are_point_offsets<n>(offsets: [Int], shares: [Share<n>]) -> Bool {
  offsets.size == shares.size + 1
    and are_rising(offsets)
    and every k in 0..shares.size { offsets[k + 1] == offsets[k] + shares[k].made.points.size }
}

spec fn are_triangle_offsets<n>(offsets: [Int], shares: [Share<n>]) -> Bool {
  offsets.size == shares.size + 1 and are_rising(offsets) and every k in 0..shares.size {
    offsets[k + 1] == offsets[k] + shares[k].sorted.kept_count + shares[k].made.pieces.size
  }
}

spec fn has_sources_at<n>(share: Share<n>, sources: [u32], at: Int, whole: Flags) -> Bool {
  count = share.sorted.kept_count + share.made.pieces.size
  0 <= at
    and at + count <= sources.size
    and share.has_sources(sources[at..at + count], whole, count, share.end)
}

spec fn has_indices_at<n>(
  share: Share<n>,
  out: [u32],
  at: Int,
  first_point: Int,
  sides: Sides,
  indices: [u32],
) -> Bool {
  count = share.sorted.kept_count + share.made.pieces.size
  0 <= at
    and 3 * (at + count) <= out.size
    and share.has_indices(
      out[3 * at..3 * (at + count)],
      sides,
      indices,
      first_point - sides.inside_count(),
      count,
      share.end,
    )
}

// Whether one of the first `count` triangles is the given triangle `t`.
spec fn has_kept(
  sources: [u32],
  out: [u32],
  count: Int,
  sides: Sides,
  indices: [u32],
  t: Int,
) -> Bool {
  opaque

  any j in 0..min(count, sources.size) { sources[j] == t and is_ranked(out, j, sides, indices, t) }
}

// Whether the first `count` triangles are what's visible of the given ones before `end`.
spec fn are_triangles(
  sources: [u32],
  out: [u32],
  count: Int,
  vertex_count: Int,
  sides: Sides,
  indices: [u32],
  end: Int,
) -> Bool {
  whole = sides.whole(indices)
  0 <= count <= sources.size
    and 3 * count <= out.size
    and (every i in 0..3 * count { out[i] < vertex_count })
    and (every j in 0..count { sources[j] < end })
    and (every j in 1..count { can_follow(sources[j - 1], sources[j], whole) })
    and every t in 0..end {
      sides.has_corners(indices, t)
        and (not whole.has(t) or has_kept(sources, out, count, sides, indices, t))
    }
}

spec fn is_written<n>(
  visible: Visible<n>,
  sides: Sides,
  vertices: [Vertex<n>],
  indices: [u32],
  vertex_count: Int,
  triangle_count: Int,
  end: Int,
) -> Bool {
  opaque

  sides.inside_count() <= vertex_count <= visible.vertices.size
    and vertices.size == sides.positions.size
    and are_copied(vertices, sides, visible.vertices, vertices.size)
    and are_triangles(
      visible.sources, visible.indices, triangle_count, vertex_count, sides, indices, end,
    )
    and visible.cuts.size == sides.planes.size
    and are_edges_in_range(visible.cuts, vertex_count, sides, indices)
    and visible.counts.kept == sides.whole(indices).rank(end)
    and 0 <= visible.counts.crossing <= end
}

spec fn Work.has_written(
  self,
  visible: Visible<n>,
  sides: Sides,
  vertices: [Vertex<n>],
  indices: [u32],
  end: Int,
) -> Bool {
  is_written(visible, sides, vertices, indices, @vertex_count, @triangle_count, end)
}

// What the code needs to know of a result that's partly written.
proof fn written_has_corners<n>(
  visible: Visible<n>,
  sides: Sides,
  vertices: [Vertex<n>],
  indices: [u32],
  vertex_count: Int,
  triangle_count: Int,
  end: Int,
) {
  require is_written(visible, sides, vertices, indices, vertex_count, triangle_count, end)
  claim every t in 0..end { sides.has_corners(indices, t) }
  claim sides.inside_count() <= vertex_count <= visible.vertices.size
  claim triangle_count <= visible.sources.size and 3 * triangle_count <= visible.indices.size
  claim visible.cuts.size == sides.planes.size
    and are_edges_in_range(visible.cuts, vertex_count, sides, indices)
  claim visible.counts.kept == sides.whole(indices).rank(end)
    and 0 <= visible.counts.crossing <= end
}

spec fn has_no_cuts<n>(visible: Visible<n>, sides: Sides) -> Bool {
  visible.cuts.size == sides.planes.size
    and every p in 0..visible.cuts.size { visible.cuts[p].size == 0 }
}

proof fn all_outside_is_written<n>(
  work: Work<n>,
  visible: Visible<n>,
  vertices: [Vertex<n>],
  indices: [u32],
  planes: [Plane],
) {
  spec sides = Sides.of(vertices, planes)

  require work.vertex_count == 0,
    work.triangle_count == 0,
    has_no_cuts(visible, sides),
    visible.counts.kept == 0,
    visible.counts.crossing == 0
  require any p in 0..planes.size {
    every v in 0..vertices.size { is_outside(vertices[v].position, planes[p]) }
  }

  require every t in 0..indices.size / 3 { sides.has_corners(indices, t) }

  claim work.has_written(visible, sides, vertices, indices, indices.size / 3)

  prove every v in 0..vertices.size { not sides.has_inside(v) }
}

spec fn is_all<n>(visible: Visible<n>, vertices: [Vertex<n>], indices: [u32]) -> Bool {
  identical(visible.vertices, vertices)
    and visible.indices == indices
    and visible.counts.kept == indices.size / 3
    and visible.sources.size == indices.size / 3
    and every t in 0..visible.sources.size { visible.sources[t] == t }
}

proof fn all_inside_is_right<n>(
  visible: Visible<n>,
  vertices: [Vertex<n>],
  indices: [u32],
  planes: [Plane],
) {
  spec sides = Sides.of(vertices, planes)

  require is_all(visible, vertices, indices), has_no_cuts(visible, sides), indices.size % 3 == 0
  require every v in 0..vertices.size { is_inside(vertices[v].position, planes) }
  require every t in 0..indices.size / 3 { sides.has_corners(indices, t) }

  claim is_right(visible, sides, vertices, indices)

  all_flags_keep_their_places(sides.inside(), vertices.size)
}

proof fn one_share_is_written<n>(
  share: Share<n>,
  sources: [u32],
  out: [u32],
  at: Int,
  first_point: Int,
  sides: Sides,
  indices: [u32],
) {
  spec whole = sides.whole(indices)
  spec count = share.sorted.kept_count + share.made.pieces.size

  require share.is_cut(sides, indices),
    are_triangles(sources, out, at, first_point, sides, indices, share.first)
  require has_sources_at(share, sources, at, whole),
    has_indices_at(share, out, at, first_point, sides, indices)

  claim are_triangles(
    sources,
    out,
    at + count,
    first_point + share.made.points.size,
    sides,
    indices,
    share.end,
  )
}

spec fn are_parts<n>(
  shares: [Share<n>],
  sources: [u32],
  out: [u32],
  triangle_offsets: [Int],
  point_offsets: [Int],
  sides: Sides,
  indices: [u32],
) -> Bool {
  are_triangle_offsets(triangle_offsets, shares)
    and are_point_offsets(point_offsets, shares)
    and (every k in 0..shares.size {
      has_sources_at(shares[k], sources, triangle_offsets[k], sides.whole(indices))
    })
    and every k in 0..shares.size {
      has_indices_at(shares[k], out, triangle_offsets[k], point_offsets[k], sides, indices)
    }
}

proof fn shares_are_written<n>(
  shares: [Share<n>],
  sources: [u32],
  out: [u32],
  triangle_offsets: [Int],
  point_offsets: [Int],
  sides: Sides,
  indices: [u32],
  first: Int,
  end: Int,
  last: Int,
) {
  require is_wave(shares, sides, indices, first, end),
    are_parts(shares, sources, out, triangle_offsets, point_offsets, sides, indices)
  require are_triangles(sources, out, triangle_offsets[0], point_offsets[0], sides, indices, first),
    0 <= last < shares.size
  claim are_triangles(
    sources,
    out,
    triangle_offsets[last + 1],
    point_offsets[last + 1],
    sides,
    indices,
    shares[last].end,
  )

  if last > 0 {
    shares_are_written(
      shares,
      sources,
      out,
      triangle_offsets,
      point_offsets,
      sides,
      indices,
      first,
      end,
      last - 1,
    )
  }

  one_share_is_written(
    shares[last],
    sources,
    out,
    triangle_offsets[last],
    point_offsets[last],
    sides,
    indices,
  )
}

// Whether the start of a result is as it was.
spec fn begins_alike<n>(
  before: Visible<n>,
  visible: Visible<n>,
  vertex_count: Int,
  triangle_count: Int,
) -> Bool {
  vertex_count <= min(before.vertices.size, visible.vertices.size)
    and triangle_count <= min(before.sources.size, visible.sources.size)
    and 3 * triangle_count <= min(before.indices.size, visible.indices.size)
    and (every v in 0..vertex_count { identical(visible.vertices[v], before.vertices[v]) })
    and (every j in 0..triangle_count { visible.sources[j] == before.sources[j] })
    and every i in 0..3 * triangle_count { visible.indices[i] == before.indices[i] }
}

proof fn start_stays_written<n>(
  before: Visible<n>,
  visible: Visible<n>,
  sides: Sides,
  vertices: [Vertex<n>],
  indices: [u32],
  vertex_count: Int,
  triangle_count: Int,
  end: Int,
) {
  require is_written(before, sides, vertices, indices, vertex_count, triangle_count, end),
    begins_alike(before, visible, vertex_count, triangle_count)
  claim vertices.size == sides.positions.size
    and are_copied(vertices, sides, visible.vertices, vertices.size)
  claim are_triangles(
    visible.sources, visible.indices, triangle_count, vertex_count, sides, indices, end,
  )
}

proof fn wave_is_written<n>(
  before: Visible<n>,
  visible: Visible<n>,
  shares: [Share<n>],
  triangle_offsets: [Int],
  point_offsets: [Int],
  sides: Sides,
  vertices: [Vertex<n>],
  indices: [u32],
  first: Int,
  end: Int,
) {
  spec vertex_count = point_offsets[shares.size]

  require is_wave(shares, sides, indices, first, end),
    are_parts(
      shares, visible.sources, visible.indices, triangle_offsets, point_offsets, sides, indices,
    )
  require is_written(
    before,
    sides,
    vertices,
    indices,
    point_offsets[0],
    triangle_offsets[0],
    first,
  ),
    begins_alike(before, visible, point_offsets[0], triangle_offsets[0])
  require vertex_count <= visible.vertices.size,
    visible.cuts.size == sides.planes.size,
    are_edges_in_range(visible.cuts, vertex_count, sides, indices)
  require visible.counts.kept == sides.whole(indices).rank(end), 0 <= visible.counts.crossing <= end

  claim is_written(
    visible,
    sides,
    vertices,
    indices,
    vertex_count,
    triangle_offsets[shares.size],
    end,
  )

  start_stays_written(
    before,
    visible,
    sides,
    vertices,
    indices,
    point_offsets[0],
    triangle_offsets[0],
    first,
  )
  shares_are_written(
    shares,
    visible.sources,
    visible.indices,
    triangle_offsets,
    point_offsets,
    sides,
    indices,
    first,
    end,
    shares.size - 1,
  )
}

proof fn written_is_right<n>(
  before: Visible<n>,
  visible: Visible<n>,
  sides: Sides,
  vertices: [Vertex<n>],
  indices: [u32],
  vertex_count: Int,
  triangle_count: Int,
) {
  spec count = indices.size / 3

  require is_written(before, sides, vertices, indices, vertex_count, triangle_count, count),
    begins_alike(before, visible, vertex_count, triangle_count)
  require visible.vertices.size == vertex_count,
    visible.sources.size == triangle_count,
    visible.indices.size == 3 * triangle_count
  require identical(visible.cuts, before.cuts), visible.counts.kept == before.counts.kept

  claim is_right(visible, sides, vertices, indices)

  start_stays_written(
    before, visible, sides, vertices, indices, vertex_count, triangle_count, count,
  )

  prove every t in 0..count {
    not sides.whole(indices).has(t)
      or any j in 0..visible.sources.size { is_copy(visible, j, vertices, indices, t) }
  }
}
