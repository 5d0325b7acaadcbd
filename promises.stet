// What clipping and compacting are proved to do, in terms of their arguments and results alone.

import ./clipper { Visible }
import ./flags { Flags }
import ./geometry { Edge, Plane, Problem, Vertex }
import ./sides { Sides, all_finite, are_copied, has_item }

// Whether the input has none of the faults that `Problem` lists.
pub spec fn is_good_input(sides: Sides, indices: [u32], limit: Int) -> Bool {
  has_good_vertices(sides, indices, limit)
    and every t in 0..indices.size / 3 { sides.has_corners(indices, t) }
}

spec fn has_good_size(sides: Sides, indices: [u32], limit: Int) -> Bool {
  indices.size % 3 == 0 and max(indices.size / 3, sides.positions.size) <= limit
}

spec fn is_finite(plane: Plane) -> Bool { all_finite([plane.x, plane.y, plane.z, plane.w]) }

spec fn has_good_planes(sides: Sides, indices: [u32], limit: Int) -> Bool {
  has_good_size(sides, indices, limit)
    and every p in 0..sides.planes.size { is_finite(sides.planes[p]) }
}

spec fn has_good_vertices(sides: Sides, indices: [u32], limit: Int) -> Bool {
  has_good_planes(sides, indices, limit)
    and every v in 0..sides.positions.size { sides.has_in_reach(v) }
}

// Whether `problem` is the input's first fault. Good input can still be `too_large`, if cuts make
// too many points, and this doesn't say how many they make.
pub spec fn is_first_fault(problem: Problem, sides: Sides, indices: [u32], limit: Int) -> Bool {
  match problem {
    :partial_triangle => indices.size % 3 != 0
    :too_large => indices.size % 3 == 0
      and (not has_good_size(sides, indices, limit)
        or (has_good_vertices(sides, indices, limit) and not sides.are_all_whole(indices)))
    :bad_plane(bad) => has_good_size(sides, indices, limit)
      and 0 <= bad < sides.planes.size
      and not is_finite(sides.planes[bad])
      and every p in 0..bad { is_finite(sides.planes[p]) }
    :bad_position(bad) =>
      has_good_planes(sides, indices, limit) and sides.is_first_out_of_reach(bad)
    :bad_index(_) =>
      has_good_vertices(sides, indices, limit) and sides.is_first_bad_index(indices, 0, problem)
    :bad_w(_) => false
  }
}

// Whether every index, source and edge names something that's there.
pub spec fn is_in_range<n>(visible: Visible<n>, sides: Sides, indices: [u32]) -> Bool {
  visible.indices.size == 3 * visible.sources.size
    and visible.cuts.size == sides.planes.size
    and (every i in 0..visible.indices.size { visible.indices[i] < visible.vertices.size })
    and (every j in 0..visible.sources.size { visible.sources[j] < indices.size / 3 })
    and are_edges_in_range(visible.cuts, visible.vertices.size, sides, indices)
}

// An edge's source is never a triangle that's wholly inside.
pub spec fn are_edges_in_range(
  cuts: [List<Edge>],
  vertex_count: Int,
  sides: Sides,
  indices: [u32],
) -> Bool {
  every p in 0..cuts.size {
    every i in 0..cuts[p].size {
      edge = cuts[p][i]
      edge.from < vertex_count
        and edge.to < vertex_count
        and edge.source < indices.size / 3
        and not sides.whole(indices).has(edge.source)
    }
  }
}

// Whether the sources never go down, and a triangle that's wholly inside isn't there twice.
pub spec fn are_in_order(sources: [u32], sides: Sides, indices: [u32]) -> Bool {
  every j in 1..sources.size {
    sources[j - 1] < sources[j]
      or (sources[j - 1] == sources[j] and not sides.whole(indices).has(sources[j]))
  }
}

// Whether every triangle that's wholly inside is there, with the same bits in each corner.
pub spec fn keeps_whole<n>(
  visible: Visible<n>,
  sides: Sides,
  vertices: [Vertex<n>],
  indices: [u32],
) -> Bool {
  every t in 0..indices.size / 3 {
    not sides.whole(indices).has(t)
      or any j in 0..visible.sources.size { is_copy(visible, j, vertices, indices, t) }
  }
}

// Whether visible triangle `j` is the given triangle `t`.
pub spec fn is_copy<n>(
  visible: Visible<n>,
  j: Int,
  vertices: [Vertex<n>],
  indices: [u32],
  t: Int,
) -> Bool {
  0 <= j < visible.sources.size
    and 3 * j + 3 <= visible.indices.size
    and 0 <= t < indices.size / 3
    and visible.sources[j] == t
    and every c in 0..3 {
      own = Int(visible.indices[3 * j + c])
      given = Int(indices[3 * t + c])
      own < visible.vertices.size
        and given < vertices.size
        and identical(visible.vertices[own], vertices[given])
    }
}

// All that a clip promises of its result.
pub spec fn is_right<n>(
  visible: Visible<n>,
  sides: Sides,
  vertices: [Vertex<n>],
  indices: [u32],
) -> Bool {
  is_in_range(visible, sides, indices)
    and are_in_order(visible.sources, sides, indices)
    and keeps_whole(visible, sides, vertices, indices)
    and are_copied(vertices, sides, visible.vertices, vertices.size)
    and visible.counts.kept == sides.whole(indices).rank(indices.size / 3)
}

// Whether the first `count` vertices all have a w of 1.
pub spec fn are_ordinary<n>(vertices: [Vertex<n>], count: Int) -> Bool {
  every v in 0..min(count, vertices.size) { vertices[v].position[3] == 1.0 }
}

// Whether `problem` is why a mesh that a clip accepts can't be capped. This doesn't say how many
// positions a cap that's `too_large` has.
pub spec fn is_capping_fault<n>(problem: Problem, vertices: [Vertex<n>]) -> Bool {
  match problem {
    :bad_w(bad) =>
      0 <= bad < vertices.size and are_ordinary(vertices, bad) and vertices[bad].position[3] != 1.0
    :too_large => are_ordinary(vertices, vertices.size)
    else => false
  }
}

// Whether `problem` is the first fault of a capped clip's input.
pub spec fn is_first_capped_fault<n>(
  problem: Problem,
  sides: Sides,
  vertices: [Vertex<n>],
  indices: [u32],
  limit: Int,
) -> Bool {
  is_first_fault(problem, sides, indices, limit)
    or (is_good_input(sides, indices, limit) and is_capping_fault(problem, vertices))
}

// Whether a triangle or a cut edge has this index.
pub spec fn names<n>(visible: Visible<n>, index: Int) -> Bool {
  (any i in 0..visible.indices.size { visible.indices[i] == index })
    or any p in 0..visible.cuts.size { is_an_end(visible.cuts[p], index) }
}

spec fn is_an_end(cut: [Edge], index: Int) -> Bool {
  any i in 0..cut.size { cut[i].from == index or cut[i].to == index }
}

// Whether every index and edge names a vertex that's there.
pub spec fn has_its_vertices<n>(visible: Visible<n>) -> Bool {
  (every i in 0..visible.indices.size { visible.indices[i] < visible.vertices.size })
    and every p in 0..visible.cuts.size {
      every i in 0..visible.cuts[p].size {
        visible.cuts[p][i].from < visible.vertices.size
          and visible.cuts[p][i].to < visible.vertices.size
      }
    }
}

pub spec fn is_all_drawn<n>(visible: Visible<n>) -> Bool {
  every v in 0..visible.vertices.size { names(visible, v) }
}

// A flag for each vertex that a triangle or a cut edge uses.
pub spec fn drawn<n>(visible: Visible<n>) -> Flags {
  opaque

  claim result.items.size == visible.vertices.size
  claim every v in 0..visible.vertices.size { result.items[v] == names(visible, v) }

  Flags { items: range_list(0, visible.vertices.size).map(v => names(visible, v)) }
}

// Whether `after` is the flagged vertices of `before`, in their order, and no others.
pub spec fn are_picked<n>(after: [Vertex<n>], before: [Vertex<n>], kept: Flags) -> Bool {
  after.size == kept.rank(before.size) and every v in 0..before.size {
    if kept.has(v) { has_item(after, kept.rank(v), before[v]) }
  }
}

pub spec fn is_renumbered(after: [Edge], before: [Edge], kept: Flags) -> Bool {
  after.size == before.size and every i in 0..before.size {
    after[i].from == kept.rank(before[i].from)
      and after[i].to == kept.rank(before[i].to)
      and after[i].source == before[i].source
  }
}

// Whether `after` is `before` with just the vertices that are drawn.
pub spec fn is_compacted<n>(after: Visible<n>, before: Visible<n>) -> Bool {
  kept = drawn(before)
  are_picked(after.vertices, before.vertices, kept)
    and after.indices.size == before.indices.size
    and (every i in 0..before.indices.size { after.indices[i] == kept.rank(before.indices[i]) })
    and after.cuts.size == before.cuts.size
    and (every p in 0..before.cuts.size { is_renumbered(after.cuts[p], before.cuts[p], kept) })
    and after.sources == before.sources
    and after.counts == before.counts
}

// Whether each triangle and each edge has the same source, and the same bits in each corner or end.
pub spec fn draws_the_same<n>(after: Visible<n>, before: Visible<n>) -> Bool {
  after.sources == before.sources
    and after.indices.size == before.indices.size
    and (every i in 0..before.indices.size {
      is_same_vertex(after.vertices, after.indices[i], before.vertices, before.indices[i])
    })
    and after.cuts.size == before.cuts.size
    and every p in 0..before.cuts.size {
      after.cuts[p].size == before.cuts[p].size and every i in 0..before.cuts[p].size {
        edge = after.cuts[p][i]
        was = before.cuts[p][i]
        edge.source == was.source
          and is_same_vertex(after.vertices, edge.from, before.vertices, was.from)
          and is_same_vertex(after.vertices, edge.to, before.vertices, was.to)
      }
    }
}

spec fn is_same_vertex<n>(after: [Vertex<n>], at: u32, before: [Vertex<n>], was_at: u32) -> Bool {
  was_at < before.size and has_item(after, at, before[Int(was_at)])
}
