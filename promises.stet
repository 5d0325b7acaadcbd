// What a clip is proved to do, in terms of its arguments and its result alone.

import ./clipper { Visible }
import ./geometry { Edge, Plane, Problem, Vertex }
import ./sides { Sides, all_finite, are_copied }

// Whether the input has none of the faults that `Problem` lists.
pub spec fn is_good_input(sides: Sides, indices: [u32], limit: Int) -> Bool {
  has_good_vertices(sides, indices, limit)
    and every t in 0..indices.size / 3 { sides.has_corners(indices, t) }
}

spec fn has_good_size(sides: Sides, indices: [u32], limit: Int) -> Bool {
  indices.size % 3 == 0 and max(indices.size / 3, sides.positions.size) <= limit
}

spec fn is_finite(plane: Plane) -> Bool { all_finite([plane.x, plane.y, plane.z, plane.w]) }

spec fn has_good_planes(sides: Sides, indices: [u32], limit: Int) -> Bool {
  has_good_size(sides, indices, limit)
    and every p in 0..sides.planes.size { is_finite(sides.planes[p]) }
}

spec fn has_good_vertices(sides: Sides, indices: [u32], limit: Int) -> Bool {
  has_good_planes(sides, indices, limit)
    and every v in 0..sides.positions.size { sides.has_in_reach(v) }
}

// Whether `problem` is the input's first fault. Good input can still be `too_large`, if cuts make
// too many points, and this doesn't say how many they make.
pub spec fn is_first_fault(problem: Problem, sides: Sides, indices: [u32], limit: Int) -> Bool {
  match problem {
    :partial_triangle => indices.size % 3 != 0
    :too_large => indices.size % 3 == 0
      and (not has_good_size(sides, indices, limit)
        or (has_good_vertices(sides, indices, limit) and not sides.are_all_whole(indices)))
    :bad_plane(bad) => has_good_size(sides, indices, limit)
      and 0 <= bad < sides.planes.size
      and not is_finite(sides.planes[bad])
      and every p in 0..bad { is_finite(sides.planes[p]) }
    :bad_position(bad) =>
      has_good_planes(sides, indices, limit) and sides.is_first_out_of_reach(bad)
    :bad_index(_) =>
      has_good_vertices(sides, indices, limit) and sides.is_first_bad_index(indices, 0, problem)
    :bad_w(_) => false
  }
}

// Whether every index, source and edge names something that's there.
pub spec fn is_in_range<n>(visible: Visible<n>, sides: Sides, indices: [u32]) -> Bool {
  visible.indices.size == 3 * visible.sources.size
    and visible.cuts.size == sides.planes.size
    and (every i in 0..visible.indices.size { visible.indices[i] < visible.vertices.size })
    and (every j in 0..visible.sources.size { visible.sources[j] < indices.size / 3 })
    and are_edges_in_range(visible.cuts, visible.vertices.size, sides, indices)
}

// An edge's source is never a triangle that's wholly inside.
pub spec fn are_edges_in_range(
  cuts: [List<Edge>],
  vertex_count: Int,
  sides: Sides,
  indices: [u32],
) -> Bool {
  every p in 0..cuts.size {
    every i in 0..cuts[p].size {
      edge = cuts[p][i]
      edge.from < vertex_count
        and edge.to < vertex_count
        and edge.source < indices.size / 3
        and not sides.whole(indices).has(edge.source)
    }
  }
}

// Whether the sources never go down, and a triangle that's wholly inside isn't there twice.
pub spec fn are_in_order(sources: [u32], sides: Sides, indices: [u32]) -> Bool {
  every j in 1..sources.size {
    sources[j - 1] < sources[j]
      or (sources[j - 1] == sources[j] and not sides.whole(indices).has(sources[j]))
  }
}

// Whether every triangle that's wholly inside is there, with the same bits in each corner.
pub spec fn keeps_whole<n>(
  visible: Visible<n>,
  sides: Sides,
  vertices: [Vertex<n>],
  indices: [u32],
) -> Bool {
  every t in 0..indices.size / 3 {
    not sides.whole(indices).has(t)
      or any j in 0..visible.sources.size { is_copy(visible, j, vertices, indices, t) }
  }
}

// Whether visible triangle `j` is the given triangle `t`.
pub spec fn is_copy<n>(
  visible: Visible<n>,
  j: Int,
  vertices: [Vertex<n>],
  indices: [u32],
  t: Int,
) -> Bool {
  0 <= j < visible.sources.size
    and 3 * j + 3 <= visible.indices.size
    and 0 <= t < indices.size / 3
    and visible.sources[j] == t
    and every c in 0..3 {
      own = Int(visible.indices[3 * j + c])
      given = Int(indices[3 * t + c])
      own < visible.vertices.size
        and given < vertices.size
        and identical(visible.vertices[own], vertices[given])
    }
}

// All that a clip promises of its result.
pub spec fn is_right<n>(
  visible: Visible<n>,
  sides: Sides,
  vertices: [Vertex<n>],
  indices: [u32],
) -> Bool {
  is_in_range(visible, sides, indices)
    and are_in_order(visible.sources, sides, indices)
    and keeps_whole(visible, sides, vertices, indices)
    and are_copied(vertices, sides, visible.vertices, vertices.size)
    and visible.counts.kept == sides.whole(indices).rank(indices.size / 3)
}

// Whether the first `count` vertices all have a w of 1.
pub spec fn are_ordinary<n>(vertices: [Vertex<n>], count: Int) -> Bool {
  every v in 0..min(count, vertices.size) { vertices[v].position[3] == 1.0 }
}

// Whether `problem` is why a mesh that a clip accepts can't be capped. This doesn't say how many
// positions a cap that's `too_large` has.
pub spec fn is_capping_fault<n>(problem: Problem, vertices: [Vertex<n>]) -> Bool {
  match problem {
    :bad_w(bad) =>
      0 <= bad < vertices.size and are_ordinary(vertices, bad) and vertices[bad].position[3] != 1.0
    :too_large => are_ordinary(vertices, vertices.size)
    else => false
  }
}

// Whether `problem` is the first fault of a capped clip's input.
pub spec fn is_first_capped_fault<n>(
  problem: Problem,
  sides: Sides,
  vertices: [Vertex<n>],
  indices: [u32],
  limit: Int,
) -> Bool {
  is_first_fault(problem, sides, indices, limit)
    or (is_good_input(sides, indices, limit) and is_capping_fault(problem, vertices))
}
