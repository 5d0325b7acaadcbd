// Claims about several calls, and about a `Clipper`'s methods, which can't have their own since
// they lend their results.

import ./clipper { Capped, Clipper, Visible }
import ./geometry { MissingVertex, Plane, Problem, Vertex, max_count }
import ./promises {
  are_ordinary, has_its_vertices, is_first_capped_fault, is_first_fault, is_good_input, is_right,
}
import ./sides { Sides }

// A clipper keeps all of `clip`'s promises, whatever it clipped before.
pub fn clip_again(
  edit reused: Clipper<4>,
  vertices: [Vertex<4>],
  indices: [u32],
  planes: [Plane],
) -> Visible<4> fails Problem {
  spec sides = Sides.of(vertices, planes)

  claim never panics
  claim terminates
  claim if succeeds {
    is_good_input(sides, indices, max_count) and is_right(result, sides, vertices, indices)
  }

  claim if fails problem { is_first_fault(problem, sides, indices, max_count) }

  reused.clip(vertices, indices, planes)
}

// It keeps them when it's asked for caps too, and refuses what `clip_capped` does.
pub fn cap_again(
  edit reused: Clipper<4>,
  vertices: [Vertex<4>],
  indices: [u32],
  planes: [Plane],
) -> Capped<4> fails Problem {
  spec sides = Sides.of(vertices, planes)

  claim if succeeds { is_right(result.visible, sides, vertices, indices) }
  claim if succeeds { result.caps.size == planes.size }
  claim if succeeds {
    is_good_input(sides, indices, max_count) and are_ordinary(vertices, vertices.size)
  }

  claim if fails problem {
    is_first_capped_fault(problem, sides, vertices, indices, max_count)
  }

  reused.clip_capped(vertices, indices, planes)
}

// What a clip returns can always be compacted.
pub fn clip_and_compact(vertices: [Vertex<4>], indices: [u32], planes: [Plane]) -> Bool
    fails Problem {
  claim if succeeds { result }

  var visible = clipper.clip(vertices, indices, planes)
  visible.compact() catch _ { return false }
  true
}

// Compacting twice gives what compacting once does.
pub fn compact_twice(edit visible: Visible<4>) -> ProofOnly<Bool> fails MissingVertex {
  claim if succeeds { result }
  claim succeeds == has_its_vertices(old visible)

  visible.compact()
  spec once = visible
  visible.compact()
  proof_only(identical(visible, once))
}
