// Claims about `Clipper.clip`, which can't have its own since it lends its result.

import ./clipper { Clipper, Visible }
import ./geometry { Plane, Problem, Vertex, max_count }
import ./promises { is_first_fault, is_good_input, is_right }
import ./sides { Sides }

// A clipper keeps all of `clip`'s promises, whatever it clipped before.
pub fn clip_again(
  edit reused: Clipper<4>,
  vertices: [Vertex<4>],
  indices: [u32],
  planes: [Plane],
) -> Visible<4> fails Problem {
  spec sides = Sides.of(vertices, planes)

  claim never panics
  claim terminates
  claim if succeeds {
    is_good_input(sides, indices, max_count) and is_right(result, sides, vertices, indices)
  }

  claim if fails problem { is_first_fault(problem, sides, indices, max_count) }

  reused.clip(vertices, indices, planes)
}
