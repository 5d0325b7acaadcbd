// Trims batches of triangles against planes.
//
//     visible = clipper.clip(vertices, indices, clipper.view_planes(:zero_to_one))
//
// `clip_capped` also closes a solid where it's cut, and `Visible.compact` leaves out the vertices
// that nothing draws.
//
// To clip many meshes, or one in every frame, keep a `Clipper`, which reuses its memory.

pub module

import ./caps/capper { Capper }
import ./compacting
import ./geometry { max_count }
import ./promises {
  are_in_order, are_ordinary, is_first_capped_fault, is_first_fault, is_good_input, is_in_range,
  keeps_whole, draws_the_same, has_its_vertices, is_compacted, is_all_drawn, names,
}
import ./sides { Sides, are_copied }
import ./work { Work, most_sorted_alone }

pub type Vertex<n> = geometry.Vertex<n>
pub type Plane = geometry.Plane
pub type DepthRange = geometry.DepthRange
pub type Edge = geometry.Edge
pub type Problem = geometry.Problem
pub type MissingVertex = geometry.MissingVertex

// Returns the left, right, bottom, top, near and far planes of a view, for positions in clip space.
pub fn view_planes(depth: DepthRange) -> [Plane; 6] { geometry.view_planes(depth) }

// The part of a mesh that's inside every plane.
pub data Visible<n> {
  // The given vertices that are inside, in their order, and then the new points. Each piece gets
  // its own new points, so match those by position and not by index. `compact` leaves out any that
  // nothing draws.
  vertices: List<Vertex<n>> = [],

  // Three for each visible triangle. Triangles are in their sources' order.
  indices: List<u32> = [],

  // For each visible triangle, the number of the given triangle that it's all or part of.
  sources: List<u32> = [],

  // For each plane, the visible edges along its cut, in no particular order.
  cuts: List<List<Edge>> = [],
  counts: Counts = Counts {},
}

// How the given triangles were sorted. A crossing one may turn out to have nothing visible, as when
// it passes by a corner of the view.
pub data Counts { kept: Int = 0, discarded: Int = 0, crossing: Int = 0 }

// Returns the part of a mesh that's inside every plane. Each three indices name the corners of one
// triangle.
pub fn clip<n>(vertices: [Vertex<n>], indices: [u32], planes: [Plane]) -> Visible<n> fails Problem {
  spec sides = Sides.of(vertices, planes)

  // No input crashes the caller, or hangs it.
  claim never panics
  claim terminates

  // Bad input is always refused, and the reason is its first fault.
  claim if succeeds { is_good_input(sides, indices, max_count) }
  claim if fails problem { is_first_fault(problem, sides, indices, max_count) }

  // The result names nothing that isn't there, and its triangles are in their sources' order.
  claim if succeeds {
    is_in_range(result, sides, indices) and are_in_order(result.sources, sides, indices)
  }

  // The vertices that are inside come first, and a triangle that's wholly inside comes back
  // exactly.
  claim if succeeds { are_copied(vertices, sides, result.vertices, vertices.size) }
  claim if succeeds { keeps_whole(result, sides, vertices, indices) }
  claim if succeeds {
    result.counts.kept == sides.whole(indices).rank(indices.size / 3)
  }

  var work = Work<n>.new(), visible = Visible<n> {}
  work.clip(vertices, indices, planes, edit visible)
  visible
}

// Leaves out the vertices that no triangle or cut edge uses, and renumbers the indices and the
// edges' ends to match. The other vertices keep their order, and equal ones aren't merged.
pub fn Visible.compact(edit self) fails MissingVertex {
  claim never panics
  claim terminates

  // Only a result that names a missing vertex is refused, and it's left as it was.
  claim succeeds == has_its_vertices(old self)
  claim if fails problem {
    identical(self, old self) and problem.index >= @vertices.size and names(self, problem.index)
  }

  claim if succeeds { is_compacted(self, old self) }

  // No triangle or edge is lost, moved or recolored.
  claim if succeeds { draws_the_same(self, old self) }

  // Nothing is left to leave out, and a result with nothing to leave out is unchanged.
  claim if succeeds { is_all_drawn(self) }
  claim if is_all_drawn(old self) { identical(self, old self) }

  compacting.compact(edit self)
  proof compacting.leaves_all_drawn(self, old self)
  proof compacting.all_drawn_is_unchanged(self, old self)
}

// What closes a solid where one plane cuts it. A position is `[x, y, z, 1]`.
pub data Cap {
  // Each is listed once.
  positions: List<[F32; 4]> = [],

  // Three for each triangle. They wind as the mesh does.
  indices: List<u32> = [],

  // The cap's border, as loops of indexes into `positions`. A loop's last point is joined to its
  // first. They run as the cap winds, so a hole's runs the other way.
  outlines: List<List<u32>> = [],

  // What's left of the cut where it doesn't close. They run as outlines do.
  open_lines: List<List<[F32; 4]>> = [],
}

// `visible` is what `clip` returns, and there's a cap for each plane.
pub data Capped<n> { visible: Visible<n> = Visible {}, caps: List<Cap> = [] }

// Clips a mesh whose every w is 1, and closes it where it's cut.
pub fn clip_capped<n>(vertices: [Vertex<n>], indices: [u32], planes: [Plane]) -> Capped<n>
    fails Problem {
  spec sides = Sides.of(vertices, planes)

  // Asking for caps changes nothing else.
  claim if succeeds { identical(result.visible, clip(vertices, indices, planes)) }
  claim if succeeds { result.caps.size == planes.size }

  // Bad input is always refused, and a w comes after the faults that `clip` refuses.
  claim if succeeds {
    is_good_input(sides, indices, max_count) and are_ordinary(vertices, vertices.size)
  }

  claim if fails problem {
    is_first_capped_fault(problem, sides, vertices, indices, max_count)
  }

  var capper = Capper.new(), caps = List<Cap>()
  visible = clip(vertices, indices, planes)
  capper.cap(vertices, indices, planes, visible, edit caps)
  Capped { visible, caps }
}

// Working memory for meshes whose vertices have `n` attributes. No clip affects a later one.
pub type Clipper<n> {
  work: Work<n>,

  // Threads can only write to items that a list already has, and adding items fills them. So large
  // meshes have their own result, whose lists the small meshes in between don't shorten.
  small: Visible<n>,
  large: Visible<n>,
  capper: Capper,
  capped: Capped<n>,
}
  claim @work.limit == max_count

pub fn Clipper.new() -> Clipper<n> {
  Clipper {
    work: Work.new(),
    small: Visible {},
    large: Visible {},
    capper: Capper.new(),
    capped: Capped {},
  }
}

// Like the function `clip`, but the result is only lent, until the next call. proved.stet has its
// claims.
pub fn Clipper.clip(
  edit self,
  vertices: [Vertex<n>],
  indices: [u32],
  planes: [Plane],
) -> edit Visible<n> fails Problem {
  is_large = indices.size / 3 > most_sorted_alone
  if is_large {
    make_room(edit @large.vertices, vertices.size)
    make_room(edit @large.indices, indices.size)
    make_room(edit @large.sources, indices.size / 3)
  }

  edit visible = if is_large { @large } else { @small }
  @work.clip(vertices, indices, planes, edit visible)
  visible
}

// Like the function `clip_capped`, but the result is only lent, until the next call. proved.stet
// has its claims.
pub fn Clipper.clip_capped(
  edit self,
  vertices: [Vertex<n>],
  indices: [u32],
  planes: [Plane],
) -> edit Capped<n> fails Problem {
  @work.clip(vertices, indices, planes, edit @capped.visible)
  @capper.cap(vertices, indices, planes, @capped.visible, edit @capped.caps)
  @capped
}

// Room that's never written takes no memory, but a list that outgrows its room leaves its old block
// behind. Cuts can make the result a little larger than the mesh.
fn make_room<T>(edit items: List<T>, given: Size) {
  items.reserve(max(0, given + given / 8 - items.size))
}
