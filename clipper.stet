// Trims batches of triangles against planes.
//
//     visible = clipper.clip(vertices, indices, clipper.view_planes(:zero_to_one))
//
// To clip many meshes, or one in every frame, keep a `Clipper`, which reuses its memory.

pub module

import ./geometry
import ./stages/cutting { Cutter }
import ./stages/distances { PlaneGroup, group_planes }
import ./stages/marking { Marks }
import ./stages/sorting { Sorted, block_size, each_bit }

pub type Vertex<n> = geometry.Vertex<n>
pub type Plane = geometry.Plane
pub type DepthRange = geometry.DepthRange
pub type Edge = geometry.Edge
pub type Problem = geometry.Problem

// Returns the left, right, bottom, top, near and far planes of a view, for positions in clip space.
pub fn view_planes(depth: DepthRange) -> [Plane; 6] { geometry.view_planes(depth) }

// The part of a mesh that's inside every plane.
pub data Visible<n> {
  // The given vertices that are inside, in their order, and then the new points. Each piece gets
  // its own new points, so match those by position and not by index.
  vertices: List<Vertex<n>> = [],

  // Three for each visible triangle. Triangles are in their sources' order.
  indices: List<u32> = [],

  // For each visible triangle, the number of the given triangle that it's all or part of.
  sources: List<u32> = [],

  // For each plane, the visible edges along its cut, in no particular order.
  cuts: List<List<Edge>> = [],
  counts: Counts = Counts {},
}

// How the given triangles were sorted. A crossing one may turn out to have nothing visible, as when
// it passes by a corner of the view.
pub data Counts { kept: Int = 0, discarded: Int = 0, crossing: Int = 0 }

// Returns the part of a mesh that's inside every plane. Each three indices name the corners of one
// triangle.
pub fn clip<n>(vertices: [Vertex<n>], indices: [u32], planes: [Plane]) -> Visible<n> fails Problem {
  var clipper = Clipper<n>.new()
  _ = clipper.clip(vertices, indices, planes)
  take clipper.visible
}

// Working memory for meshes whose vertices have `n` attributes. No clip affects a later one.
pub type Clipper<n> {
  groups: List<PlaneGroup>,
  marks: Marks,
  sorted: Sorted,
  cutter: Cutter<n>,
  visible: Visible<n>,
}

pub fn Clipper.new() -> Clipper<n> {
  Clipper {
    groups: [],
    marks: Marks.new(),
    sorted: Sorted.new(),
    cutter: Cutter.new(),
    visible: Visible {},
  }
}

// This many triangles go through sorting and cutting together, so that their queues stay cached.
const batch_size = 512

// Like the function `clip`, but the result is only lent, until the next call.
pub fn Clipper.clip(
  edit self,
  vertices: [Vertex<n>],
  indices: [u32],
  planes: [Plane],
) -> edit Visible<n> fails Problem {
  if indices.size % 3 != 0 { fail :partial_triangle }
  count = indices.size / 3
  if max(count, vertices.size) > geometry.max_count { fail :too_large }
  if planes.find_where(plane => not plane.is_finite()) is some(bad) { fail :bad_plane(bad) }

  group_planes(planes, edit @groups)
  @marks.mark(vertices, planes)
  @visible.vertices.grow_to(@marks.inside_count, Vertex {
    position: [0.0; 4],
    attributes: [0.0; n],
  })

  @visible.vertices.truncate(@marks.inside_count)
  @marks.copy_inside(vertices, edit @visible.vertices)
  @visible.clear_triangles(planes.size)

  for start in 0..count by batch_size {
    end = min(start + batch_size, count)
    @sorted.sort(indices[3 * start..3 * end], u32(start), @marks)
    if @sorted.crossing.size > 0 {
      @cutter.load(@sorted.crossing, vertices, indices, @marks)
      @cutter.cut(@groups, edit @visible.vertices, edit @visible.cuts)
    }

    @visible.add_batch(start, indices, @marks, @sorted, @cutter)
  }

  @visible.counts.discarded = count - @visible.counts.kept - @visible.counts.crossing
  @visible
}

fn Visible.clear_triangles(edit self, plane_count: Size) {
  @indices.clear()
  @sources.clear()
  @cuts.grow_to(plane_count, [])
  @cuts.truncate(plane_count)
  for edit cut in @cuts { cut.clear() }
  @counts = Counts {}
}

// Merges a batch's kept triangles with its pieces, in their sources' order.
simd fn Visible.add_batch(
  edit self,
  first: Size,
  indices: [u32],
  marks: Marks,
  sorted: Sorted,
  cutter: Cutter<n>,
) {
  var next = 0
  for number, kept in sorted.kept {
    start = first + number * block_size
    var left = kept
    while next < sorted.crossing.size and sorted.crossing[next] < start + block_size {
      source = sorted.crossing[next]
      earlier = left & ((u64(1) << (Int(source) - start)) - 1)
      @add_kept(start, earlier, indices, marks)
      left ^= earlier
      cutter.each_piece(next, piece => {
        @sources.push(source)
        @indices.extend(piece)
      })

      next += 1
    }

    @add_kept(start, left, indices, marks)
  }

  @counts.kept += sorted.kept_count
  @counts.crossing += sorted.crossing.size
}

inline fn Visible.add_kept(edit self, start: Size, kept: u64, indices: [u32], marks: Marks) {
  each_bit(kept, at => {
    @sources.push(u32(start + at))
    for index in indices.chunk(start + at, 3) { @indices.push(marks.rank(index)) }
  })
}
