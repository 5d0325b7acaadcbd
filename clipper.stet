// Trims batches of triangles against planes.
//
//     visible = clipper.clip(vertices, indices, clipper.view_planes(:zero_to_one))
//
// To clip many meshes, or one in every frame, keep a `Clipper`, which reuses its memory.

pub module

import parallel
import ./geometry
import ./stages/bounds { place }
import ./stages/distances { PlaneGroup, group_planes }
import ./stages/marking { Marks, stretch_size }
import ./stages/share { Share, batch_size }
import ./stages/sorting { check_indices }

pub type Vertex<n> = geometry.Vertex<n>
pub type Plane = geometry.Plane
pub type DepthRange = geometry.DepthRange
pub type Edge = geometry.Edge
pub type Problem = geometry.Problem

// Returns the left, right, bottom, top, near and far planes of a view, for positions in clip space.
pub fn view_planes(depth: DepthRange) -> [Plane; 6] { geometry.view_planes(depth) }

// The part of a mesh that's inside every plane.
pub data Visible<n> {
  // The given vertices that are inside, in their order, and then the new points. Each piece gets
  // its own new points, so match those by position and not by index.
  vertices: List<Vertex<n>> = [],

  // Three for each visible triangle. Triangles are in their sources' order.
  indices: List<u32> = [],

  // For each visible triangle, the number of the given triangle that it's all or part of.
  sources: List<u32> = [],

  // For each plane, the visible edges along its cut, in no particular order.
  cuts: List<List<Edge>> = [],
  counts: Counts = Counts {},
}

// How the given triangles were sorted. A crossing one may turn out to have nothing visible, as when
// it passes by a corner of the view.
pub data Counts { kept: Int = 0, discarded: Int = 0, crossing: Int = 0 }

// Returns the part of a mesh that's inside every plane. Each three indices name the corners of one
// triangle.
pub fn clip<n>(vertices: [Vertex<n>], indices: [u32], planes: [Plane]) -> Visible<n> fails Problem {
  var work = Work<n>.new(), visible = Visible<n> {}
  work.clip(vertices, indices, planes, edit visible)
  visible
}

// Working memory for meshes whose vertices have `n` attributes. No clip affects a later one.
pub type Clipper<n> {
  work: Work<n>,

  // Threads can only write to items that a list already has, and adding items fills them. So large
  // meshes have their own result, whose lists the small meshes in between don't shorten.
  small: Visible<n>,
  large: Visible<n>,
}

pub fn Clipper.new() -> Clipper<n> {
  Clipper { work: Work.new(), small: Visible {}, large: Visible {} }
}

// Like the function `clip`, but the result is only lent, until the next call.
pub fn Clipper.clip(
  edit self,
  vertices: [Vertex<n>],
  indices: [u32],
  planes: [Plane],
) -> edit Visible<n> fails Problem {
  edit visible = if indices.size / 3 > most_sorted_alone { @large } else { @small }
  @work.clip(vertices, indices, planes, edit visible)
  visible
}

// More triangles than this are worth sharing among threads, as are more crossing ones than this.
const most_sorted_alone = 8192
const most_cut_alone = 256

// There are many more shares than cores, since some take much longer than others.
const max_shares = 64

type Work<n> {
  groups: List<PlaneGroup>,
  marks: Marks,

  // Only the first few may be in use.
  shares: List<Share<n>>,

  // Where each thread's part of a list starts, and then where the last one ends.
  bounds: List<Int>,
  point_bounds: List<Int>,
}

fn Work.new() -> Work<n> {
  Work { groups: [], marks: Marks.new(), shares: [Share.new()], bounds: [], point_bounds: [] }
}

fn Work.clip(
  edit self,
  vertices: [Vertex<n>],
  indices: [u32],
  planes: [Plane],
  edit visible: Visible<n>,
) fails Problem {
  if indices.size % 3 != 0 { fail :partial_triangle }
  count = indices.size / 3
  if max(count, vertices.size) > geometry.max_count { fail :too_large }
  if planes.find_where(plane => not plane.is_finite()) is some(bad) { fail :bad_plane(bad) }

  group_planes(planes, edit @groups)
  resize(edit visible.cuts, planes.size, [])
  for edit cut in visible.cuts { cut.clear() }

  if max(count, vertices.size) <= most_sorted_alone {
    placement = place(vertices, @groups, indices)
    if placement is not :unknown {
      check_indices(indices, vertices.size)
      visible.clear()
      if placement is :inside {
        visible.keep_all(vertices, indices)
      } else {
        visible.counts.discarded = count
      }

      return
    }
  }

  @marks.mark(vertices, planes)
  share_count = @sort_and_cut(vertices, indices)
  shares = @shares[..share_count]

  set_bounds(edit @point_bounds, shares, share => share.made.points.size)
  vertex_count = @marks.inside_count + @point_bounds[share_count]
  if vertex_count > geometry.max_count { fail :too_large }

  stretches = vertices.size.ceil_div(stretch_size)
  @bounds.clear()
  for k in 0..stretches { @bounds.push(@marks.rank(u32(k * stretch_size))) }
  for bound in @point_bounds { @bounds.push(@marks.inside_count + bound) }
  resize(edit visible.vertices, vertex_count, Vertex { position: [0.0; 4], attributes: [0.0; n] })
  in_parts(edit visible.vertices, @bounds, stretches > 1, (k, edit part) => {
    if k < stretches {
      @marks.copy_inside(vertices, k, edit part)
    } else {
      part.copy_from(shares[k - stretches].made.points)
    }
  })

  set_bounds(edit @bounds, shares, share => share.triangle_count())
  resize(edit visible.sources, @bounds[share_count], 0)
  in_parts(
    edit visible.sources,
    @bounds,
    share_count > 1,
    (k, edit part) => shares[k].write_sources(edit part),
  )

  for edit bound in @bounds { bound *= 3 }
  resize(edit visible.indices, @bounds[share_count], 0)
  in_parts(edit visible.indices, @bounds, share_count > 1, (k, edit part) => {
    shares[k].write_indices(indices, @marks, u32(@point_bounds[k]), edit part)
  })

  for k, share in shares { share.add_edges(u32(@point_bounds[k]), edit visible.cuts) }

  kept = shares.sum(share => share.sorted.kept_count)
  crossing = shares.sum(share => share.sorted.crossing.size)
  visible.counts = Counts { kept, discarded: count - kept - crossing, crossing }
}

fn Visible.clear(edit self) {
  @vertices.clear()
  @indices.clear()
  @sources.clear()
  @counts = Counts {}
}

simd fn Visible.keep_all(edit self, vertices: [Vertex<n>], indices: [u32]) {
  @vertices.extend(vertices)
  @indices.extend(indices)
  count = u32(indices.size / 3)
  for source in 0..count { @sources.push(u32(source)) }
  @counts.kept = count
}

// Returns the number of shares that it used.
fn Work.sort_and_cut(edit self, vertices: [Vertex<n>], indices: [u32]) -> Size fails Problem {
  count = indices.size / 3
  if count <= most_sorted_alone {
    @shares[0].sort(indices, 0, count, @marks)
    if @shares[0].sorted.crossing.size <= most_cut_alone or count <= batch_size {
      @shares[0].cut(vertices, indices, @marks, @groups)
      return 1
    }
  }

  share_size = count.ceil_div(max_shares).round_up(batch_size)
  share_count = count.ceil_div(share_size)
  while @shares.size < share_count { @shares.push(Share.new()) }
  marks = @marks
  groups = @groups[..]
  @shares[..share_count].parallel_each((k, edit share) => {
    share.sort(indices, k * share_size, min((k + 1) * share_size, count), marks)
    share.cut(vertices, indices, marks, groups)
  })

  share_count
}

inline fn set_bounds<n>(edit bounds: List<Int>, shares: [Share<n>], size: fn(Share<n>) -> Int) {
  var end = 0
  bounds.clear()
  bounds.push(end)
  for share in shares {
    end += size(share)
    bounds.push(end)
  }
}

inline fn resize<T: Copy + Owned>(edit items: List<T>, size: Size, filler: T) {
  items.truncate(size)
  items.grow_to(size, filler)
}

inline fn in_parts<T: Owned>(
  edit items: [T],
  bounds: [Int],
  has_threads: Bool,
  write: pure fn(Int, edit [T]),
) {
  if has_threads {
    parallel.parts(edit items, bounds, (k, edit part) => write(k, edit part))
  } else {
    for k in 0..bounds.size - 1 { write(k, edit items[bounds[k]..bounds[k + 1]]) }
  }
}
