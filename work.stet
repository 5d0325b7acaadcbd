// Takes a mesh through the stages, and shares a large one among threads.

import ./clipper { Counts, Visible }
import ./geometry { Plane, Problem, Vertex, blank_vertex, max_count }
import ./stages/bounds { place }
import ./stages/distances { PlaneGroup, group_planes }
import ./stages/marking { Marks }
import ./stages/share { Share, are_for, batch_size, max_share_size }
import ./stages/sorting { check_indices }
import ./stages/threads { set_bounds, write_parts }

// More triangles than this are worth sharing among threads, as are more crossing ones than this.
pub const most_sorted_alone = 8192
const most_cut_alone = 256

// A wave of shares is sorted and cut, and then written while its indices are still in the cache.
// There are more shares than cores, since some take much longer than others.
const wave_shares = 16

pub type Work<n> {
  // The most vertices or triangles that a mesh can have. Only tests lower it.
  limit: Int where 0 <= it <= max_count = max_count,
  groups: List<PlaneGroup> = [],
  marks: Marks,

  // Only the first few may be in use.
  shares: List<Share<n>>,
  bounds: List<Int> = [],
  point_bounds: List<Int> = [],

  // How much of the result has been written. Its lists may have old items after that.
  vertex_count: Size = 0,
  triangle_count: Size = 0,
}

pub fn Work.new() -> Work<n> { Work { marks: Marks.new(), shares: [Share.new()] } }

pub fn Work.clip(
  edit self,
  vertices: [Vertex<n>],
  indices: [u32],
  planes: [Plane],
  edit visible: Visible<n>,
) fails Problem {
  if indices.size % 3 != 0 { fail :partial_triangle }
  count = indices.size / 3
  if max(count, vertices.size) > @limit { fail :too_large }
  if planes.find_where(plane => not plane.is_finite()) is some(bad) { fail :bad_plane(bad) }

  group_planes(planes, edit @groups)
  visible.cuts.grow_to(planes.size, [])
  visible.cuts.truncate(planes.size)
  for edit cut in visible.cuts { cut.clear() }
  visible.counts = Counts {}
  @vertex_count = 0
  @triangle_count = 0

  is_small = max(count, vertices.size) <= most_sorted_alone
  match if is_small { place(vertices, @groups, indices, proof_only(planes)) } else { :unknown } {
    :inside => {
      check_indices(indices, vertices.size)
      keep_all(vertices, indices, edit visible)
      return
    }
    :outside => check_indices(indices, vertices.size)
    :unknown => {
      @marks.mark(vertices, planes, edit visible.vertices)
      @vertex_count = @marks.inside_count
      @clip_triangles(vertices, indices, edit visible)
    }
  }

  visible.vertices.truncate(@vertex_count)
  visible.indices.truncate(3 * @triangle_count)
  visible.sources.truncate(@triangle_count)
  visible.counts.discarded = count - visible.counts.kept - visible.counts.crossing
}

simd fn keep_all<n>(vertices: [Vertex<n>], indices: [u32], edit visible: Visible<n>) {
  visible.vertices.clear()
  visible.vertices.extend(vertices)
  visible.indices.clear()
  visible.indices.extend(indices)

  count = u32(indices.size / 3)
  visible.sources.clear()
  for source in 0..count { visible.sources.push(u32(source)) }
  visible.counts.kept = count
}

fn Work.clip_triangles(edit self, vertices: [Vertex<n>], indices: [u32], edit visible: Visible<n>)
    fails Problem {
  proved require are_for(@marks, @groups, vertices),
    indices.size % 3 == 0,
    indices.size / 3 <= max_count

  count = indices.size / 3
  if count <= most_sorted_alone {
    @shares[0].sort(indices, 0, count, @marks)
    if @shares[0].sorted.crossing.size <= most_cut_alone or count <= batch_size {
      @shares[0].cut(vertices, indices, @marks, @groups)
      @write_wave(1, indices, edit visible)
      return
    }
  }

  share_size = min(count.ceil_div(wave_shares).round_up(batch_size), max_share_size)
  for first in 0..count by wave_shares * share_size {
    share_count = min((count - first).ceil_div(share_size), wave_shares)
    while @shares.size < share_count { @shares.push(Share.new()) }

    marks = @marks
    groups = @groups[..]
    @shares[..share_count].parallel_each((k, edit share) => {
      start = first + k * share_size
      share.try_clip(vertices, indices, start, min(start + share_size, count), marks, groups)
    })

    for share in @shares[..share_count] {
      if share.problem is some(problem) { fail problem }
    }

    @write_wave(share_count, indices, edit visible)
  }
}

// Adds what's visible of the first few shares to the result.
fn Work.write_wave(edit self, count: Size, indices: [u32], edit visible: Visible<n>) fails Problem {
  shares = @shares[..count]
  @vertex_count =
    set_bounds(edit @point_bounds, @vertex_count, count, k => shares[k].made.points.size)
  if @vertex_count > @limit { fail :too_large }
  write_parts(
    edit visible.vertices,
    @point_bounds,
    blank_vertex<n>(),
    (k, edit part) => part.copy_from(shares[k].made.points.items()),
  )

  @triangle_count =
    set_bounds(edit @bounds, @triangle_count, count, k => shares[k].triangle_count())
  write_parts(
    edit visible.sources,
    @bounds,
    0,
    (k, edit part) => shares[k].write_sources(indices, @marks, edit part),
  )

  for edit bound in @bounds { bound *= 3 }
  write_parts(edit visible.indices, @bounds, 0, (k, edit part) => {
    shares[k].write_indices(indices, @marks, u32(@point_bounds[k] - @marks.inside_count), edit part)
  })

  for k, share in shares {
    share.add_edges(u32(@point_bounds[k] - @marks.inside_count), edit visible.cuts)
    visible.counts.kept += share.sorted.kept_count
    visible.counts.crossing += share.sorted.crossing.size
  }
}
