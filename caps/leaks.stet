// Sets aside the parts of a mesh that have a gap where a plane passes. The cuts of the other parts
// all close, so it's known where those are solid.
//
// A closed part has to be told from an open one that touches it. So triangles are joined into parts
// along the sides that they share, starting with the joins that are the least in doubt.

import graph { UnionFind }
import ../geometry { Vertex }
import ./crossing { Crosser, corners_of }
import ./fronts { Triangle }
import ./loops { Step, Tracer }
import ./pool { Pool }

// One triangle's run along a side. The side's ends are named by their points, with the lower first,
// and by their vertices' indexes.
type Run { points: (Int, Int), indexes: (u32, u32), is_forward: Bool, source: Int }

pub type Leaks {
  // The triangles that were set aside.
  pub readonly sources: Set<Int> = Set(),
  steps: List<Step> = [],
  tracer: Tracer = Tracer.new(),
}

pub fn Leaks.new() -> Leaks { Leaks {} }

pub fn Leaks.set_aside<n>(
  edit self,
  edit crossers: List<Crosser>,
  vertices: [Vertex<n>],
  indices: [u32],
  edit pool: Pool,
) {
  @sources.clear()
  if @are_closed(crossers) { return }

  var runs = List<Run>()
  for crosser in crossers {
    add_runs(edit runs, crosser.source, crosser.corners, crosser.crossed_sides, indices)
  }

  // The triangles along the cuts usually settle it, and the rest of the mesh is much slower to
  // join.
  var parts = Parts.of(runs)
  if parts.is_in_doubt {
    var whole = Parts.of(all_runs(vertices, indices, edit pool))
    runs.retain(run => whole.is_open(run.source))
    parts = Parts.of(runs)
  }

  for crosser in crossers {
    if parts.is_open(crosser.source) { _ = @sources.add(crosser.source) }
  }

  crossers.retain(crosser => not @sources.has(crosser.source))
}

// Whether each side that a plane crosses is run as often one way as the other.
fn Leaks.are_closed(edit self, crossers: [Crosser]) -> Bool {
  @steps.clear()
  for crosser in crossers {
    for k in 0..3 {
      if (crosser.crossed_sides >> k) & 1 == 1 {
        @steps.push(Step { from: crosser.corners[k], to: crosser.corners[(k + 1) % 3] })
      }
    }
  }

  @tracer.cancel(edit @steps)
  @steps.is_empty()
}

fn all_runs<n>(vertices: [Vertex<n>], indices: [u32], edit pool: Pool) -> List<Run> {
  var runs = List<Run>()
  for source in 0..indices.size / 3 {
    add_runs(edit runs, source, corners_of(source, vertices, indices, edit pool), 0b111, indices)
  }

  runs
}

fn add_runs(edit runs: List<Run>, source: Int, corners: Triangle, sides: u8, indices: [u32]) {
  for k in 0..3 {
    next = (k + 1) % 3
    if (sides >> k) & 1 == 0 or corners[k] == corners[next] { continue }
    is_forward = corners[k] < corners[next]
    (low, high) = if is_forward { (k, next) } else { (next, k) }
    runs.push(Run {
      points: (corners[low], corners[high]),
      indexes: (indices[3 * source + low], indices[3 * source + high]),
      is_forward,
      source,
    })
  }
}

// Each run that's paired with an opposite one joins their triangles. A part is open if it has a run
// that's left over. `is_in_doubt` says that one is open though it has no free rim.
type Parts { joined: UnionFind, open: Set<Int> = Set(), is_in_doubt: Bool = false }

fn Parts.of(runs: [Run]) -> Parts {
  var parts = Parts { joined: UnionFind.new() }, left = copy runs

  // Sides that only two triangles have are joined first, and then the parts that close by
  // themselves. Where more still meet, triangles that are near in the mesh's order go together.
  parts.pair_off(edit left, 2, run => run.indexes)
  parts.pair_off(edit left, 2, run => run.points)
  labels = parts.joined.labels(1 + (runs.last()?.source else 0))
  parts.pair_off(edit left, runs.size, run => (run.points, labels[run.source]))
  parts.pair_off(edit left, runs.size, run => run.points)

  // A part with a free rim is open whatever it's joined to. Without it, its neighbors may close.
  for side in left.chunks_by(run => run.points) {
    if side.all(run => run.is_forward == side[0].is_forward) { parts.mark_open(side) }
  }

  left.retain(run => not parts.is_open(run.source))
  parts.pair_off(edit left, runs.size, run => run.points)
  parts.mark_open(left)
  parts.is_in_doubt = not left.is_empty()
  parts
}

// Sorts the runs into groups by a key. Removes each group that has as many runs one way as the
// other, and at most `most` in all.
fn Parts.pair_off<K: Ordered + Equal + Plain>(
  edit self,
  edit runs: List<Run>,
  most: Int,
  key: fn(Run) -> K,
) {
  runs.sort_by(run => (key(run), run.source))
  var left = List<Run>(), waiting = List<Run>()
  for group in runs.chunks_by(run => key(run)) {
    if group.size > most or 2 * group.count(run => run.is_forward) != group.size {
      left.extend(group)
      continue
    }

    for run in group {
      if waiting.last() is some(other) and other.is_forward != run.is_forward {
        _ = @joined.union(other.source, run.source)
        waiting.truncate(waiting.size - 1)
      } else {
        waiting.push(run)
      }
    }
  }

  runs = left
}

fn Parts.mark_open(edit self, runs: [Run]) {
  for run in runs { _ = @open.add(@joined.find(run.source)) }
}

fn Parts.is_open(edit self, source: Int) -> Bool { @open.has(@joined.find(source)) }
