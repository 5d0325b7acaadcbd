// Sets aside the parts of a mesh that have a gap where a plane passes. The cuts of the other parts
// all close, so it's known where those are solid.
//
// A closed part has to be told from an open one that touches it. So triangles are joined into parts
// along the sides that they share, starting with the joins that are the least in doubt.

import graph { UnionFind }
import ../geometry { Vertex }
import ./crossing { Crosser, corners_of }
import ./loops { Step, Tracer }
import ./pool { Pool }
import ./runs { Run, add_runs, are_balanced, peeled }

pub type Leaks {
  // The triangles that were set aside.
  pub readonly sources: Set<Int> = Set(),
  steps: List<Step> = [],
  tracer: Tracer = Tracer.new(),
}

pub fn Leaks.new() -> Leaks { Leaks {} }

pub fn Leaks.set_aside<n>(
  edit self,
  edit crossers: List<Crosser>,
  vertices: [Vertex<n>],
  indices: [u32],
  edit pool: Pool,
) {
  @sources.clear()
  if @are_closed(crossers) { return }

  var runs = List<Run>()
  for crosser in crossers {
    add_runs(edit runs, crosser.source, crosser.corners, crosser.crossed_sides, indices)
  }

  // The triangles along the cuts usually settle it, and the rest of the mesh is much slower to
  // join.
  var verdict = judge(runs)
  if verdict.is_in_doubt {
    whole = judge(all_runs(vertices, indices, edit pool))
    runs.retain(run => whole.open.has(run.source))
    verdict = judge(runs)
  }

  @sources = verdict.open
  crossers.retain(crosser => not @sources.has(crosser.source))
}

// Whether each side that a plane crosses is run as often one way as the other.
fn Leaks.are_closed(edit self, crossers: [Crosser]) -> Bool {
  @steps.clear()
  for crosser in crossers {
    for k in 0..3 {
      if (crosser.crossed_sides >> k) & 1 == 1 {
        @steps.push(Step { from: crosser.corners[k], to: crosser.corners[(k + 1) % 3] })
      }
    }
  }

  @tracer.cancel(edit @steps)
  @steps.is_empty()
}

fn all_runs<n>(vertices: [Vertex<n>], indices: [u32], edit pool: Pool) -> List<Run> {
  var runs = List<Run>()
  for source in 0..indices.size / 3 {
    add_runs(edit runs, source, corners_of(source, vertices, indices, edit pool), 0b111, indices)
  }

  runs
}

// The triangles of the open parts, and whether a closed part may have been taken for some of them.
type Verdict { open: Set<Int>, is_in_doubt: Bool }

fn judge(runs: [Run]) -> Verdict {
  left = peeled(runs)
  if left.chunks_by(run => run.points).all(side => are_balanced(side)) {
    closed = Set.of(left.map(run => run.source))
    open = Set.of(runs.map(run => run.source)).difference(closed)
    return Verdict { open, is_in_doubt: false }
  }

  var parts = Parts.of(runs)
  open = Set.of(runs.map(run => run.source).filter(source => parts.is_open(source)))
  Verdict { open, is_in_doubt: parts.is_in_doubt }
}

// Each run that's paired with an opposite one joins their triangles. A part is open if it has a run
// that's left over. `is_in_doubt` says that one is open though it has no free rim.
type Parts { joined: UnionFind, open: Set<Int> = Set(), is_in_doubt: Bool = false }

fn Parts.of(runs: [Run]) -> Parts {
  var parts = Parts { joined: UnionFind.new() }, left = copy runs

  // Sides that only two triangles have are joined first, and then the parts that close by
  // themselves. Where more still meet, triangles that are near in the mesh's order go together.
  parts.pair_off(edit left, 2, run => run.indexes)
  parts.pair_off(edit left, 2, run => run.points)
  labels = parts.joined.labels(1 + (runs.last()?.source else 0))
  parts.pair_off(edit left, runs.size, run => (run.points, labels[run.source]))
  parts.pair_off(edit left, runs.size, run => run.points)

  // A part with a free rim is open whatever it's joined to. Without it, its neighbors may close.
  for side in left.chunks_by(run => run.points) {
    if side.all(run => run.is_forward == side[0].is_forward) { parts.mark_open(side) }
  }

  left.retain(run => not parts.is_open(run.source))
  parts.pair_off(edit left, runs.size, run => run.points)
  parts.mark_open(left)
  parts.is_in_doubt = not left.is_empty()
  parts
}

// Sorts the runs into groups by a key. Removes each group that has as many runs one way as the
// other, and at most `most` in all.
fn Parts.pair_off<K: Ordered + Equal + Plain>(
  edit self,
  edit runs: List<Run>,
  most: Int,
  key: fn(Run) -> K,
) {
  runs.sort_by(run => (key(run), run.source))
  var left = List<Run>(), waiting = List<Run>()
  for group in runs.chunks_by(run => key(run)) {
    if group.size > most or not are_balanced(group) {
      left.extend(group)
      continue
    }

    for run in group {
      if waiting.last() is some(other) and other.is_forward != run.is_forward {
        _ = @joined.union(other.source, run.source)
        waiting.truncate(waiting.size - 1)
      } else {
        waiting.push(run)
      }
    }
  }

  runs = left
}

fn Parts.mark_open(edit self, runs: [Run]) {
  for run in runs { _ = @open.add(@joined.find(run.source)) }
}

fn Parts.is_open(edit self, source: Int) -> Bool { @open.has(@joined.find(source)) }
