// Sets aside the parts of a mesh that have a gap where a plane passes. The cuts of the other parts
// all close, so it's known where those are solid.
//
// A closed part has to be told from an open one that touches it. Peeling from the free rims usually
// settles that. If it doesn't, triangles are joined into parts by one clue after another, and each
// part that closes is kept.

import graph { UnionFind }
import ../geometry { Vertex }
import ./crossing { Crosser, corners_of }
import ./loops { Step, Tracer }
import ./pool { Pool }
import ./runs { Run, add_runs, are_balanced, peel }
import ./wedges { are_folded, volume_from, wedges }

pub type Leaks {
  // The triangles that were set aside.
  pub readonly sources: Set<Int> = Set(),
  steps: List<Step> = [],
  tracer: Tracer = Tracer.new(),
}

pub fn Leaks.new() -> Leaks { Leaks {} }

pub fn Leaks.set_aside<n>(
  edit self,
  edit crossers: List<Crosser>,
  vertices: [Vertex<n>],
  indices: [u32],
  edit pool: Pool,
) {
  @sources.clear()
  if @are_closed(crossers) { return }

  var runs = List<Run>()
  for crosser in crossers {
    add_runs(edit runs, crosser.source, crosser.corners, crosser.crossed_sides, indices)
  }

  // The triangles along the cuts usually settle it, and the rest of the mesh is much slower to
  // join.
  var verdict = judge(runs, pool)
  if verdict.is_in_doubt {
    whole = judge(all_runs(vertices, indices, edit pool), pool)
    runs.retain(run => whole.open.has(run.source))
    verdict = judge(runs, pool)
  }

  @sources = verdict.open
  crossers.retain(crosser => not @sources.has(crosser.source))
}

// Whether each side that a plane crosses is run as often one way as the other.
fn Leaks.are_closed(edit self, crossers: [Crosser]) -> Bool {
  @steps.clear()
  for crosser in crossers {
    for k in 0..3 {
      if (crosser.crossed_sides >> k) & 1 == 1 {
        @steps.push(Step { from: crosser.corners[k], to: crosser.corners[(k + 1) % 3] })
      }
    }
  }

  @tracer.cancel(edit @steps)
  @steps.is_empty()
}

fn all_runs<n>(vertices: [Vertex<n>], indices: [u32], edit pool: Pool) -> List<Run> {
  var runs = List<Run>()
  for source in 0..indices.size / 3 {
    add_runs(edit runs, source, corners_of(source, vertices, indices, edit pool), 0b111, indices)
  }

  runs
}

// The triangles of the open parts, and whether a closed part may have been taken for some of them.
type Verdict { open: Set<Int>, is_in_doubt: Bool }

// Ways to join triangles into parts, from the surest to the least sure.
type Clue = indexes | wedges | order

fn judge(take runs: List<Run>, pool: Pool) -> Verdict {
  var unsettled = runs, clues = Clue.all.reversed()
  loop {
    (left, taken) = peel(unsettled)
    if left.chunks_by(run => run.points).all(side => are_balanced(side)) {
      return Verdict { open: Set.of(taken.map(run => run.source)), is_in_doubt: false }
    }

    clue = clues.pop()
      else return Verdict { open: Set.of(unsettled.map(run => run.source)), is_in_doubt: true }

    var parts = Parts { joined: UnionFind.new() }
    match clue {
      :indexes => parts.join_by_indexes(left, pool)
      :wedges => parts.join_by_wedges(left, pool)
      :order => parts.join_by_order(unsettled)
    }

    parts.mark_open(taken)
    for side in left.chunks_by(run => run.points) { parts.mark_unbalanced(side) }
    unsettled.retain(run => parts.is_open(run.source))
  }
}

// Triangles that have been joined, and the parts that don't close.
type Parts { joined: UnionFind, open: Set<Int> = Set() }

// This finds a part that has vertices of its own and no seams, whatever it touches. The runs have
// to be side by side.
fn Parts.join_by_indexes(edit self, runs: [Run], pool: Pool) {
  for side in runs.chunks_by(run => run.points) {
    if side is [a, b] {
      if a.indexes == b.indexes { _ = @joined.union(a.source, b.source) }
      continue
    }

    for same in side.sorted_by(run => run.indexes).chunks_by(run => run.indexes) {
      // The faces between two solids would close by themselves, and leave both without one.
      if same is [a, b] and are_balanced(same) and not are_folded(a, b, pool) {
        _ = @joined.union(a.source, b.source)
      }
    }
  }
}

// This finds each solid that has at most one side that isn't balanced, even if its neighbors have
// more. The runs have to be side by side.
fn Parts.join_by_wedges(edit self, runs: [Run], pool: Pool) {
  // Solids that are connected by their sides are taken to wind the same way.
  var clusters = UnionFind.new(), volumes = Map<Int, F64>()
  for run in runs { _ = clusters.union(run.points.0, run.points.1) }
  for run in runs {
    origin = clusters.find(run.points.0)
    volumes.get_or_insert(origin, 0.0) += volume_from(origin, run, pool)
  }

  for side in runs.chunks_by(run => run.points) {
    if not are_balanced(side) { continue }
    volume = volumes.get(clusters.find(side[0].points.0)) else panic("each cluster was measured")
    for (first, second) in wedges(side, volume < 0.0, pool) { _ = @joined.union(first, second) }
  }
}

fn Parts.join_by_order(edit self, runs: [Run]) {
  var left = copy runs

  // Sides that only two triangles have are joined first, and then the parts that close by
  // themselves. Where more still meet, triangles that are near in the mesh's order go together.
  @pair_off(edit left, 2, run => run.indexes)
  @pair_off(edit left, 2, run => run.points)
  labels = @joined.labels(1 + (runs.last()?.source else 0))
  @pair_off(edit left, runs.size, run => (run.points, labels[run.source]))
  @pair_off(edit left, runs.size, run => run.points)

  // A part with a free rim is open whatever it's joined to. Without it, its neighbors may close.
  for side in left.chunks_by(run => run.points) {
    if side.all(run => run.is_forward == side[0].is_forward) { @mark_open(side) }
  }

  left.retain(run => not @is_open(run.source))
  @pair_off(edit left, runs.size, run => run.points)
}

// Sorts the runs into groups by a key. Removes each group that has as many runs one way as the
// other, and at most `most` in all.
fn Parts.pair_off<K: Ordered + Equal + Plain>(
  edit self,
  edit runs: List<Run>,
  most: Int,
  key: fn(Run) -> K,
) {
  runs.sort_by(run => (key(run), run.source))
  var left = List<Run>(), waiting = List<Run>()
  for group in runs.chunks_by(run => key(run)) {
    if group.size > most or not are_balanced(group) {
      left.extend(group)
      continue
    }

    for run in group {
      if waiting.last() is some(other) and other.is_forward != run.is_forward {
        _ = @joined.union(other.source, run.source)
        waiting.truncate(waiting.size - 1)
      } else {
        waiting.push(run)
      }
    }
  }

  runs = left
}

fn Parts.mark_open(edit self, runs: [Run]) {
  for run in runs { _ = @open.add(@joined.find(run.source)) }
}

// Marks each part that runs along a side more often one way than the other.
fn Parts.mark_unbalanced(edit self, side: [Run]) {
  if side is [a, b] and @joined.find(a.source) == @joined.find(b.source) { return }
  var named = side.map(run => Run { ..run, source: @joined.find(run.source) })
  named.sort_by(run => run.source)
  for own in named.chunks_by(run => run.source) {
    if not are_balanced(own) { @mark_open(own) }
  }
}

fn Parts.is_open(edit self, source: Int) -> Bool { @open.has(@joined.find(source)) }
