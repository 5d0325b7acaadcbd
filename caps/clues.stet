// Ways to guess which triangles make one part, where peeling can't tell closed parts from open
// ones. A wrong guess only leaves a part that doesn't close, so it never bridges a gap.

import graph { UnionFind }
import ./parts { Parts }
import ./pool { Pool }
import ./runs { Peeled, Run, are_balanced, is_free_rim }
import ./wedges { are_folded, volume_from, wedges }

// They go from the surest to the least sure.
// - `indexes`: triangles that use the same two vertices for a side belong together.
// - `wedges`: so do those that enclose a solid between them, around a side.
// - `order`: so do those that are near each other in the mesh.
pub type Clue = indexes | wedges | order

// `runs` are in their sources' order, and `peeled` is what peeling made of them.
pub fn join_by(clue: Clue, runs: [Run], peeled: Peeled, pool: Pool) -> Parts {
  var parts = Parts.new()
  match clue {
    :indexes => join_by_indexes(edit parts, peeled.left, pool)
    :wedges => join_by_wedges(edit parts, peeled.left, pool)
    :order => join_by_order(edit parts, runs)
  }

  parts
}

// This finds a part that has vertices of its own and no seams, whatever it touches. The runs have
// to be sorted by side.
fn join_by_indexes(edit parts: Parts, runs: [Run], pool: Pool) {
  for side in runs.chunks_by(run => run.points) {
    if side is [a, b] {
      if a.indexes == b.indexes { parts.join(a.source, b.source) }
      continue
    }

    for same in side.sorted_by(run => run.indexes).chunks_by(run => run.indexes) {
      // The faces between two solids would close by themselves, and leave both without one.
      if same is [a, b] and are_balanced(same) and not are_folded(a, b, pool) {
        parts.join(a.source, b.source)
      }
    }
  }
}

// This finds each solid that has at most one side that isn't balanced, even if its neighbors have
// more. The runs have to be sorted by side.
fn join_by_wedges(edit parts: Parts, runs: [Run], pool: Pool) {
  // Solids that are connected by their sides are taken to wind the same way.
  var clusters = UnionFind.new(), volumes = Map<Int, F64>()
  for run in runs { _ = clusters.union(run.points.0, run.points.1) }
  for run in runs {
    origin = clusters.find(run.points.0)
    volumes.get_or_insert(origin, 0.0) += volume_from(origin, run, pool)
  }

  for side in runs.chunks_by(run => run.points) {
    if not are_balanced(side) { continue }
    volume = volumes.get(clusters.find(side[0].points.0)) else panic("each cluster was measured")
    for (first, second) in wedges(side, volume < 0.0, pool) { parts.join(first, second) }
  }
}

// This is the last resort, for a closed part that shares several sides with open ones. It's given
// the peeled triangles too, so that what peeling left of an open part can be joined to the rest.
fn join_by_order(edit parts: Parts, runs: [Run]) {
  // The plain joins come first, to leave less to guess. `join_by_indexes` made some of them, but
  // those aren't kept, and it skipped the peeled triangles and those that lie against each other.
  var left = copy runs
  pair_off(edit parts, edit left, :lone_pairs, run => run.indexes)
  pair_off(edit parts, edit left, :lone_pairs, run => run.points)

  // A part that closes a side by itself needs no other there. Only the rest go by their order.
  part_of = parts.of_each(1 + (runs.last()?.source else 0))
  pair_off(edit parts, edit left, :any_balanced, run => (run.points, part_of[run.source]))
  pair_off(edit parts, edit left, :any_balanced, run => run.points)

  // `peel` takes one triangle at a time, and stops at a side that's still run both ways. Here a
  // free rim takes its whole part away, and then the sides that it shared may balance.
  for side in left.chunks_by(run => run.points) {
    if is_free_rim(side) { parts.mark_open(side) }
  }

  left.retain(run => not parts.is_open(run.source))
  pair_off(edit parts, edit left, :any_balanced, run => run.points)
}

// Which groups of runs to pair off. Either kind has as many runs one way as the other.
type Groups = lone_pairs | any_balanced

// Sorts the runs into groups by a key, and removes the wanted groups. Within one, opposite runs are
// matched as brackets are, in their sources' order, and their triangles are joined.
fn pair_off<K: Ordered + Equal + Plain>(
  edit parts: Parts,
  edit runs: List<Run>,
  wanted: Groups,
  key: fn(Run) -> K,
) {
  runs.sort_by(run => (key(run), run.source))
  var left = List<Run>(), waiting = List<Run>()
  for group in runs.chunks_by(run => key(run)) {
    if (wanted is :lone_pairs and group.size > 2) or not are_balanced(group) {
      left.extend(group)
      continue
    }

    for run in group {
      if waiting.last() is some(other) and other.is_forward != run.is_forward {
        parts.join(other.source, run.source)
        waiting.truncate(waiting.size - 1)
      } else {
        waiting.push(run)
      }
    }
  }

  runs = left
}
