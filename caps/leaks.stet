// Sets aside the parts of a mesh that have a gap where a plane passes. The cuts of the other parts
// all close, so it's known where those are solid.
//
// A closed part has to be told from an open one that touches it. Peeling from the free rims usually
// settles that. If it doesn't, triangles are joined into parts by one clue after another, and each
// part that closes is kept.

import ../geometry { Vertex }
import ./clues { Clue, join_by }
import ./crossing { Crosser, corners_of }
import ./loops { Step, Tracer }
import ./pool { Pool }
import ./runs { Run, add_runs, are_balanced, peel }

pub type Leaks {
  // The triangles that were set aside.
  pub readonly sources: Set<Int> = Set(),
  steps: List<Step> = [],
  tracer: Tracer = Tracer.new(),
}

pub fn Leaks.new() -> Leaks { Leaks {} }

pub fn Leaks.set_aside<n>(
  edit self,
  edit crossers: List<Crosser>,
  vertices: [Vertex<n>],
  indices: [u32],
  edit pool: Pool,
) {
  @sources.clear()
  if @are_closed(crossers) { return }

  var runs = List<Run>()
  for crosser in crossers {
    add_runs(edit runs, crosser.source, crosser.corners, crosser.crossed_sides, indices)
  }

  // The triangles along the cuts usually settle it, and the rest of the mesh is much slower to
  // join.
  var verdict = judge(runs, pool)
  if verdict.is_in_doubt {
    whole = judge(all_runs(vertices, indices, edit pool), pool)
    runs.retain(run => whole.open.has(run.source))
    verdict = judge(runs, pool)
  }

  @sources = verdict.open
  crossers.retain(crosser => not @sources.has(crosser.source))
}

// Whether each side that a plane crosses is run as often one way as the other.
fn Leaks.are_closed(edit self, crossers: [Crosser]) -> Bool {
  @steps.clear()
  for crosser in crossers {
    for k in 0..3 {
      if (crosser.crossed_sides >> k) & 1 == 1 {
        @steps.push(Step { from: crosser.corners[k], to: crosser.corners[(k + 1) % 3] })
      }
    }
  }

  @tracer.cancel(edit @steps)
  @steps.is_empty()
}

fn all_runs<n>(vertices: [Vertex<n>], indices: [u32], edit pool: Pool) -> List<Run> {
  var runs = List<Run>()
  for source in 0..indices.size / 3 {
    add_runs(edit runs, source, corners_of(source, vertices, indices, edit pool), 0b111, indices)
  }

  runs
}

// The triangles of the open parts, and whether a closed part may have been taken for some of them.
type Verdict { open: Set<Int>, is_in_doubt: Bool }

fn judge(take runs: List<Run>, pool: Pool) -> Verdict {
  var unsettled = runs, clues = Clue.all.reversed()
  loop {
    peeled = peel(unsettled)
    if peeled.left.chunks_by(run => run.points).all(side => are_balanced(side)) {
      return Verdict { open: Set.of(peeled.taken.map(run => run.source)), is_in_doubt: false }
    }

    clue = clues.pop()
      else return Verdict { open: Set.of(unsettled.map(run => run.source)), is_in_doubt: true }

    // Each clue starts afresh, so one that joined the wrong triangles can't mislead the next.
    var parts = join_by(clue, unsettled, peeled, pool)
    parts.mark_open(peeled.taken)
    for side in peeled.left.chunks_by(run => run.points) { parts.mark_unbalanced(side) }
    unsettled.retain(run => parts.is_open(run.source))
  }
}
