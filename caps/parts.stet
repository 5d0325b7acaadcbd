// Triangles that have been joined into parts, and which of those parts are open.

import graph { UnionFind }
import ./runs { Run }

// A part is named by the lowest source among its triangles.
pub type Parts { joined: UnionFind, open: Set<Int> = Set() }

// Each triangle starts as a part by itself.
pub fn Parts.new() -> Parts { Parts { joined: UnionFind.new() } }

pub fn Parts.join(edit self, source: Int, other: Int) { _ = @joined.union(source, other) }

// Returns the part that each of the first `count` triangles is in now.
pub fn Parts.of_each(self, count: Size) -> List<Size> { @joined.labels(count) }

pub fn Parts.is_open(edit self, source: Int) -> Bool { @open.has(@joined.find(source)) }

pub fn Parts.mark_open(edit self, runs: [Run]) {
  for run in runs { _ = @open.add(@joined.find(run.source)) }
}

// One part's run along a side.
type PartRun { part: Int, is_forward: Bool }

// Marks each part that runs along a side more often one way than the other. The side mustn't be a
// free rim.
pub fn Parts.mark_unbalanced(edit self, side: [Run]) {
  if side is [a, b] and @joined.find(a.source) == @joined.find(b.source) { return }
  var runs = side.map(run => PartRun { part: @joined.find(run.source), is_forward: run.is_forward })
  runs.sort_by(run => run.part)
  for own in runs.chunks_by(run => run.part) {
    if 2 * own.count(run => run.is_forward) != own.size { _ = @open.add(own[0].part) }
  }
}
