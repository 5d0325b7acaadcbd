// Why a compacted result has nothing more to leave out, and the terms that the loops' proofs use.

part of compacting

spec fn is_marked(places: [u32], index: u32) -> Bool {
  index < places.size and places[Int(index)] != unused
}

spec fn are_marked(places: [u32], cut: [Edge], count: Int) -> Bool {
  every i in 0..min(count, cut.size) {
    is_marked(places, cut[i].from) and is_marked(places, cut[i].to)
  }
}

// Whether the vertices of the first few indices and cuts are marked, and none that isn't used.
spec fn has_marks<n>(places: [u32], visible: Visible<n>, indices: Int, cuts: Int) -> Bool {
  (every v in 0..places.size { places[v] == unused or names(visible, v) })
    and (every i in 0..min(indices, visible.indices.size) { is_marked(places, visible.indices[i]) })
    and every p in 0..min(cuts, visible.cuts.size) {
      are_marked(places, visible.cuts[p], visible.cuts[p].size)
    }
}

spec fn is_placed(places: [u32], index: u32, kept: Flags) -> Bool {
  index < places.size and places[Int(index)] == kept.rank(index)
}

pub proof fn leaves_all_drawn<n>(after: Visible<n>, before: Visible<n>) {
  require has_its_vertices(before), is_compacted(after, before)
  claim is_all_drawn(after)

  prove every v in 0..after.vertices.size { names(after, v) } by {
    stays_drawn(after, before, flag_of_rank(drawn(before), v, before.vertices.size))
  }
}

proof fn stays_drawn<n>(after: Visible<n>, before: Visible<n>, vertex: Int) {
  require is_compacted(after, before), drawn(before).has(vertex)
  claim names(after, drawn(before).rank(vertex))
}

pub proof fn all_drawn_is_unchanged<n>(after: Visible<n>, before: Visible<n>) {
  require has_its_vertices(before), is_compacted(after, before)
  claim if is_all_drawn(before) { identical(after, before) }

  if is_all_drawn(before) {
    all_flags_keep_their_places(drawn(before), before.vertices.size)
    prove identical(after.vertices, before.vertices)
    prove identical(after.indices, before.indices)
    prove every p in 0..before.cuts.size { identical(after.cuts[p], before.cuts[p]) }
  }
}
