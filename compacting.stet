// Leaves out the vertices that no triangle or cut edge of a result names.

part proofs/compacting

import ./clipper { Visible }
import ./flags { Flags, all_flags_keep_their_places, flag_of_rank }
import ./geometry { Edge, MissingVertex, Vertex }
import ./promises {
  are_picked, drawn, has_its_vertices, is_all_drawn, is_compacted, is_renumbered, names,
}
import ./sides { has_item }

// A vertex's place is one of these until it's been moved.
const unused: u32 = 0
const used: u32 = 1

pub fn compact<n>(edit visible: Visible<n>) fails MissingVertex {
  spec kept = drawn(old visible)

  claim never panics
  claim terminates
  claim succeeds == has_its_vertices(old visible)
  claim if fails problem {
    identical(visible, old visible)
      and problem.index >= visible.vertices.size
      and names(visible, problem.index)
  }

  claim if succeeds { is_compacted(visible, old visible) }

  var places = mark_used(visible)
  close_gaps(edit visible.vertices, edit places, proof_only(kept))

  for edit index in visible.indices { index = places[Int(index)] }
  renumber_cuts(edit visible.cuts, places, proof_only(kept))
}

fn mark_used<n>(visible: Visible<n>) -> List<u32> fails MissingVertex {
  claim never panics
  claim succeeds == has_its_vertices(visible)
  claim if fails problem {
    problem.index >= visible.vertices.size and names(visible, problem.index)
  }

  claim if succeeds {
    result.size == visible.vertices.size
      and every v in 0..result.size { (result[v] != unused) == names(visible, v) }
  }

  var places = List.filled(visible.vertices.size, unused)
  for done, index in visible.indices {
    invariant has_marks(places, visible, done, 0)

    mark(edit places, index)
  }

  // An edge may have no visible triangle beside it, or its own copy of a triangle's corner.
  for plane, cut in visible.cuts {
    invariant has_marks(places, visible, visible.indices.size, plane)

    for done, edge in cut {
      invariant has_marks(places, visible, visible.indices.size, plane)
      invariant are_marked(places, cut, done)

      mark(edit places, edge.from)
      mark(edit places, edge.to)
    }
  }

  places
}

inline fn mark(edit places: [u32], index: u32) fails MissingVertex {
  if index >= places.size { fail MissingVertex { index } }
  places[Int(index)] = used
}

// Moves the used vertices to the front, and replaces each one's mark with its new index.
fn close_gaps<n>(edit vertices: List<Vertex<n>>, edit places: [u32], kept: ProofOnly<Flags>) {
  proved require places.size == vertices.size,
    every v in 0..places.size { (places[v] != unused) == kept.has(v) },
    every v in 0..places.size {
      if kept.has(v) { v <= u32.max_value() }
    }

  claim never panics
  claim are_picked(vertices, old vertices, kept)
  claim every v in 0..places.size {
    if kept.has(v) { places[v] == kept.rank(v) }
  }

  var count = 0
  for at in 0..places.size {
    invariant count == kept.rank(at) and vertices.size == places.size
    invariant every v in 0..at {
      if kept.has(v) {
        places[v] == kept.rank(v) < count and has_item(vertices, kept.rank(v), (old vertices)[v])
      }
    }

    invariant every v in at..places.size {
      places[v] == (old places)[v] and identical(vertices[v], (old vertices)[v])
    }

    if places[at] == unused { continue }
    vertices[count] = vertices[at]
    places[at] = u32(count)
    count += 1
  }

  vertices.truncate(count)
}

fn renumber_cuts(edit cuts: [List<Edge>], places: [u32], kept: ProofOnly<Flags>) {
  proved require every p in 0..cuts.size {
    every i in 0..cuts[p].size {
      is_placed(places, cuts[p][i].from, kept) and is_placed(places, cuts[p][i].to, kept)
    }
  }

  claim never panics
  claim every p in 0..cuts.size { is_renumbered(cuts[p], (old cuts)[p], kept) }

  for edit cut in cuts { renumber_cut(edit cut, places, kept) }
}

inline fn renumber_cut(edit cut: [Edge], places: [u32], kept: ProofOnly<Flags>) {
  proved require every i in 0..cut.size {
    is_placed(places, cut[i].from, kept) and is_placed(places, cut[i].to, kept)
  }

  claim never panics
  claim is_renumbered(cut, old cut, kept)

  for edit edge in cut {
    edge = Edge { ..edge, from: places[Int(edge.from)], to: places[Int(edge.to)] }
  }
}
