// Leaves out the vertices that no triangle or cut edge of a result names.

import ./clipper { Visible }
import ./geometry { MissingVertex, Vertex }

// A vertex's place is one of these until it's been moved.
const unused: u32 = 0
const used: u32 = 1

pub fn compact<n>(edit visible: Visible<n>) fails MissingVertex {
  var places = mark_used(visible)
  close_gaps(edit visible.vertices, edit places)

  for edit index in visible.indices { index = places[Int(index)] }
  for edit cut in visible.cuts {
    for edit edge in cut {
      edge.from = places[Int(edge.from)]
      edge.to = places[Int(edge.to)]
    }
  }
}

fn mark_used<n>(visible: Visible<n>) -> List<u32> fails MissingVertex {
  var places = List.filled(visible.vertices.size, unused)
  for index in visible.indices { mark(edit places, index) }

  // An edge may have no visible triangle beside it, or its own copy of a triangle's corner.
  for cut in visible.cuts {
    for edge in cut {
      mark(edit places, edge.from)
      mark(edit places, edge.to)
    }
  }

  places
}

inline fn mark(edit places: [u32], index: u32) fails MissingVertex {
  if index >= places.size { fail MissingVertex { index } }
  places[Int(index)] = used
}

// Moves the used vertices to the front, and replaces each one's mark with its new index.
fn close_gaps<n>(edit vertices: List<Vertex<n>>, edit places: [u32]) {
  var count = 0
  for at in 0..places.size {
    if places[at] == unused { continue }
    vertices[count] = vertices[at]
    places[at] = u32(count)
    count += 1
  }

  vertices.truncate(count)
}
