import ../geometry { Plane }
import ./distances { group_planes }

// Wall k keeps the vertices whose x is at least k.
fn walls(count: Size) -> List<Plane> {
  List.filled_by(count, k => Plane.through([F32(k), 0.0, 0.0], [1.0, 0.0, 0.0]))
}

// Returns the marks of vertices along the x axis, and the x of each one that was copied.
fn marked(xs: [F32], planes: [Plane]) -> (List<u32>, List<F32>) {
  vertices = xs.map(x => Vertex<0> { position: [x, 0.0, 0.0, 1.0], attributes: [] })
  var groups = List<PlaneGroup>(), marks = List.filled(xs.size, u32(7)), inside = copy vertices
  group_planes(planes, edit groups)
  mark_vertices(vertices, groups, edit marks, edit inside)
  (marks, inside.map(vertex => vertex.position[0]))
}

test "a mark is an index in the output, or the planes that the vertex is outside of" {
  (marks, inside) = marked([5.0, -1.0, 1.0, 0.5], walls(2))
  expect marks == [0, outside_flag | 0b11, 1, outside_flag | 0b10]
  expect inside == [5.0, 1.0]
}

test "planes after the first 31 only set the flag" {
  (marks, _) = marked([29.5, 30.5, 38.5, 39.0], walls(40))
  expect marks == [outside_flag | (1 << 30), outside_flag, outside_flag, 0]
}

test "indexes run on through batches that are inside, outside and mixed" {
  xs = List.filled_by(4 * batch_size + 3, i => {
    is_inside = [true, false, i % 3 == 0, true, i % 2 == 0][i / batch_size]
    F32(if is_inside { i } else { -1 })
  })

  (marks, inside) = marked(xs, walls(1))
  expect inside == xs.filter(x => x >= 0.0)
  for i, x in xs {
    expect if x < 0.0 { marks[i] == outside_flag | 1 } else { inside[Int(marks[i])] == x }
  }
}

test "the first position that isn't finite is named, even with no planes" {
  var xs = List.filled(batch_size + 9, F32(1))
  xs[batch_size + 2] = each(F32.nan(), F32.infinity(), -F32.infinity())
  xs[batch_size + 5] = F32.nan()
  expect marked(xs, walls(each(0, 1, 9))) fails :bad_position(258)
}

test "a distance that overflows is refused" {
  expect marked([1.0, 1e30], [Plane { x: 1e30, y: 0.0, z: 0.0, w: 0.0 }]) fails :bad_position(1)
}
