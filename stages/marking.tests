// Wall k keeps the vertices whose x is at least k.
fn walls(count: Size) -> List<Plane> {
  List.filled_by(count, k => Plane.through([F32(k), 0.0, 0.0], [1.0, 0.0, 0.0]))
}

// Returns the marks of vertices along the x axis, and the x of each one that was copied.
fn marked(xs: [F32], planes: [Plane]) -> (Marks, List<F32>) {
  vertices = xs.map(x => Vertex<0> { position: [x, 0.0, 0.0, 1.0], attributes: [] })
  var marks = Marks.new(), inside = List<Vertex<0>>()
  marks.mark(vertices, planes, edit inside)
  (marks, inside.map(vertex => vertex.position[0]))
}

test "marks say which planes a vertex is outside of, or else its index in the output" {
  (marks, inside) = marked([5.0, -1.0, 1.0, 0.5], walls(2))
  expect marks.layer(0) == [0, 0b11, 0, 0b10]
  expect marks.rank(0) == 0 and marks.rank(2) == 1
  expect inside == [5.0, 1.0]
}

test "planes after the first 31 share a bit" {
  (marks, inside) = marked([29.5, 30.5, 38.5, 39.0, 22.5], walls(40))
  expect marks.layer(2) == [0, 0, 0, 0, 0x80]
  expect marks.layer(3) == [0xc0, 0x80, 0x80, 0, 0xff]
  expect inside == [39.0]
}

test "indexes run on through blocks that are inside, outside and mixed" {
  xs = List.filled_by(4 * block_size + each(0, 3, 16, 63), i => {
    is_inside = [true, false, i % 3 == 0, true, i % 2 == 0][i / block_size]
    F32(if is_inside { i } else { -1 })
  })

  (marks, inside) = marked(xs, walls(1))
  expect inside == xs.filter(x => x >= 0.0)
  for i, x in xs {
    expect marks.layer(0)[i] == u8(x < 0.0)
    expect x < 0.0 or inside[Int(marks.rank(u32(i)))] == x
  }
}

test "the first position that isn't finite is named, even with no planes" {
  var xs = List.filled(4 * block_size + 9, F32(1))
  xs[4 * block_size + 2] = each(F32.nan(), F32.infinity(), -F32.infinity())
  xs[4 * block_size + 5] = F32.nan()
  expect marked(xs, walls(each(0, 1, 9))) fails :bad_position(258)
}

test "a distance that overflows is refused" {
  expect marked([1.0, 1e30], [Plane { x: 1e30, y: 0.0, z: 0.0, w: 0.0 }]) fails :bad_position(1)
}

test "distances that are only too large to add up are accepted" {
  expect marked(List.filled(40, F32.max_value()), walls(2)).1.size == 40
}

test "indexes and faults are counted on from one wave to the next" {
  var xs =
    List.filled_by(wave_size + stretch_size + 5, i => F32(if i % 1000 < 700 { i } else { -1 }))
  (marks, inside) = marked(xs, walls(1))
  expect inside == xs.filter(x => x >= 0.0)
  expect inside[Int(marks.rank(266_100))] == 266_100.0

  xs[266_242] = F32.nan()
  expect marked(xs, walls(1)) fails :bad_position(266_242)
}
