import ../geometry { Plane }
import ../tests/plain
import ../tests/planes { above_zero, right_of_zero }
import ./distances { group_planes }

type Way = in_pieces | as_polygon

// Gives a cutter one triangle, even if sorting would have kept or discarded it, or the other cutter
// would have had it.
fn cut_triangle(corners: [Vertex<1>; 3], planes: [Plane], way: Way) -> plain.Clipped<1> {
  var groups = List<PlaneGroup>(), marks = Marks.new()
  group_planes(planes, edit groups)
  var vertices = List<Vertex<1>>()
  marks.mark(corners, planes, edit vertices)

  var cutter = Cutter<1>.new(), polygon_cutter = PolygonCutter<1>.new(), made = Made<1>.new()
  made.clear(vertices.size)
  match way {
    :in_pieces => cutter.cut([0], corners, [0, 1, 2], marks, groups, edit made)
    :as_polygon => polygon_cutter.cut(0, corners, [0, 1, 2], marks, groups, edit made)
  }

  vertices.extend(made.points.items())

  pieces = made.pieces.items().map((Triangle { corners: [a, b, c], source }) => {
    plain.Piece { corners: [vertices[Int(a)], vertices[Int(b)], vertices[Int(c)]], source }
  })

  var cuts = List.filled(planes.size, List<plain.Segment<1>>())
  for (plane, edge) in made.edges { cuts[plane].push(segment(edge, vertices)) }
  plain.Clipped { pieces, cuts }
}

fn segment(edge: Edge, vertices: [Vertex<1>]) -> plain.Segment<1> {
  plain.Segment { from: vertices[Int(edge.from)], to: vertices[Int(edge.to)], source: edge.source }
}

fn in_any_order(segments: [plain.Segment<1>]) -> List<Text> { segments.map(s => "{s}").sorted() }

fn expect_as_plain(corners: [Vertex<1>; 3], planes: [Plane]) {
  way = each(Way.all)
  actual = cut_triangle(corners, planes, way)
  expected = plain.clip(corners, [0, 1, 2], planes, if way is :in_pieces { planes.size } else { 0 })
  expect actual.pieces == expected.pieces
  expect actual.cuts.map(in_any_order) == expected.cuts.map(in_any_order)
}

// Corner k is outside, on or inside each of the two planes.
fn any_corner(k: Int) -> Vertex<1> {
  x = each(-1, 0, 1) * (k + 1)
  y = each(-1, 0, 1) * (7 - 2 * k)
  Vertex { position: [F32(x), F32(y), F32(k * k), 1.0], attributes: [F32(k)] }
}

test "every way that three corners can lie against two planes is cut as the plain version does" {
  expect_as_plain([any_corner(0), any_corner(1), any_corner(2)], [right_of_zero, above_zero])
}

test "pieces and cut edges carry over from one group of planes to the next" {
  corners = [
    Vertex<1> { position: [-3.0, -1.0, 0.0, 1.0], attributes: [0.0] },
    Vertex<1> { position: [3.0, -1.0, 0.0, 1.0], attributes: [1.0] },
    Vertex<1> { position: [0.0, 4.0, 0.0, 1.0], attributes: [2.0] },
  ]

  circle = List.filled_by(each(8, 9, 16, 40), k => {
    angle = F32(k) * 2.4
    Plane { x: angle.cos(), y: angle.sin(), z: 0.0, w: 1.1 }
  })

  expect_as_plain(corners, circle)
}

// No mesh is known to do this, but nothing shows that rounding can't.
test "a dented polygon has a cut edge for each time that it leaves the plane" {
  spots: [(F32, F32); 5] = [(0, 1), (0, -1), (2, 1), (4, -1), (4, 3)]
  corners = spots.map(((x, y)) => Vertex<0> { position: [x, y, 0.0, 1.0], attributes: [] })
  var groups = List<PlaneGroup>(), cutter = PolygonCutter<0>.new()
  group_planes([above_zero], edit groups)
  cutter.points.clear(corners.size, proof_only(Sides.of(corners, [above_zero])))
  for corner in corners {
    cutter.outline.push(cutter.points.add_corner(corner, 0, groups[0]).id)
  }

  cutter.cut_by(groups[0], 0, 0, 0, proof_only(1))
  expect cutter.outline == [0, 5, 6, 2, 7, 8, 4]
  expect cutter.cut_edges.items().map(edge => (edge.from, edge.to)) == [(5, 6), (7, 8)]
}
