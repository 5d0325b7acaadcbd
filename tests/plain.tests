// Cases that were worked out by hand, so that the plain version can be trusted as a reference.

import ./planes { above_zero, right_of_zero }

type Spot = (F32, F32)

fn spot(vertex: Vertex<0>) -> Spot { (vertex.position[0], vertex.position[1]) }

fn clip_flat(corners: [Spot; 3], planes: [Plane]) -> Clipped<0> {
  vertices = corners.map(((x, y)) => Vertex<0> { position: [x, y, 0.0, 1.0], attributes: [] })
  clip(vertices, [0, 1, 2], planes)
}

// Lists the pieces' corners, and then each plane's edges.
fn describe(clipped: Clipped<0>) -> Text {
  pieces = clipped.pieces.map(piece => piece.corners.map(corner => "{spot(corner)}").join(" "))
  cuts = clipped.cuts.map(cut => cut.map(edge => "{spot(edge.from)} to {spot(edge.to)}").join(", "))
  "{pieces.join(", ")} | {cuts.join(" | ")}"
}

fn right_part(a: Spot, b: Spot, c: Spot) -> Text { describe(clip_flat([a, b, c], [right_of_zero])) }

test "a triangle on one side is kept or discarded whole" {
  expect right_part((1, 0), (2, 0), (1, 1)) == "(1, 0) (2, 0) (1, 1) | "
  expect right_part((-1, 0), (-1, 1), (-2, 0)) == " | "
}

test "one corner inside leaves one piece, and two leave two" {
  expect right_part((1, 0), (-3, 4), (-1, 0)) == "(0, 0) (1, 0) (0, 1) | (0, 1) to (0, 0)"
  expect right_part((-1, 0), (1, 0), (3, 4))
    == "(0, 0) (1, 0) (3, 4), (0, 0) (3, 4) (0, 1) | (0, 1) to (0, 0)"
}

test "corners on the plane make no empty pieces" {
  expect right_part((0, 0), (1, 0), (0, 1)) == "(0, 0) (1, 0) (0, 1) | "
  expect right_part((0, 0), (-1, 1), (-1, 0)) == " | "
  expect right_part((0, 1), (-1, 0), (1, 0)) == "(0, 0) (1, 0) (0, 1) | (0, 1) to (0, 0)"
}

test "a discarded triangle's edge in the plane is part of the cut" {
  expect right_part((0, 0), (0, 1), (-1, 0)) == " | (0, 1) to (0, 0)"
}

test "a later plane trims an earlier plane's edge" {
  clipped = clip_flat([(2, 0), (-2, 4), (-2, -4)], [right_of_zero, above_zero])
  expect describe(clipped) == "(2, 0) (0, 2) (0, 0) | (0, 2) to (0, 0) | (0, 0) to (2, 0)"
}
