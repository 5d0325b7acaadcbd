import clipper { Edge }

test "a difference in any one part is noticed, down to the sign of a zero" {
  point = Vertex<1> { position: [0.0, 1.0, 2.0, 1.0], attributes: [0.0] }
  expected = plain.Clipped {
    pieces: [plain.Piece { corners: [point, point, point], source: 0 }],
    cuts: [[plain.Segment { from: point, to: point, source: 0 }]],
  }

  var actual = copy expected
  expect difference(actual, expected) is none

  match each(0..7) {
    0 => actual.pieces.clear()
    1 => actual.pieces[0].source = 1
    2 => actual.pieces[0].corners[2].position[0] = -0.0
    3 => actual.pieces[0].corners[1].attributes[0] = -0.0
    4 => actual.cuts.clear()
    5 => actual.cuts[0][0].source = 1
    else => actual.cuts[0][0].to.position[0] = -0.0
  }

  expect difference(actual, expected) is not none
}

test "an exact comparison notices any part, and the order of the edges" {
  point = Vertex<1> { position: [0.0, 1.0, 2.0, 1.0], attributes: [F32.nan()] }
  expected = Visible {
    vertices: [point, point],
    indices: [0, 1, 1],
    sources: [0],
    cuts: [[Edge { from: 0, to: 1, source: 0 }, Edge { from: 1, to: 0, source: 0 }]],
  }

  var actual = copy expected
  expect exact_difference(actual, expected) is none

  match each(0..6) {
    0 => actual.vertices.push(point)
    1 => actual.vertices[1].position[0] = -0.0
    2 => actual.indices[1] = 0
    3 => actual.sources[0] = 1
    4 => actual.cuts[0].reverse()
    else => actual.counts.discarded = 1
  }

  expect exact_difference(actual, expected) is not none
}
