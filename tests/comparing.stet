// Compares the package's answer with the plain version's.

import clipper { Vertex, Visible }
import ./plain

// Unlike `==` on floats, bits tell 0 from -0, and make a NaN equal to itself.
pub fn bits<n>(vertex: Vertex<n>) -> List<u32> {
  vertex.position.map(x => x.bits()) + vertex.attributes.map(x => x.bits())
}

// Looks up the vertices that the package's indexes stand for.
pub fn spelled_out<n>(visible: Visible<n>) -> plain.Clipped<n> {
  require visible.indices.size == 3 * visible.sources.size

  pieces = List.filled_by(visible.sources.size, at => {
    found = visible.indices[3 * at..3 * at + 3].map(index => visible.vertices[Int(index)])
    plain.Piece { corners: [found[0], found[1], found[2]], source: visible.sources[at] }
  })

  cuts = visible.cuts.map(cut => cut.map(edge => plain.Segment {
    from: visible.vertices[Int(edge.from)],
    to: visible.vertices[Int(edge.to)],
    source: edge.source,
  }))

  plain.Clipped { pieces, cuts }
}

// Says where two answers first differ in any bit. The edges of a cut may be in any order.
pub fn difference<n>(actual: plain.Clipped<n>, expected: plain.Clipped<n>) -> Text? {
  if actual.pieces.size != expected.pieces.size {
    return "there are {actual.pieces.size} pieces, and not {expected.pieces.size}"
  }

  for at, piece in actual.pieces {
    if piece_bits(piece) != piece_bits(expected.pieces[at]) {
      return "piece {at} is {piece}, and not {expected.pieces[at]}"
    }
  }

  if actual.cuts.size != expected.cuts.size { return "there isn't one cut for each plane" }
  for plane, cut in actual.cuts {
    if cut_bits(cut) != cut_bits(expected.cuts[plane]) { return "plane {plane}'s edges differ" }
  }

  none
}

// Says where two of the package's results first differ, in any bit or in the order of any list.
pub fn exact_difference<n>(actual: Visible<n>, expected: Visible<n>) -> Text? {
  if actual.vertices.size != expected.vertices.size { return "the numbers of vertices differ" }
  for at, vertex in actual.vertices {
    if bits(vertex) != bits(expected.vertices[at]) { return "vertex {at} differs" }
  }

  if actual.indices != expected.indices { return "the indices differ" }
  if actual.sources != expected.sources { return "the sources differ" }
  if actual.cuts != expected.cuts { return "the cuts differ" }
  if actual.counts != expected.counts { return "the counts differ" }
  none
}

fn piece_bits<n>(piece: plain.Piece<n>) -> (Int, List<u32>) {
  (piece.source, piece.corners.flat_map(corner => bits(corner)))
}

fn cut_bits<n>(cut: [plain.Segment<n>]) -> List<(Int, List<u32>)> {
  cut.map(edge => (edge.source, bits(edge.from) + bits(edge.to))).sorted()
}
