// A triangle that's being cut, laid out as one vector, and the shuffles that rotate it.

import ./queues { lanes }

// Lanes 0 to 2 are the corners' points, and lanes 4 to 6 are those points' outside bits.
pub type Piece = [u32; lanes]

pub const first_bits_lane = 4

// The number of the triangle that the piece came from.
pub const source_lane = 3

// The piece that comes after this one in the output.
pub const next_lane = 7

// A bit for each corner that's outside a plane.
pub type CornerMask = u32 where it < 8

// A crossing triangle has a lone corner, on the other side of the plane from the other two. For
// each mask, this has the shuffle that brings that corner to the front. They're all rotations,
// since a swap would turn the triangle over.
const shuffles: [Piece; 8] = [
  [0, 1, 2, 3, 4, 5, 6, 7],  // No corner is outside.
  [0, 1, 2, 3, 4, 5, 6, 7],  // Only corner 0 is outside.
  [1, 2, 0, 3, 5, 6, 4, 7],  // Only corner 1 is outside.
  [2, 0, 1, 3, 6, 4, 5, 7],  // Only corner 2 is inside.
  [2, 0, 1, 3, 6, 4, 5, 7],  // Only corner 2 is outside.
  [1, 2, 0, 3, 5, 6, 4, 7],  // Only corner 1 is inside.
  [0, 1, 2, 3, 4, 5, 6, 7],  // Only corner 0 is inside.
  [0, 1, 2, 3, 4, 5, 6, 7],  // Every corner is outside.
]

pub spec fn is_turned_by(turned: Piece, piece: Piece, steps: Int) -> Bool {
  every k in 0..3 {
    turned[k] == piece[(k + steps) % 3]
      and turned[first_bits_lane + k] == piece[first_bits_lane + (k + steps) % 3]
  }
}

spec fn is_lone(corner: Int, outside: CornerMask) -> Bool {
  outside == 1 << corner or outside == 7 - (1 << corner)
}

// Rotates a piece into the standard case, which has its lone corner first.
pub inline fn lone_corner_first(piece: Piece, outside: CornerMask) -> Piece {
  claim every corner in 0..3 {
    if is_lone(corner, outside) { is_turned_by(result, piece, corner) }
  }

  // Whatever the mask, the piece isn't turned over, and it keeps its source and its place.
  claim any steps in 0..3 { is_turned_by(result, piece, steps) }
  claim result[source_lane] == piece[source_lane] and result[next_lane] == piece[next_lane]

  shuffle = shuffles[Int(outside)]
  var turned = [u32(0); lanes]
  for k in 0..lanes { turned[k] = piece[Int(shuffle[k] & 7)] }
  turned
}
