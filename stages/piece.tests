fn turned(outside: CornerMask) -> Piece {
  lone_corner_first([1, 2, 3, 70, 10, 20, 30, 80], outside)
}

test turned {
  0b001 => [1, 2, 3, 70, 10, 20, 30, 80]
  0b110 => [1, 2, 3, 70, 10, 20, 30, 80]
  0b010 => [2, 3, 1, 70, 20, 30, 10, 80]
  0b101 => [2, 3, 1, 70, 20, 30, 10, 80]
  0b100 => [3, 1, 2, 70, 30, 10, 20, 80]
  0b011 => [3, 1, 2, 70, 30, 10, 20, 80]
}
