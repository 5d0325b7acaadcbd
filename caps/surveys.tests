import ./loops { around }

const upward = Plane { x: 0.0, y: 0.0, z: 1.0, w: 0.0 }

// Each rectangle is given by its left, bottom, right and top. Returns whether each is in a tangle.
fn surveyed(rectangles: [[F32; 4]], survey: Survey) -> List<Bool> {
  var pool = Pool.new(), border = List<Step>()
  for [left, bottom, right, top] in rectangles {
    corners = [(left, bottom), (right, bottom), (right, top), (left, top)]
    border.extend(around(corners.map(((x, y)) => pool.at([x, y, 0.0, 1.0]))))
  }

  find_tangled(border, survey, upward, pool).chunks(4).map(steps => steps.has(true))
}

test "a bar is in a tangle once a third one crosses it, and those that cross it aren't" {
  count = each(2, 3)
  across = List.filled_by(count, k => [F32(2 * k + 1), -1, F32(2 * k + 2), 2])
  expect surveyed(across + [[0, 0, 9, 1]], :crossings) == List.filled(count, false) + [count == 3]
}

test "of squares inside each other, the fifth is the first that's in a tangle" {
  squares = List.filled_by(6, k => [F32(k), F32(k), F32(20 - k), F32(20 - k)])
  expect surveyed(squares, :layers) == [false, false, false, false, true, true]
  expect not surveyed(squares, :crossings).has(true)
}

test "boxes that only stand along one side of another aren't in a tangle" {
  row = List.filled_by(10, k => [F32(2 * k + 1), 1, F32(2 * k + 2), 2])
  expect not surveyed(row + [[0, 0, 30, 1]], each(Survey.all)).has(true)
}
