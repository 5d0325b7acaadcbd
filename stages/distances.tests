import ../geometry { view_planes }

fn outside_of(planes: [Plane], position: [F32; 4]) -> List<u32> {
  var groups = List<PlaneGroup>()
  group_planes(planes, edit groups)
  groups.map(group => outside_bits(group.measure(position)))
}

fn outside_view(position: [F32; 4]) -> u32 {
  outside_of(view_planes(:minus_one_to_one), position)[0]
}

test outside_view {
  [0.0, 0.0, 0.0, 1.0]  => 0
  [2.0, -2.0, 2.0, 2.0] => 0
  [-3.0, 0.0, 0.0, 2.0] => 0b000001
  [3.0, 0.0, 0.0, 2.0]  => 0b000010
  [0.0, -3.0, 0.0, 2.0] => 0b000100
  [0.0, 3.0, 0.0, 2.0]  => 0b001000
  [0.0, 0.0, -3.0, 2.0] => 0b010000
  [0.0, 0.0, 3.0, 2.0]  => 0b100000
  [0.0, 0.0, 0.0, -1.0] => 0b111111
}

test "the near plane depends on the depth range" {
  expect outside_of(view_planes(:minus_one_to_one), [0.0, 0.0, -0.5, 1.0]) == [0]
  expect outside_of(view_planes(:zero_to_one), [0.0, 0.0, -0.5, 1.0]) == [0b010000]
}

test "a plane through a point keeps the side that its normal points to" {
  plane = Plane.through([1.0, 2.0, 3.0], [1.0, 1.0, -1.0])
  expect outside_of([plane], [1.0, 2.0, 3.0, 1.0]) == [0]
  expect outside_of([plane], [1.0, 2.0, 2.0, 1.0]) == [0]
  expect outside_of([plane], [1.0, 2.0, 4.0, 1.0]) == [1]
}

test "the ninth plane starts a second group, and no planes make one empty group" {
  walls = List.filled_by(10, i => Plane.through([F32(i), 0.0, 0.0], [1.0, 0.0, 0.0]))
  expect outside_of(walls, [6.5, 0.0, 0.0, 1.0]) == [0b1000_0000, 0b11]
  expect outside_of([], [6.5, 0.0, 0.0, 1.0]) == [0]
}
