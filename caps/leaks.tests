import ../tests/scenes { Scene }
import ../tests/solids { add_face, at_most, cube, seamed_box, together, welded }
import ./crossing { Crossers }

// Puts a closed cube before or after an open part, with seams, with vertices of their own, or with
// shared ones. All of the open part that's cut has to be set aside, and none of the cube.
fn expect_told_apart(open: Scene) {
  is_cube_first = each(true, false)
  var parts = [seamed_box([0; 3], [2; 3]), open].list()
  if not is_cube_first { parts.reverse() }
  scene = each(together(parts), together(parts.map(welded)), welded(together(parts)))

  var pool = Pool.new(), crossers = Crossers.new(), leaks = Leaks.new()
  crossers.find(scene.vertices, scene.indices, [at_most(2, 1)], edit pool)
  first = if is_cube_first { 0 } else { open.indices.size / 3 }
  sources = crossers.all.map(crosser => crosser.source)
  leaks.set_aside(edit crossers.all, scene.vertices, scene.indices, edit pool)

  expect leaks.sources.keys() == sources.filter(source => not (first <= source < first + 12))
  expect crossers.all.size == 8
}

test "a box with a side missing is set aside, wherever it touches a cube" {
  [x, y]: [F32; 2] = each([3, 0], [2, 2], [2, 0])
  expect_told_apart(seamed_box([x, y, 0], [x + 2, y + 2, 2], without: 3))
}

test "so are flaps on a cube's edges" {
  var flaps = solids.empty()
  add_face(edit flaps, [[0, 0, 0], [0, 0, 2], [-1, -1, 2], [-1, -1, 0]])
  add_face(edit flaps, [[2, 2, 0], [3, 3, 0], [3, 3, 2], [2, 2, 2]])
  expect_told_apart(flaps)
}

// Its cut has no loose end, and closes as well as the cube's does.
test "so is a wall through a cube, from one edge to another" {
  var wall = solids.empty()
  add_face(edit wall, [[0, 0, 0], [0, 0, 2], [2, 2, 2], [2, 2, 0]])
  expect_told_apart(wall)
}

test "a gap that no plane passes through doesn't matter" {
  scene = seamed_box([0; 3], [2; 3], without: 2)
  var pool = Pool.new(), crossers = Crossers.new(), leaks = Leaks.new()
  crossers.find(scene.vertices, scene.indices, [at_most(2, 1)], edit pool)
  leaks.set_aside(edit crossers.all, scene.vertices, scene.indices, edit pool)
  expect leaks.sources.is_empty()
}
