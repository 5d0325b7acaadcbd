import ../tests/scenes { Arrangement, Scene }
import ./crossing { Crossers }
import ./pool { key }

// Nothing trims the last plane's cut, so it has to be the clip's.
fn expect_same_last_cut(scene: Scene) {
  var pool = Pool.new(), crossers = Crossers.new(), shapes = Shapes.new(), steps = List<Step>()
  crossers.find(scene.vertices, scene.indices, scene.planes, edit pool)
  shapes.load(crossers.all)
  for plane in scene.planes {
    steps.clear()
    pool.measure(plane)
    shapes.cut(edit pool, edit steps)
  }

  visible = scene.clipped()
  keys = visible.vertices.map(vertex => key(vertex.position))
  expected =
    (visible.cuts.last() else return).map(edge => (keys[Int(edge.to)], keys[Int(edge.from)]))
  actual = steps.map(step => (key(pool.position(step.from)), key(pool.position(step.to))))
  expect actual.filter(ends => ends.0 != ends.1).sorted()
    == expected.filter(ends => ends.0 != ends.1).sorted()
}

test "pieces are cut just as a clip cuts them" (seed: u64) {
  var scene = scenes.any_scene(seed)
  for edit vertex in scene.vertices { vertex.position[3] = 1.0 }
  expect_same_last_cut(scene)
}

test "so are polygons" (seed: u64, arrangement: Arrangement) {
  expect_same_last_cut(scenes.crowded_scene(seed, arrangement))
}
