// The package gives the plain version's answers, bit for bit.

import clipper { Clipper }
import random
import ./comparing { difference, spelled_out }
import ./plain
import ./scenes { Scene, any_scene }

fn expect_as_plain(edit reused: Clipper<4>, scene: Scene) {
  visible = reused.clip(scene.vertices, scene.indices, scene.planes)
  expected = plain.clip(scene.vertices, scene.indices, scene.planes)
  expect difference(spelled_out(visible), expected) == none
}

test "small scenes, one after another in the same clipper" (first: u64, second: u64) {
  var reused = Clipper<4>.new()
  expect_as_plain(edit reused, any_scene(first))
  expect_as_plain(edit reused, any_scene(second))
}

test "scenes of several batches" {
  var rng = random.new(1), reused = Clipper<4>.new()
  var scene = match each(0..3) {
    0 => scenes.torus(edit rng, 29)
    1 => scenes.scattered(edit rng, 1024, 1.2, 0.2)
    else => scenes.scattered(edit rng, 1025, 0.5, 2.0)
  }

  scene.planes = clipper.view_planes(:minus_one_to_one).list()
  expect_as_plain(edit reused, scene)
}

// The lists of a large result keep their old items until they're overwritten.
test "meshes that are shared among threads, with small ones in between" {
  var rng = random.new(2), reused = Clipper<4>.new()
  large = if each(true, false) {
    scenes.torus(edit rng, 92)
  } else {
    scenes.scattered(edit rng, 8300, 1.2, 0.05)
  }

  view = clipper.view_planes(:minus_one_to_one).list()
  for planes in [view[..1].list(), view, []] {
    expect_as_plain(edit reused, Scene { ..large, planes })
    expect_as_plain(edit reused, any_scene(u64(planes.size)))
  }
}
