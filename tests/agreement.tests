// The package gives the plain version's answers, bit for bit.

import clipper { Clipper, Counts, Plane, Vertex }
import random
import ./comparing { difference, exact_difference, spelled_out }
import ./meshes { any_number, any_vertex }
import ./plain
import ./scenes { Arrangement, Scene, any_scene }

fn expect_as_plain(edit reused: Clipper<4>, scene: Scene) {
  visible = reused.clip(scene.vertices, scene.indices, scene.planes)
  expected = plain.clip(scene.vertices, scene.indices, scene.planes)
  expect difference(spelled_out(visible), expected) == none
  expect visible.counts == counted(scene)

  // What the clipper did before doesn't even change the order of the vertices or the edges.
  fresh = scene.clipped()
  expect exact_difference(visible, fresh) == none

  inside = scene.vertices.filter(vertex => not scene.planes.any(plane => is_outside(vertex, plane)))
  expect visible.vertices.starts_with(inside)
}

fn is_outside(vertex: Vertex<4>, plane: Plane) -> Bool {
  [x, y, z, w] = vertex.position
  (plane.x * x + plane.y * y) + (plane.z * z + plane.w * w) < 0.0
}

// The counts that NOTES.md describes.
fn counted(scene: Scene) -> Counts {
  var counts = Counts {}
  for triangle in scene.indices.chunks(3) {
    corners = triangle.map(index => scene.vertices[Int(index)])
    outside = scene.planes.map(plane => corners.count(corner => is_outside(corner, plane)))
    if outside.all(count => count == 0) {
      counts.kept += 1
    } else if outside.first_items(31).has(3) {
      counts.discarded += 1
    } else {
      counts.crossing += 1
    }
  }

  counts
}

test "small scenes, one after another in the same clipper" (first: u64, second: u64) {
  var reused = Clipper<4>.new()
  expect_as_plain(edit reused, any_scene(first))
  expect_as_plain(edit reused, any_scene(second))
}

test "triangles that many planes cross, among others" (seed: u64, arrangement: Arrangement) {
  var reused = Clipper<4>.new()
  expect_as_plain(edit reused, any_scene(seed))
  expect_as_plain(edit reused, scenes.crowded_scene(seed, arrangement))
}

// Here the box around a mesh is often clear of every plane, or only just not.
test "scenes that are shrunk and moved" (seed: u64) {
  var rng = random.new(seed), reused = Clipper<4>.new(), scene = any_scene(seed)
  scale = [F32(0), 1e-7, 0.01, 0.2][rng.below(4)]
  place = List.filled_by(3, _ => F32(rng.between(-3, 3)) / 2.0)
  expect_as_plain(edit reused, scene)
  for edit vertex in scene.vertices {
    for k in 0..3 { vertex.position[k] = place[k] + scale * vertex.position[k] }
  }

  expect_as_plain(edit reused, scene)
}

// The first vertex is a corner of the mesh's box, and the plane goes through it. So rounding alone
// decides whether the mesh is wholly on one side, and every stage has to round the same way.
test "a mesh that touches a plane with a corner of its box" (seed: u64) {
  var rng = random.new(seed), reused = Clipper<4>.new()
  for _ in 0..20 {
    corner = [any_number(edit rng, 2.0), any_number(edit rng, 2.0), any_number(edit rng, 2.0)]
    normal = [any_number(edit rng, 1.0), any_number(edit rng, 1.0), any_number(edit rng, 1.0)]
    side: F32 = if rng.chance(0.5) { 1.0 } else { -1.0 }
    var vertices = List.filled(3, any_vertex<4>(edit rng, corner, [0; 3]))
    for edit vertex in vertices[1..] {
      for k in 0..3 { vertex.position[k] += side * normal[k] * F32(rng.float()) }
    }

    planes = List.filled(rng.below(10), Plane { x: 0.0, y: 0.0, z: 0.0, w: 1.0 })
      + [Plane.through(corner, normal)]
    expect_as_plain(edit reused, Scene { vertices, indices: [0, 1, 2], planes })
  }
}

test "scenes of several batches" {
  var rng = random.new(1), reused = Clipper<4>.new()
  mesh = match each(0..3) {
    0 => meshes.torus(edit rng, 29)
    1 => meshes.scattered<4>(edit rng, 1024, 1.2, 0.2)
    else => meshes.scattered<4>(edit rng, 1025, 0.5, 2.0)
  }

  expect_as_plain(edit reused, Scene(mesh, clipper.view_planes(:minus_one_to_one)))
}

// The lists of a large result keep their old items until they're overwritten.
test "meshes that are shared among threads, with small ones in between" {
  var rng = random.new(2), reused = Clipper<4>.new()
  large = if each(true, false) {
    meshes.torus(edit rng, 92)
  } else {
    meshes.scattered<4>(edit rng, 8300, 1.2, 0.05)
  }

  view = clipper.view_planes(:minus_one_to_one).list()
  for planes in [view[..1].list(), view, []] {
    expect_as_plain(edit reused, Scene(large, planes))
    expect_as_plain(edit reused, any_scene(u64(planes.size)))
  }
}
