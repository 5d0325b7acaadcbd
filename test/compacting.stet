// Compacts large results in a built program, in a clipper whose threads then write over them, and
// compares them with the plain version's.

import clipper { Clipper }
import random
import ../tests/comparing { exact_difference }
import ../tests/meshes
import ../tests/plain

data Wrong { triangles: Int, what: Text }

fn main() {
  var rng = random.new(1), reused = Clipper<4>.new()
  mesh = meshes.scattered<4>(edit rng, 1_000_000, 1.3, 0.1)
  planes = clipper.view_planes(:minus_one_to_one)
  for triangles in [500_000, 10_000, 1_000_000] {
    indices = mesh.indices.last_items(3 * triangles)
    fresh = clipper.clip(mesh.vertices, indices, planes)
    edit visible = reused.clip(mesh.vertices, indices, planes)
    if exact_difference(visible, fresh) is some(what) { fail Wrong { triangles, what } }

    // It takes milliseconds, and would take minutes if it grew with the square of the size.
    start = Clock.monotonic()
    visible.compact()
    took = Clock.monotonic() - start
    if took > 2s { fail Wrong { triangles, what: "it took {took}" } }

    expected = plain.compacted(fresh)
    if exact_difference(visible, expected) is some(what) { fail Wrong { triangles, what } }
  }
}
