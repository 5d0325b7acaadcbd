// Clips a mesh of a million triangles in a built program, and compares it with the plain version.

import clipper
import random
import ../tests/comparing { difference, spelled_out }
import ../tests/meshes
import ../tests/plain
import ../tests/scenes

fn main() -> u8 {
  var rng = random.new(1)
  mesh = meshes.torus(edit rng, 708)
  planes = clipper.view_planes(:zero_to_one).list() + scenes.any_planes(edit rng, 3)
  visible = clipper.clip(mesh.vertices, mesh.indices, planes)
  expected = plain.clip(mesh.vertices, mesh.indices, planes)
  if difference(spelled_out(visible), expected) is some(found) {
    Log.line("the plain version disagrees: {found}")
    return 1
  }

  if min(visible.counts.kept, min(visible.counts.discarded, visible.counts.crossing)) == 0 {
    Log.line("the scene has to have triangles in all three groups")
    return 1
  }

  0
}
