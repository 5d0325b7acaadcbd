// Clips a viewer's scene in a built program, where threads really run side by side, and compares
// each mesh's result with the plain version's.

import clipper { Clipper, Plane }
import ../tests/comparing { difference, spelled_out }
import ../tests/meshes { Mesh }
import ../tests/plain
import ../tests/viewer { World }

data Disagreement { difference: Text }

fn compare<n>(edit reused: Clipper<n>, mesh: Mesh<n>, planes: [Plane]) {
  visible = reused.clip(mesh.vertices, mesh.indices, planes)
  expected = plain.clip(mesh.vertices, mesh.indices, planes)
  if difference(spelled_out(visible), expected) is some(found) {
    fail Disagreement { difference: found }
  }
}

fn main() {
  world = World.new()
  var colored = Clipper<3>.new(), tinted = Clipper<4>.new(), textured = Clipper<8>.new()
  for frame in [0, 100, 200] {
    planes = viewer.planes_of(frame)
    compare(edit textured, world.smooth, planes)
    for part in world.colored_parts { compare(edit colored, part, planes) }
    for part in world.tinted_parts { compare(edit tinted, part, planes) }
    for part in world.textured_parts { compare(edit textured, part, planes) }
    compare(edit tinted, world.leaves, planes)
    compare(edit colored, world.walls, planes)
  }
}
