// Clips the same meshes on all the cores and then on fewer, in a built program, and compares the
// whole results, with the order of their vertices and their edges.

import clipper { Clipper }
import cores
import io
import random
import system
import ../tests/comparing { exact_difference }
import ../tests/meshes { Mesh }
import ../tests/planes { at_most }
import ../tests/scenes { Scene }
import ../tests/solids

data Disagreement { cores: Int, scene: Int, difference: Text }

// The first two take several waves. The last is small, and only its cutting is shared out.
fn shared_scenes() -> List<Scene> {
  var rng = random.new(1)
  view = clipper.view_planes(:minus_one_to_one).list()
  [
    Scene(meshes.torus(edit rng, 600), view),
    Scene(meshes.scattered<4>(edit rng, 530_000, 1.3, 0.05), view),
    Scene(meshes.scattered<4>(edit rng, 20_000, 0.5, 1.0), scenes.any_planes(edit rng, 35)),
    Scene(meshes.scattered<4>(edit rng, 2000, 0.5, 1.5), view),
  ]
}

fn main() {
  most = cores.count()
  if most == 1 and Env.get("SKIP_FILE") is some(file) {
    io.save(system.any_path(file), "this machine has only one core")
    return
  }

  all = shared_scenes()
  expected = all.map(scene => scene.clipped())

  // The ring's gap gives it open lines, which come from the clip's own edges.
  torn = Mesh { vertices: all[0].vertices, indices: all[0].indices[3000..] }
  ring = Scene(solids.together([torn, solids.plate(40)]), all[0].planes + [at_most(2, 0.1)])
  expected_capped = ring.capped()
  if expected_capped.caps.all(cap => cap.open_lines.is_empty()) { panic("the gap isn't cut") }

  // The limit can only be lowered.
  var reused = Clipper<4>.new()
  for limit in [most, 3, 2, 1] {
    cores.at_most(limit)
    for number, scene in all {
      visible = reused.clip(scene.vertices, scene.indices, scene.planes)
      if exact_difference(visible, expected[number]) is some(difference) {
        fail Disagreement { cores: cores.count(), scene: number, difference }
      }
    }

    if reused.clip_capped(ring.vertices, ring.indices, ring.planes) != expected_capped {
      fail Disagreement { cores: cores.count(), scene: all.size, difference: "the caps differ" }
    }
  }
}
