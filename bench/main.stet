// Times the clipper and the plain version on meshes of about a million triangles, and checks that
// their answers agree. An argument gives another number of triangles.

import clipper { Clipper, Plane }
import random
import extra/timing
import ../tests/comparing { difference, spelled_out }
import ../tests/meshes
import ../tests/plain
import ../tests/scenes { Scene }

data Disagreement { scene: Text, difference: Text }

fn workloads(count: Size) -> List<(Text, Scene)> {
  var rng = random.new(1)
  view = clipper.view_planes(:minus_one_to_one).list()
  section = Plane.through([0.0, 0.0, 0.1], [0.2, 0.1, -1.0])
  torus = meshes.torus(edit rng, (count / 2).isqrt())
  [
    ("a smooth mesh, one plane", Scene(torus, [section])),
    ("a smooth mesh, six planes", Scene(torus, view)),
    ("small scattered triangles", Scene(meshes.scattered<4>(edit rng, count, 1.3, 0.1), view)),
    ("large scattered triangles", Scene(meshes.scattered<4>(edit rng, count, 0.5, 1.5), view)),
  ]
}

fn measure(name: Str, scene: Scene) {
  start = Clock.monotonic()
  expected = plain.clip(scene.vertices, scene.indices, scene.planes)
  plain_time = Clock.monotonic() - start

  var reused = Clipper<4>.new()
  visible = reused.clip(scene.vertices, scene.indices, scene.planes)
  if difference(spelled_out(visible), expected) is some(found) {
    fail Disagreement { scene: name, difference: found }
  }

  counts = visible.counts
  Console.print(
    "{name}: {counts.kept} kept, {counts.discarded} discarded, {counts.crossing} crossing"
  )
  Console.print("the plain version agrees, and took {plain_time.ms()} ms")

  input = timing.inputs_with_size([scene], "tri", mesh => mesh.indices.size / 3)
  report = timing.run(timing.Options { rounds: 15 }, (edit bench) => {
    bench.time("Clipper.clip", input, mesh => {
      reused.clip(mesh.vertices, mesh.indices, mesh.planes).sources.size
    })

    bench.time(
      "clip",
      input,
      mesh => clipper.clip(mesh.vertices, mesh.indices, mesh.planes).sources,
    )
  })

  Console.print(report.text() + "\n")
}

fn main() -> u8 {
  count = match Env.args() {
    [] => 1_000_000
    [given] if given.to_int() is some(number) and number > 0 => number
    else => {
      Log.line("usage: bench [TRIANGLES]")
      return 2
    }
  }

  for (name, scene) in workloads(count) { measure(name, scene) }
  0
}
