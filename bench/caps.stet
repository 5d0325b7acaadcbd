// Times the capped clip beside an ordinary one, and checks that each result is closed.

import clipper { Clipper, Plane }
import math { tau }
import random
import ../tests/measuring { closing_fault }
import ../tests/meshes
import ../tests/planes { at_least, at_most }
import ../tests/scenes { Scene }
import ../tests/solids { bars, together }

data NotClosed { scene: Text, fault: Text }

fn workloads() -> List<(Text, Scene)> {
  var rng = random.new(1)
  (plate, torus) = (solids.plate(100), meshes.torus(edit rng, 708))
  halfway = at_most(2, 1)
  slanted = Plane.through([0.0, 0.0, 0.1], [0.2, 0.1, -1.0])
  box = [halfway, at_least(2, 0.5)]
    + [0, 1].flat_map(axis => [at_least(axis, 20.5), at_most(axis, 180.5)].list())
  round = List.filled_by(1024, side => {
    angle = F32(tau) * F32(side) / 1024.0
    Plane { x: angle.cos(), y: angle.sin(), z: 0.0, w: 1.2 }
  })

  [
    ("a ring of a million triangles, one plane", Scene(torus, [slanted])),
    ("a plate with 10,000 holes, one plane", Scene(plate, [halfway])),
    ("the plate, a section box", Scene(plate, box)),
    ("a ring of 20,000 triangles, 1,024 planes", Scene(meshes.torus(edit rng, 100), round)),
    ("5,000 bars across 5,000 others", Scene(together([bars(5000, 0), bars(5000, 1)]), [halfway])),
  ]
}

fn best_time<E>(run: fn() -> Int fails E) -> Duration fails E {
  times = List.filled_by(5, _ => {
    start = Clock.monotonic()
    _ = run()
    Clock.monotonic() - start
  })

  times.min() else panic("there are five")
}

fn main() {
  var reused = Clipper<4>.new()
  for (name, scene) in workloads() {
    Scene { vertices, indices, planes } = scene
    capped = reused.clip_capped(vertices, indices, planes)
    if closing_fault(capped) is some(fault) { fail NotClosed { scene: name, fault } }
    edges = capped.visible.cuts.sum(cut => cut.size)
    triangles = capped.caps.sum(cap => cap.indices.size / 3)

    ordinary = best_time(() => reused.clip(vertices, indices, planes).sources.size)
    with_caps = best_time(() => reused.clip_capped(vertices, indices, planes).caps.size)
    Console.print("{name}: {edges} cut edges, {triangles} triangles in caps")
    Console.print("  {ordinary} to clip, and {with_caps} with caps")
  }
}
