// Caps solids that lie over each other or inside each other, in a built program.

import clipper { Cap }
import ../tests/measuring { area, closing_fault, point, thickest_backward }
import ../tests/scenes { Scene }
import ../tests/solids { at_most, fanned, pipes, tilted }

data Wrong { scene: Text, what: Text }

fn caps_of(name: Str, scene: Scene) -> List<Cap> {
  start = Clock.monotonic()
  made = clipper.clip_capped(scene.vertices, scene.indices, scene.planes)
  took = Clock.monotonic() - start
  if took > 3s { fail Wrong { scene: name, what: "it took {took}" } }
  if closing_fault(made) is some(what) { fail Wrong { scene: name, what } }

  reach = scene.vertices.map(vertex => point(vertex.position).length()).max() else 0.0
  thickness = thickest_backward(made.caps, scene.planes)
  if thickness > 1e-6 * reach {
    fail Wrong { scene: name, what: "a triangle that faces backward is {thickness} thick" }
  }

  made.caps
}

fn check_area(name: Str, actual: F64, expected: F64) {
  if (actual - expected).abs() > 1e-4 * expected {
    fail Wrong { scene: name, what: "the area is {actual}, and not {expected}" }
  }
}

fn check_both_ways(name: Str, scene: Scene, expected: F64) {
  check_area(name, caps_of(name, scene).sum(area), expected)
  check_area("{name}, turned", caps_of("{name}, turned", tilted(scene)).sum(area), expected)
}

fn main() {
  for (count, expected) in [(17, 1160.63), (40, 6410.90), (100, 40_027.3)] {
    check_both_ways("{count} pipes", Scene { ..pipes(count), planes: [at_most(0, 0.5)] }, expected)
  }

  for (count, expected) in [(5, 1066.61), (20, 1042.54), (30, 1018.40)] {
    check_both_ways(
      "pipes and {count} planes",
      Scene { ..pipes(16), planes: fanned(count) },
      expected,
    )
  }
}
