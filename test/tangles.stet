// Caps solids that lie over each other or inside each other, in a built program.

import clipper { Cap, Plane }
import random
import ../tests/checking { Wrong, capped_within }
import ../tests/measuring { area, layers_at, point, thickest_backward }
import ../tests/meshes { Mesh, any_number }
import ../tests/planes { at_least, at_most, fanned }
import ../tests/scenes { Scene }
import ../tests/solids { box, inside_out, pipes, prism, together }
import ../tests/turning { Turn, turned }

const time_limit = 3s

// Checks that the result is closed, and that only slivers face backward.
fn caps_of(name: Str, scene: Scene) -> List<Cap> {
  caps = capped_within(time_limit, name, scene).caps
  reach = scene.vertices.map(vertex => point(vertex.position).length()).max() else 0.0
  thickness = thickest_backward(caps, scene.planes)
  if thickness > 1e-6 * reach {
    fail Wrong { scene: name, what: "a triangle that faces backward is {thickness} thick" }
  }

  caps
}

fn check_area(name: Str, actual: F64, expected: F64) {
  if (actual - expected).abs() > 1e-4 * expected {
    fail Wrong { scene: name, what: "the area is {actual}, and not {expected}" }
  }
}

fn check_both_ways(name: Str, scene: Scene, expected: F64) {
  check_area(name, caps_of(name, scene).sum(area), expected)
  check_area("{name}, turned", caps_of("{name}, turned", turned(scene)).sum(area), expected)
}

// Many faces lie over each other, but no place is in two solids. They're pipes, troughs whose open
// sides are level, or stacked plates.
fn any_layers(edit rng: random.Rng) -> Mesh<4> {
  count = rng.between(10, 60)
  match rng.below(4) {
    0 => together(List.filled_by(2 * count, at => {
      size = F32(at + 1)
      wall = box([-size, -size, -size], [size, 3, size])
      if at % 2 == 0 { inside_out(wall) } else { wall }
    }))
    1 => together(List.filled_by(count, at => {
      box([-9.0 - F32(at % 7), -9, F32(at - 5)], [9, 9.0 + F32(at % 3), F32(at - 4)])
    }))
    else => pipes(count, rng.between(5, 40))
  }
}

fn any_cuts(edit rng: random.Rng) -> List<Plane> {
  if rng.chance(0.3) {
    return fanned(rng.between(2, 40), any_number(edit rng, 4.0), 2)
  }

  List.filled_by(
    rng.between(1, 3),
    _ => Plane.through(
      [0.5, 0.2, 0.3],
      [any_number(edit rng, 1.0), any_number(edit rng, 1.0), any_number(edit rng, 0.3)],
    ),
  )
}

// A closed result whose triangles all face the right way covers each cut face once.
fn check_any_layers(seed: u64) {
  var rng = random.new(seed)
  scene = Scene(any_layers(edit rng), any_cuts(edit rng))
  expected = caps_of("layers {seed}", scene).sum(area)
  tilted = turned(scene, :tilt(360.0 * rng.float(), 360.0 * rng.float()))
  check_area("layers {seed}, turned", caps_of("layers {seed}, turned", tilted).sum(area), expected)
}

// Returns the cap of solids that are cut at z = 1.
fn level_cap(name: Str, parts: [Mesh<4>], hole: (F32, F32)) -> Cap {
  cap = caps_of(name, Scene(together(parts), [at_most(2, 1)]))[0]
  if layers_at(cap, at_most(2, 1), [hole.0, hole.1, 1, 1]) != 0 {
    fail Wrong { scene: name, what: "a hole is covered" }
  }

  cap
}

fn area_beyond(cap: Cap, x: F32) -> F64 {
  corners = cap.indices.chunks(3).list().filter(corners => cap.positions[Int(corners[0])][0] > x)
  area(Cap { ..cap, indices: corners.flat_map(it => copy it) })
}

fn check_nested() {
  cylinders = List.filled_by(19, at => prism(F64(at + 1), 256, 0, 2))
  pipe = [prism(2, 32, 0, 2, x: 100), inside_out(prism(1, 32, 0, 2, x: 100))]
  beside = level_cap("a pipe beside cylinders", cylinders + pipe, (100, 0))
  check_area("a pipe beside cylinders", area(beside), 7768.32)
  check_area("that pipe", area_beyond(beside, 50), 9.364)

  sleeve = [prism(22, 32, 0, 2), inside_out(prism(21, 32, 0, 2))]
  around = level_cap("a pipe around cylinders", cylinders + sleeve, (20, 0))
  check_area("a pipe around cylinders", area(around), 7893.18)

  boxes =
    List.filled_by(2000, at => box([-F32(at + 1), -F32(at + 1), 0], [F32(at + 1), F32(at + 1), 2]))
  hollow = [box([3000, 0, -1], [3004, 4, 3]), inside_out(box([3001, 1, 0], [3003, 3, 2]))]
  check_area("a hollow box", area_beyond(level_cap("boxes", boxes + hollow, (3002, 2)), 2500), 12)
}

fn slab(left: F32, near: F32, right: F32, far: F32) -> Mesh<4> {
  box([left, near, 0], [right, far, 2])
}

// Solids that cross or nest, from 0 to 200 along x and y. One of them has the face from y = 0 to 1
// at x = 0.
fn any_tangle(edit rng: random.Rng) -> Mesh<4> {
  kind = rng.below(5)
  together(
    [slab(0, 0, 200, 1)] + List.filled_by(198, at => {
      (step, near) = (F32(at) / 4.0, F32(at / 2 * 2 + 2))
      match kind {
        0 => slab(step + 1.0, step + 2.0, 199.0 - step, 199.0 - step)
        1 => slab(0, 2, 200.0 - step, 200.0 - step)
        2 => slab(step, step + 2.0, step + 150.0, step + 150.0)
        3 if at % 2 == 0 => slab(0, near, 200, near + 1.0)
        4 if at % 2 == 0 => together([
          slab(0, near, 200, near + 1.0),
          inside_out(slab(0.5, near + 0.3, 1.5, near + 0.6)),
        ])
        else => slab(near, 0, near + 1.0, 200)
      }
    })
  )
}

// Solids with holes that overlap nothing, and the corners of a box around them. They stand beside
// the tangle, around it or against it.
fn any_bystander(edit rng: random.Rng) -> (Mesh<4>, [F32; 4]) {
  gap = F32(rng.below(2))
  match rng.below(4) {
    0 => (
      together([slab(-20, -20, 220, 220), inside_out(slab(-gap, -gap, 200.0 + gap, 200.0 + gap))]),
      [-21, -21, 0, 221],
    )
    1 => (together([slab(-20, -5, -gap, 150), inside_out(slab(-15, 0, -5, 99))]), [-21, -6, 0, 151])
    2 => (together([slab(-20, 0, -gap, 1), inside_out(slab(-15, 0.2, -5, 0.8))]), [-21, 0, 0, 1])
    else => (
      together(List.filled_by(40, at => {
        wall = slab(-51.0 - F32(at), 0, -49.0 + F32(at), 150)
        if at % 2 == 0 { inside_out(wall) } else { wall }
      })),
      [-91, -1, -9, 151],
    )
  }
}

// Wherever the bystander is, its cap has to be as it would be with no tangle in the mesh.
fn check_any_bystander(seed: u64) {
  var rng = random.new(seed)
  var (bystander, [left, near, right, far]) = any_bystander(edit rng)
  if rng.chance(0.2) { bystander = inside_out(bystander) }
  planes = [at_most(2, [F32(1), 0.7][rng.below(2)]), at_least(0, -50.3)][..rng.between(1, 2)].list()
  places = List.filled_by(40, _ => {
    (x, y) = (left + (right - left) * F32(rng.float()), near + (far - near) * F32(rng.float()))
    [x, y, planes[0].w]
  })

  (about_x, about_y) = if rng.chance(0.5) { (0.0, 0.0) } else { (rng.float(), 360.0 * rng.float()) }
  turn = Turn.tilt(360.0 * about_x, about_y)
  alone = turned(Scene(bystander, planes), turn)
  both = turned(Scene(together([any_tangle(edit rng), bystander]), planes), turn)
  name = "bystander {seed}"
  expected = capped_within(time_limit, name, alone).caps[0]
  actual = capped_within(time_limit, name, both).caps[0]
  for place in places {
    [x, y, z] = turn.applied_to(place)
    position = [x, y, z, 1]
    layers = layers_at(actual, both.planes[0], position)
    if layers != layers_at(expected, both.planes[0], position) {
      fail Wrong { scene: name, what: "{position} is covered {layers} times" }
    }
  }
}

fn main() {
  for seed in 0..150 { check_any_bystander(u64(seed)) }
  check_nested()
  for seed in 0..100 { check_any_layers(u64(seed)) }

  for (count, expected) in [(17, 1160.63), (40, 6410.90), (100, 40_027.3)] {
    check_both_ways("{count} pipes", Scene(pipes(count), [at_most(0, 0.5)]), expected)
  }

  for (count, expected) in [(5, 1066.61), (20, 1042.54), (30, 1018.40)] {
    check_both_ways("pipes and {count} planes", Scene(pipes(16), fanned(count)), expected)
  }

  // Only the first plane and the last keep anything out.
  close = fanned(40, 1, 1, degrees: 0.01).reversed()
  outermost = caps_of("two planes", Scene(pipes(60), [close[0], close[39]]))
  check_both_ways("planes that nearly match", Scene(pipes(60), close), outermost.sum(area))
}
