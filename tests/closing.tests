// The rules for caps in NOTES.md, checked by geometry in F64 on generated solids and planes.

import clipper { Capped, Clipper, Plane, Problem, Vertex }
import random
import vectors { vec3 }
import ./comparing { exact_difference }
import ./measuring {
  Face, Point, accounts_for_cuts, area, cap_fault, closing_fault, faces, facing, normal, point,
}
import ./meshes { Mesh }
import ./scenes { Arrangement, Scene, crowded_scene }
import ./solids { any_solids, together }

// The scenes' coordinates are below 3, where a rounding step is under 3e-7.
const tolerance = 1e-5

type Ray { origin: Point, direction: Point }

// How far along a ray it goes through a surface, and whether that's on the way out.
type Hit { at: F64, is_leaving: Bool }

// Returns none if the ray passes within rounding of a triangle's side.
fn Ray.hits(self, triangles: [Face]) -> List<Hit>? {
  var hits = List<Hit>()
  for face in triangles {
    var left = 0, right = 0
    for k in 0..3 {
      side = point(face[(k + 1) % 3]) - point(face[k])
      turn = (point(face[k]) - @origin).cross(side).dot(@direction)
      if turn > tolerance * side.length() { left += 1 }
      if turn < -tolerance * side.length() { right += 1 }
    }

    if left > 0 and right > 0 { continue }
    if left + right < 3 { return none }
    at = (point(face[0]) - @origin).dot(facing(face)) / @direction.dot(facing(face))
    hits.push(Hit { at, is_leaving: left == 3 })
  }

  hits.sorted_by(hit => hit.at)
}

// Where a ray enters and leaves the planes. Returns none if it only grazes them.
fn Ray.ends(self, planes: [Plane]) -> List<Hit>? {
  var entry = -100.0, exit = 100.0
  for plane in planes {
    if normal(plane) == Point.zero() and plane.w >= 0 { continue }
    slope = normal(plane).dot(@direction)
    if slope.abs() <= 0.05 * normal(plane).length() { return none }
    at = -(normal(plane).dot(@origin) + plane.w) / slope
    if slope > 0.0 { entry = max(entry, at) } else { exit = min(exit, at) }
  }

  if (exit - entry).abs() < 100.0 * tolerance { return none }
  if exit < entry { return [] }
  [Hit { at: entry, is_leaving: false }, Hit { at: exit, is_leaving: true }]
}

fn any_point(edit rng: random.Rng) -> Point {
  vec3(2.0 * rng.float() - 1.0, 2.0 * rng.float() - 1.0, 2.0 * rng.float() - 1.0)
}

// A ray has to meet one cap wherever it goes through the planes in a solid, and none anywhere else.
// That doesn't depend on how planes that nearly match divide a cap. Returns how many it met.
fn expect_covered_once(scene: Scene, made: Capped<4>, seed: u64) -> Int {
  mesh = faces(scene.vertices.map(vertex => vertex.position), scene.indices)
  caps = made.caps.flat_map(cap => faces(cap.positions, cap.indices))
  var rng = random.new(seed), met = 0
  for _ in 0..30 {
    ray = Ray { origin: any_point(edit rng), direction: any_point(edit rng).normalize_or_zero() }
    ends = ray.ends(scene.planes) else continue
    walls = ray.hits(mesh) else continue
    actual = ray.hits(caps) else continue
    if ends.any(end => walls.any(wall => (wall.at - end.at).abs() < 100.0 * tolerance)) { continue }

    expected = ends.filter(end => walls.count(wall => wall.at < end.at) % 2 == 1)
    expect actual.map(hit => hit.is_leaving) == expected.map(hit => hit.is_leaving)
    for number, hit in actual {
      expect (hit.at - expected[number].at).abs() < 20.0 * tolerance
    }

    met += actual.size
  }

  met
}

test "closed solids come back closed, with their cut faces covered once" (seed: u64) {
  scene = any_solids(seed)
  made = scene.capped()
  expect closing_fault(made) == none
  _ = expect_covered_once(scene, made, seed)
}

test "the rays do meet caps" {
  scenes = List.filled_by(20, seed => any_solids(u64(seed)))
  expect scenes.sum(scene => expect_covered_once(scene, scene.capped(), 1)) > 100
}

test "so it is among many planes, where triangles are cut as polygons" (
  seed: u64,
  arrangement: Arrangement,
) {
  var scene = any_solids(seed), rng = random.new(seed)
  scene.planes = scenes.arranged(edit rng, arrangement, rng.between(9, 40))
  made = scene.capped()
  expect closing_fault(made) == none
  _ = expect_covered_once(scene, made, seed)
}

test "solids that overlap or cross themselves still come back closed" (seed: u64) {
  var scene = any_solids(seed), rng = random.new(seed)
  match rng.below(3) {
    0 => scene = Scene(together([scene.mesh(), any_solids(seed +% 1).mesh()]), scene.planes)
    1 => scene.snap()
    else => {
      scene = Scene(solids.welded(scene.mesh()), scene.planes)
      for edit vertex in scene.vertices {
        for k in 0..3 { vertex.position[k] = meshes.any_number(edit rng, 1.5) }
      }
    }
  }

  expect closing_fault(scene.capped()) == none
}

test "so do solids whose numbers are huge, tiny or both" (seed: u64) {
  var rng = random.new(seed), scene = Scene(meshes.torus(edit rng, 3), [])
  sizes: [F32; 7] = [0.0, F32.from_bits(1), F32.smallest_normal(), 1e-20, 0.3, 1.0, 1e18]
  numbers = List.filled_by(3, _ => sizes[rng.below(7)]).flat_map(size => [size, -size].list())
  for edit vertex in scene.vertices {
    for k in 0..3 { vertex.position[k] = numbers[rng.below(6)] }
  }

  for _ in 0..rng.between(1, 5) {
    given = List.filled_by(4, _ => sizes[rng.below(7)] * F32(2 * rng.below(2) - 1))
    scene.planes.push(Plane { x: given[0], y: given[1], z: given[2], w: given[3] })
  }

  expect closing_fault(scene.capped()) == none
}

test "any input is refused as a clip refuses it, or has the clip's result and sound caps" (
  positions: [[F32; 3]],
  corners: [u8],
  planes: [Plane],
) {
  vertices = positions.map(([x, y, z]) => Vertex<0> { position: [x, y, z, 1.0], attributes: [] })
  indices = corners.map(corner => u32(Int(corner) % max(1, vertices.size)))
  visible = clipper.clip(vertices, indices, planes) catch problem {
    expect clipper.clip_capped(vertices, indices, planes) fails Problem(actual)
      and actual == problem
    return
  }

  made = clipper.clip_capped(vertices, indices, planes)
  expect exact_difference(made.visible, visible) == none
  expect made.caps.all(cap => cap_fault(cap) is none)
}

// Knocks out some triangles, which may leave none of the solids closed.
fn with_gaps(take scene: Scene, seed: u64) -> Scene {
  var rng = random.new(seed)
  share = [0.02, 0.3][rng.below(2)]
  indices =
    scene.indices.chunks(3).list().filter(_ => not rng.chance(share)).flat_map(it => copy it)
  Scene { ..scene, indices }
}

test "with gaps in the mesh, the cuts' edges are all in outlines and open lines" (seed: u64) {
  var scene = with_gaps(any_solids(seed), seed)
  made = scene.capped()
  expect made.caps.all(cap => cap_fault(cap) is none)
  expect accounts_for_cuts(made)
}

test "a closed part is capped the same beside a part with gaps" (seed: u64) {
  scene = any_solids(seed)
  var sheet = Mesh<4> {}
  solids.add_face(edit sheet, [[-2.1, -2.0, -1.7], [2.3, -1.9, 0.2], [0.1, 2.2, 1.9]])
  beside = Scene(together([sheet, scene.mesh()]), scene.planes).capped()
  expect (beside.caps.sum(area) - scene.capped().caps.sum(area)).abs() < 100.0 * tolerance
}

test "a clipper gives what a new one would, whatever it clipped before" (seeds: [u64; 3]) {
  var reused = Clipper<4>.new()
  for seed in seeds {
    scene = if seed % 2 == 0 { any_solids(seed) } else { with_gaps(any_solids(seed), seed) }
    fresh = scene.capped()
    expect reused.clip_capped(scene.vertices, scene.indices, scene.planes) == fresh
    expect reused.clip(scene.vertices, scene.indices, scene.planes) == fresh.visible
    expect reused.clip_capped(scene.vertices, [0, 1], scene.planes) fails :partial_triangle
  }
}
