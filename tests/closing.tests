// The rules for caps in NOTES.md, checked by geometry in F64 on generated solids and planes.

import clipper { Capped, Clipper, Plane }
import random
import vectors { vec3 }
import ./comparing { exact_difference }
import ./measuring { Face, Point, area, area_toward, closing_fault, faces, facing, point }
import ./scenes { Arrangement, Scene, crowded_scene }
import ./solids { any_solids, inside_out }

// The scenes' coordinates are below 3, where a rounding step is under 3e-7.
const tolerance = 1e-5

fn capped(scene: Scene) -> Capped<4> {
  clipper.clip_capped(scene.vertices, scene.indices, scene.planes)
}

fn normal(plane: Plane) -> Point { vec3(plane.x, plane.y, plane.z).to_f64() }

type Ray { origin: Point, direction: Point }

// How far along a ray it goes through a surface, and whether that's on the way out.
type Hit { at: F64, is_leaving: Bool }

// Returns none if the ray passes within rounding of a triangle's side.
fn Ray.hits(self, triangles: [Face]) -> List<Hit>? {
  var hits = List<Hit>()
  for face in triangles {
    var left = 0, right = 0
    for k in 0..3 {
      side = point(face[(k + 1) % 3]) - point(face[k])
      turn = (point(face[k]) - @origin).cross(side).dot(@direction)
      if turn > tolerance * side.length() { left += 1 }
      if turn < -tolerance * side.length() { right += 1 }
    }

    if left > 0 and right > 0 { continue }
    if left + right < 3 { return none }
    at = (point(face[0]) - @origin).dot(facing(face)) / @direction.dot(facing(face))
    hits.push(Hit { at, is_leaving: left == 3 })
  }

  hits.sorted_by(hit => hit.at)
}

// Where a ray enters and leaves the planes. Returns none if it only grazes them.
fn Ray.ends(self, planes: [Plane]) -> List<Hit>? {
  var entry = -100.0, exit = 100.0
  for plane in planes {
    if normal(plane) == Point.zero() and plane.w >= 0 { continue }
    slope = normal(plane).dot(@direction)
    if slope.abs() <= 0.05 * normal(plane).length() { return none }
    at = -(normal(plane).dot(@origin) + plane.w) / slope
    if slope > 0.0 { entry = max(entry, at) } else { exit = min(exit, at) }
  }

  if (exit - entry).abs() < 100.0 * tolerance { return none }
  if exit < entry { return [] }
  [Hit { at: entry, is_leaving: false }, Hit { at: exit, is_leaving: true }]
}

fn any_point(edit rng: random.Rng) -> Point {
  vec3(2.0 * rng.float() - 1.0, 2.0 * rng.float() - 1.0, 2.0 * rng.float() - 1.0)
}

// A ray has to meet one cap wherever it goes through the planes in a solid, and none anywhere else.
// That doesn't depend on how planes that nearly match divide a cap. Returns how many it met.
fn expect_covered_once(scene: Scene, made: Capped<4>, seed: u64) -> Int {
  mesh = faces(scene.vertices.map(vertex => vertex.position), scene.indices)
  caps = made.caps.flat_map(cap => faces(cap.positions, cap.indices))
  var rng = random.new(seed), met = 0
  for _ in 0..30 {
    ray = Ray { origin: any_point(edit rng), direction: any_point(edit rng).normalize_or_zero() }
    ends = ray.ends(scene.planes) else continue
    walls = ray.hits(mesh) else continue
    actual = ray.hits(caps) else continue
    if ends.any(end => walls.any(wall => (wall.at - end.at).abs() < 100.0 * tolerance)) { continue }

    expected = ends.filter(end => walls.count(wall => wall.at < end.at) % 2 == 1)
    expect actual.map(hit => hit.is_leaving) == expected.map(hit => hit.is_leaving)
    for number, hit in actual {
      expect (hit.at - expected[number].at).abs() < 20.0 * tolerance
    }

    met += actual.size
  }

  met
}

test "closed solids come back closed, with their cut faces covered once" (seed: u64) {
  scene = any_solids(seed)
  made = capped(scene)
  expect closing_fault(made) == none
  _ = expect_covered_once(scene, made, seed)
}

test "the rays do meet caps" {
  scenes = List.filled_by(20, seed => any_solids(u64(seed)))
  expect scenes.sum(scene => expect_covered_once(scene, capped(scene), 1)) > 100
}

test "so it is among many planes, where triangles are cut as polygons" (
  seed: u64,
  arrangement: Arrangement,
) {
  var scene = any_solids(seed), rng = random.new(seed)
  scene.planes = scenes.arranged(edit rng, arrangement, rng.between(9, 40))
  made = capped(scene)
  expect closing_fault(made) == none
  _ = expect_covered_once(scene, made, seed)
}
