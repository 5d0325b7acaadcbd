import random
import ../clipper
import ../tests/meshes { Mesh, Place }
import ../tests/planes { at_most }
import ../tests/scenes { Scene }
import ../tests/solids { add_face, block, cube, seamed_box, together, welded }
import ../tests/turning { turned }
import ./crossing { Crossers }

// Puts a closed cube before or after an open part, with seams, with vertices of their own, or with
// shared ones. All of the open part that's cut has to be set aside, and none of the cube.
fn expect_told_apart(open: Mesh<4>) {
  is_cube_first = each(true, false)
  var parts = [seamed_box([0; 3], [2; 3]), open].list()
  if not is_cube_first { parts.reverse() }
  mesh = each(together(parts), together(parts.map(welded)), welded(together(parts)))

  var pool = Pool.new(), crossers = Crossers.new(), leaks = Leaks.new()
  crossers.find(mesh.vertices, mesh.indices, [at_most(2, 1)], edit pool)
  first = if is_cube_first { 0 } else { open.indices.size / 3 }
  sources = crossers.all.map(crosser => crosser.source)
  leaks.set_aside(edit crossers.all, mesh.vertices, mesh.indices, edit pool)

  expect leaks.sources.keys() == sources.filter(source => not (first <= source < first + 12))
  expect crossers.all.size == 8
}

test "a box with a side missing is set aside, wherever it touches a cube" {
  [x, y]: [F32; 2] = each([3, 0], [2, 2], [2, 0])
  expect_told_apart(seamed_box([x, y, 0], [x + 2, y + 2, 2], without: 3))
}

test "so are flaps on a cube's edges" {
  var flaps = Mesh<4> {}
  add_face(edit flaps, [[0, 0, 0], [0, 0, 2], [-1, -1, 2], [-1, -1, 0]])
  add_face(edit flaps, [[2, 2, 0], [3, 3, 0], [3, 3, 2], [2, 2, 2]])
  expect_told_apart(flaps)
}

// Its cut has no loose end, and closes as well as the cube's does.
test "so is a wall through a cube, from one edge to another" {
  var wall = Mesh<4> {}
  add_face(edit wall, [[0, 0, 0], [0, 0, 2], [2, 2, 2], [2, 2, 0]])
  expect_told_apart(wall)
}

test "a gap that no plane passes through doesn't matter" {
  mesh = seamed_box([0; 3], [2; 3], without: 2)
  var pool = Pool.new(), crossers = Crossers.new(), leaks = Leaks.new()
  crossers.find(mesh.vertices, mesh.indices, [at_most(2, 1)], edit pool)
  leaks.set_aside(edit crossers.all, mesh.vertices, mesh.indices, edit pool)
  expect leaks.sources.is_empty()
}

fn any_corner(edit rng: random.Rng) -> Place {
  [F32(rng.below(4)), F32(rng.below(4)), F32(rng.below(3))]
}

// It starts at a side of the grid, and ends at another or in the air. It may go through cubes, or
// lie against them.
fn any_sheet(edit rng: random.Rng) -> Mesh<4> {
  var near = any_corner(edit rng), far = any_corner(edit rng), mesh = Mesh<4> {}
  if rng.chance(0.5) { far[rng.below(2)] += 0.3 }
  axis = [0, 1, 2, 2, 2][rng.below(5)]
  far[axis] = near[axis]
  var corners = [near, near, far, far]
  for k in [1, 2] { corners[k][axis] += 1.0 }
  if near != far { add_face(edit mesh, corners) }
  mesh
}

fn sides_of(mesh: Mesh<4>) -> Set<List<List<Int>>> {
  ends = mesh.indices.map(index => {
    mesh.vertices[Int(index)].position.map(x => F64(10.0 * x).round().to_int_clamped(0, 99))
  })

  Set.of(List.filled_by(ends.size, at => [ends[at], ends[at - at % 3 + (at + 1) % 3]].sorted()))
}

// Each corner uses any one of a few vertices at its position.
fn with_any_seams(edit rng: random.Rng, mesh: Mesh<4>) -> Mesh<4> {
  one = welded(mesh)
  copies = rng.between(1, 3)
  Mesh {
    ..together(List.filled(copies, one)),
    indices: one.indices.map(index => index + u32(rng.below(copies) * one.vertices.size)),
  }
}

fn expect_promised_cubes_kept(seed: u64) {
  var rng = random.new(seed), cubes = List<Mesh<4>>(), open = List<Mesh<4>>()
  (crowding, damage) = ([0.3, 0.6, 1.0][rng.below(3)], [0.0, 0.1, 0.2][rng.below(3)])
  for cell in 0..18 {
    low = [F32(cell % 3), F32(cell / 3 % 3), F32(cell / 9)]
    if not rng.chance(crowding) { continue }
    if rng.chance(damage) {
      open.push(block(edit rng, low, rng.below(6)))
    } else {
      for _ in 0..1 + Int(rng.chance(0.05)) { cubes.push(block(edit rng, low, none)) }
    }
  }

  for _ in 0..rng.below(5) { open.push(any_sheet(edit rng)) }
  shared = sides_of(together(open))
  is_promised = cubes.map(part => sides_of(part).intersection(shared).size <= 1)

  var mesh = match rng.below(3) {
    0 => together(cubes + open)
    1 => together((cubes + open).map(welded))
    else => with_any_seams(edit rng, together(cubes + open))
  }

  if rng.chance(0.3) { mesh = solids.inside_out(mesh) }
  planes = [at_most(2, 0.6), at_most(1, 1.5), at_most(0, 2.3)][..rng.between(1, 3)].list()
  var scene = Scene(mesh, planes)
  if rng.chance(0.5) { scene = turned(scene, :tumble(0.7)) }

  var order = List.filled_by(scene.indices.size / 3, source => source)
  if rng.chance(0.8) { rng.shuffle(edit order) }
  indices = order.flat_map(source => copy scene.indices[3 * source..3 * source + 3])

  var pool = Pool.new(), crossers = Crossers.new(), leaks = Leaks.new()
  crossers.find(scene.vertices, indices, scene.planes, edit pool)
  leaks.set_aside(edit crossers.all, scene.vertices, indices, edit pool)
  expect leaks.sources.all(source => is_promised.get(order[source] / 12) != true)

  // No gap is bridged.
  expect leaks.are_closed(crossers.all)
}

test "a cube that shares just one side with open parts is never set aside" (seed: u64) {
  expect_promised_cubes_kept(seed)
}

// Two sheets start at one side, and pass through the cubes on either hand to other sides.
test "even where the triangles along the cut can't settle it" { expect_promised_cubes_kept(96711) }

// Peeling leaves the open box's face that's against the second cube, so that cube is in doubt.
test "a cube isn't lost with a neighbor that stands against an open box" (seed: u64) {
  var rng = random.new(seed)
  var row = together([
    block(edit rng, [0, 0, 0], none),
    block(edit rng, [1, 0, 0], none),
    block(edit rng, [2, 0, 0], 3),
  ])

  if rng.chance(0.5) { row = solids.inside_out(row) }
  mesh = solids.shuffled(edit rng, row)
  cap = clipper.clip_capped(mesh.vertices, mesh.indices, [at_most(2, 0.5), at_most(1, 0.5)]).caps[0]
  expect cap.positions.has([0, 0.5, 0.5, 1]) and cap.positions.all(position => position[0] <= 2)
}
