// Solids whose caps are known.

import clipper { Cap, Capped, Plane }
import random
import vectors { vec3 }
import ./measuring {
  Point, area, area_toward, cap_fault, closing_fault, facing, line_length, loop_length, normal,
  outlines, volume,
}
import ./meshes { Mesh }
import ./planes { at_least, at_most, fanned, opposite }
import ./scenes { Scene }
import ./solids { box, cube, inside_out, seamed_box, together, welded }
import ./turning

const up: Point = vec3(0.0, 0.0, 1.0)

fn is_near(actual: F64, expected: F64) -> Bool { (actual - expected).abs() <= 1e-5 }

fn capped(mesh: Mesh<4>, planes: [Plane]) -> Capped<4> {
  made = clipper.clip_capped(mesh.vertices, mesh.indices, planes)
  expect made.visible == clipper.clip(mesh.vertices, mesh.indices, planes)
  expect made.caps.size == planes.size and made.caps.all(cap => cap_fault(cap) is none)
  made
}

fn closed(mesh: Mesh<4>, planes: [Plane], expected_volume: F64) -> List<Cap> {
  made = capped(mesh, planes)
  expect closing_fault(made) == none and is_near(volume(made), expected_volume)
  made.caps
}

fn expect_area(cap: Cap, size: F64, direction: Point) {
  expect is_near(area(cap), size) and is_near(area_toward(cap, direction), size)
}

fn outward(plane: Plane) -> Point { -normal(plane) }

// Each outline's length, which is negative if it runs clockwise as seen from above.
fn turns(cap: Cap) -> List<F64> {
  outlines(cap).map(corners => loop_length(corners) * facing(corners).z.sign()).sorted_by(it => it)
}

test "half a cube has one square cap, which winds as the cube does" {
  solid = each(cube(0, 2), seamed_box([0; 3], [2; 3]))
  cap = closed(solid, [at_most(2, 1)], 4)[0]
  expect_area(cap, 4, up)
  expect turns(cap) == [8]

  turned = closed(inside_out(solid), [at_most(2, 1)], -4)[0]
  expect_area(turned, 4, -up)
  expect turns(turned) == [-8]
}

test "a cavity stays open, and a cube that's loose in it is filled" {
  cap = closed(together([cube(0, 6), inside_out(cube(1, 5)), cube(2, 4)]), [at_most(2, 3)], 80)[0]
  expect_area(cap, 24, up)
  expect turns(cap) == [-16, 8, 24]
}

test "three caps meet at a corner inside the cube, in any order" {
  axes = each([0, 1, 2], [0, 2, 1], [1, 0, 2], [1, 2, 0], [2, 0, 1], [2, 1, 0])
  planes = axes.map(axis => at_most(axis, 1))
  for number, cap in closed(cube(0, 2), planes, 1) {
    expect_area(cap, 1, outward(planes[number]))
    expect outlines(cap) is [corners] and loop_length(corners) == 4 and corners.has([1, 1, 1, 1])
  }
}

test "a section box inside a solid is all caps, and one in a cavity has none" {
  planes = [0, 1, 2].flat_map(axis => [at_least(axis, 2), at_most(axis, 3)].list())
  expect capped(cube(0, 6), planes).visible.sources.is_empty()
  for number, cap in closed(cube(0, 6), planes, 1) { expect_area(cap, 1, outward(planes[number])) }

  expect closed(together([cube(0, 6), inside_out(cube(1, 5))]), planes, 0) == List.filled(6, Cap {})
}

test "a plane along an octahedron's edges gives an outline of its four corners" {
  cap = closed(solids.octahedron(), [at_most(2, 0)], 2.0 / 3.0)[0]
  expect_area(cap, 2, up)
  expect cap.outlines.map(outline => outline.size) == [4]
}

test "a cube that has nothing beyond a plane, or only touches it, gets no cap" {
  expect closed(cube(0, 2), [at_most(2, 2)], 8) == [Cap {}]
  expect closed(cube(0, 2), [Plane { x: 1, y: 0, z: 1, w: -4 }], 0) == [Cap {}]
  expect closed(cube(0, 2), [Plane { x: 1, y: 1, z: 1, w: -6 }], 0) == [Cap {}]
  expect closed(cube(0, 2), [at_most(1, 0.7), Plane { x: 1, y: 0, z: 1, w: -4 }], 0)
    == [Cap {}, Cap {}]
}

test "a face that lies in the plane is kept, and capped from behind" {
  expect capped(cube(0, 2), [at_least(2, 2)]).visible.sources.size == 2
  expect_area(closed(cube(0, 2), [at_least(2, 2)], 0)[0], 4, -up)
}

test "cubes that share an edge or a face are capped like any others" {
  y: F32 = each(2, 0)
  height: F32 = each(1, 0.3)
  both = together([cube(0, 2), box([2, y, 0], [4, y + 2, 2])])
  expect_area(closed(both, [at_most(2, height)], 8.0 * height)[0], 8, up)
}

fn open_and_whole() -> Mesh<4> {
  together([welded(seamed_box([0; 3], [2; 3], without: 3)), box([3, 0, 0], [5, 2, 2])])
}

test "a cube with a face missing gets an open line, and a whole one beside it a cap" {
  cap = capped(open_and_whole(), [at_most(2, 1)]).caps[0]
  expect_area(cap, 4, up)
  expect cap.positions.all(position => position[0] >= 3) and cap.outlines.size == 1
  expect cap.open_lines is [line]
    and line_length(line) == 6
    and line.first() == [2, 2, 1, 1]
    and line.last() == [2, 0, 1, 1]
}

test "a gap that's out of view can take a section's caps, and leave no open line" {
  planes = [0, 1, 2].flat_map(axis => [at_least(axis, 2), at_most(axis, 3)].list())
  made = capped(seamed_box([0; 3], [6; 3], without: 3), planes)
  expect made.visible.sources.is_empty() and made.visible.cuts.all(cut => cut.is_empty())
  expect made.caps == List.filled(6, Cap {})
}

test "a cavity in an open cube is capped by itself, facing the side that's kept" {
  hollow = together([seamed_box([0; 3], [6; 3], without: 3), inside_out(cube(2, 4))])
  cap = capped(hollow, [at_most(2, 3)]).caps[0]
  expect cap.open_lines.map(line_length) == [18] and turns(cap) == [-8]
  expect_area(cap, 4, -up)
}

test "the first w that isn't 1 is refused, after an ordinary clip's refusals" {
  var mesh = open_and_whole()
  for vertex in [3, 5] { mesh.vertices[vertex].position[3] = 2 }
  planes = [at_most(2, 1)]
  expect clipper.clip_capped(mesh.vertices, mesh.indices, planes) fails :bad_w(3)
  expect clipper.clip_capped(mesh.vertices, [], []) fails :bad_w(3)
  expect clipper.clip_capped(mesh.vertices, [0, 1, 99], planes) fails :bad_index(0)
  expect not clipper.clip(mesh.vertices, mesh.indices, planes).sources.is_empty()
}

test "a second plane that repeats the first, or has no normal, gets no edges and no cap" {
  made = capped(cube(0, 2), [at_most(2, 1), each(at_most(2, 1), Plane { x: 0, y: 0, z: 0, w: 1 })])
  expect made.visible.cuts.map(cut => cut.size) == [8, 0]
  expect_area(made.caps[0], 4, up)
  expect turns(made.caps[0]) == [8] and made.caps[1] == Cap {}
}

test "a plane with no normal that keeps nothing takes an earlier one's edges and cap too" {
  made = capped(cube(0, 2), [at_most(2, 1), Plane { x: 0, y: 0, z: 0, w: -1 }])
  expect made.visible.sources.is_empty() and made.visible.cuts.all(cut => cut.is_empty())
  expect made.caps == [Cap {}, Cap {}]
}

const slanted = Plane.through([1.0, 1.0, 0.9], [-0.1, -0.2, -1.0])

test "a plane that's given twice is capped once, and so is one that nearly matches" {
  ring = together([cube(0, 2), inside_out(cube(0.5, 1.5))])
  scale: F32 = each(1, 3, 0.7)
  again = Plane { x: scale * slanted.x, y: scale * slanted.y, z: -scale, w: scale * slanted.w }
  caps = closed(ring, [slanted, again], 3.2)
  expect is_near(caps.sum(area), 3.0 * outward(slanted).length())
}

test "opposite planes each get the whole cap" {
  caps = closed(cube(0, 2), [slanted, opposite(slanted)], 0)
  size = outward(slanted).length()
  expect_area(caps[0], 4.0 * size, outward(slanted).scale(1.0 / size))
  expect_area(caps[1], 4.0 * size, outward(slanted).scale(-1.0 / size))
}

test "with several planes, a cube with a face missing gets only open lines, in any order" {
  mesh = together([seamed_box([0; 3], [2; 3], without: 3), box([3, 0, 0], [5, 2, 2])])
  first = each(0, 1)
  var planes = [at_most(2, 1), at_most(1, 1)]
  planes.swap(0, first)
  for number, cap in capped(mesh, planes).caps {
    expect_area(cap, 2, outward(planes[number]))
    expect cap.positions.all(position => position[0] >= 3)
    expect cap.open_lines.map(line_length) == [3]
  }
}

test "a tube whose ends no plane passes through is capped as a solid is" {
  tube = seamed_box([0; 3], [2; 3], without: 5)
  caps = closed(tube, [at_most(2, 1), Plane { x: -1, y: 0, z: -2, w: 3 }], 3.5)
  expect_area(caps[0], 2, up)
}

test "a loop that closes is capped, though the mesh has a corner partway along a side" {
  var mesh = seamed_box([0; 3], [2; 3], without: 3)
  solids.add_face(edit mesh, solids.box_face([0, 0, 0], [2, 2, 0.5], 3))
  solids.add_face(edit mesh, solids.box_face([0, 0, 0.5], [2, 2, 2], 3))
  cap = capped(mesh, [at_most(2, 1)]).caps[0]
  expect_area(cap, 4, up)
  expect cap.open_lines.is_empty()
}

const quarter = [at_most(2, 1), at_most(1, 1)]

// Carries a face of a cube with seams on past one of its sides, with that face's vertices.
fn cube_with_flap(face: Int, side: Int, is_turned_over: Bool) -> Mesh<4> {
  var mesh = seamed_box([0; 3], [2; 3])
  corners = List.filled_by(4, k => 4 * face + (side + k) % 4)
  for (end, across) in [(corners[0], corners[3]), (corners[1], corners[2])] {
    var vertex = copy mesh.vertices[end]
    for k in 0..3 {
      vertex.position[k] += (vertex.position[k] - mesh.vertices[across].position[k]) / 2.0
    }

    mesh.vertices.push(vertex)
  }

  (a, b) = (u32(corners[1]), u32(corners[0]))
  mesh.indices.extend(if is_turned_over { [b, a, 24, 24, a, 25] } else { [a, b, 24, a, 24, 25] })
  mesh
}

test "a cube is capped though a face carries on past any of its sides" {
  mesh = cube_with_flap(each(0..6), each(0..4), each(true, false))
  for number, cap in capped(mesh, quarter).caps {
    expect_area(cap, 2, outward(quarter[number]))
    expect cap.outlines.size == 1
  }
}

test "only the flap gives an open line" {
  caps = capped(cube_with_flap(3, 3, false), quarter).caps
  expect caps[0].open_lines == [[[2, -1, 1, 1], [2, -0.5, 1, 1], [2, 0, 1, 1]]]
  expect caps[1].open_lines.is_empty()
}

// Two cubes stand face to face, and open parts touch one side of the first. Returns the open lines.
fn expect_both_cubes(before: Mesh<4>, after: Mesh<4>, seed: u64) -> List<List<[F32; 4]>> {
  cubes = [seamed_box([0; 3], [2; 3]), seamed_box([2, 0, 0], [4, 2, 2])]
  var rng = random.new(seed), mesh = together([before, cubes[0], cubes[1], after])
  if seed % 4 >= 2 { mesh = solids.shuffled(edit rng, mesh) }
  if seed % 2 == 1 { mesh = welded(mesh) }

  caps = capped(mesh, quarter).caps
  for number, cap in caps {
    expect_area(cap, 4, outward(quarter[number]))
    expect cap.positions.all(position => 0 <= position[0] <= 4)
  }

  expect caps[1].open_lines.is_empty()
  caps[0].open_lines
}

test "a cube that stands against another is capped though two sheets touch a side" (seed: u64) {
  var first = Mesh<4> {}, last = Mesh<4> {}
  solids.add_face(edit first, [[0, 0, 2], [0, 0, 0], [-1, -2, 0], [-1, -2, 2]])
  solids.add_face(edit last, [[0, 0, 0], [0, 0, 2], [-2, -1, 2], [-2, -1, 0]])
  expect is_near(expect_both_cubes(first, last, seed).sum(line_length), 2.0 * F64(5).sqrt())
}

test "or an open box does" (seed: u64) {
  open = seamed_box([-2, -2, 0], [0, 0, 2], without: 0)
  expect expect_both_cubes(open, Mesh<4> {}, seed).map(line_length) == [6]
}

test "of planes that turn about one line, those in between leave no slivers behind" {
  scene = turning.turned(Scene(solids.pipes(4), fanned(12)))
  made = capped(scene.mesh(), scene.planes)
  expect closing_fault(made) == none and made.caps[1..10].all(cap => cap == Cap {})
}
