import ./stages/marking { stretch_size }
import ./stages/share { batch_size }
import ./tests/comparing { difference, spelled_out }
import ./tests/plain
import ./tests/planes { right_of_zero }

fn vertex(x: F32, y: F32, shade: F32) -> Vertex<1> {
  Vertex { position: [x, y, 0.0, 1.0], attributes: [shade] }
}

const corners = [vertex(-1, 0, 0), vertex(1, 0, 4), vertex(3, 4, 8), vertex(3, 0, 8)]

test "the result lists the vertices inside first, and triangles in their sources' order" {
  visible = clip(corners, [0, 0, 0, 0, 1, 2, 1, 3, 2], [right_of_zero])
  expect visible == Visible {
    vertices: [corners[1], corners[2], corners[3], vertex(0, 0, 2), vertex(0, 1, 2)],
    indices: [3, 0, 1, 3, 1, 4, 0, 2, 1],
    sources: [1, 1, 2],
    cuts: [[Edge { from: 4, to: 3, source: 1 }]],
    counts: Counts { kept: 1, discarded: 1, crossing: 1 },
  }
}

test "no planes keep everything, and no triangles give none" {
  whole = clip(corners, [2, 1, 0], [])
  expect whole.vertices == corners and whole.indices == [2, 1, 0] and whole.cuts.is_empty()
  expect clip(List<Vertex<1>>(), [], [right_of_zero]) == Visible { cuts: [[]] }
}

test "a plane with no normal keeps everything or nothing" {
  expect clip(corners, [0, 1, 2], [Plane { x: 0.0, y: 0.0, z: 0.0, w: 0.0 }]).sources == [0]
  expect clip(corners, [0, 1, 2], [Plane { x: 0.0, y: 0.0, z: 0.0, w: -1.0 }]).sources == []
}

test "a NaN attribute spoils only that attribute of the new points" {
  given = [
    Vertex<3> { position: [-1, 0, 0, 1], attributes: [F32.nan(), 0, 4] },
    Vertex<3> { position: [1, 0, 0, 1], attributes: [1, 2, 4] },
    Vertex<3> { position: [1, 2, 0, 1], attributes: [3, 6, 4] },
  ]

  visible = clip(given, [0, 1, 2], [right_of_zero])
  expect visible.sources.size == 2 and visible.vertices[..2] == given[1..]

  added = visible.vertices[2..]
  expect added.map(point => point.position) == [[0, 0, 0, 1], [0, 1, 0, 1]]
  expect added.all(point => point.attributes[0].is_nan())
  expect added.map(point => (point.attributes[1], point.attributes[2])) == [(1, 4), (3, 4)]
}

// The exact x is 1,000,000.28.
test "far from the origin, a new point is at the nearest 32-bit float" {
  far = [
    Vertex<0> { position: [1_000_000, 0, 0, 1], attributes: [] },
    Vertex<0> { position: [1_000_002, 0, 2, 1], attributes: [] },
    Vertex<0> { position: [1_000_000, 2, 0, 1], attributes: [] },
  ]

  visible = clip(far, [0, 1, 2], [Plane.through([0, 0, 0.28], [0, 0, -1])])
  expect visible.sources.size == 2
  expect visible.vertices[2..].map(point => point.position[0]) == [1_000_000.25, 1_000_000.25]
}

// The eye is at w = 0, and the near plane at w = 1. At a height of -1, the floor meets the near and
// bottom planes along the same line, so rounding decides which of them cuts it.
test "a floor that reaches behind the eye ends at the near plane, to within rounding" {
  height: F32 = each(-0.5, -1.0)
  floor = [
    Vertex<0> { position: [-1.0, height, 3.0, 4.0], attributes: [] },
    Vertex<0> { position: [1.0, height, 3.0, 4.0], attributes: [] },
    Vertex<0> { position: [0.0, height, -5.0, -4.0], attributes: [] },
  ]

  visible = clip(floor, [0, 1, 2], view_planes(:zero_to_one))
  nearest = visible.vertices.min_by(point => point.position[3]) else panic("the floor is visible")
  expect (nearest.position[3] - 1.0).abs() <= 4.0 * F32.epsilon()
}

test "a plane that's given again and again doesn't multiply the pieces without end" {
  plane = Plane { x: 0.7, y: 0.1, z: 0.0, w: 0.03 }
  expect clip(corners, [0, 1, 2], List.filled(200, plane)).sources.size <= 50
}

test "a view through ten doors, each narrower than the last, is one square" {
  wall = [vertex(-30, -20, 0), vertex(31, -22, 0), vertex(1, 40, 0)]
  var doors = List<Plane>()
  for reach in reverse 3..13 {
    door = view_planes(:zero_to_one)[..4].map(side => Plane { ..side, w: F32(reach) })
    doors.extend(door)
  }

  visible = clip(wall, [0, 1, 2], doors)
  expect visible.sources.size == 2
  expect visible.cuts.map(cut => cut.size) == List.filled(36, 0) + [1, 1, 1, 1]
}

test "bad input is refused with a reason" {
  nowhere = Plane { ..right_of_zero, w: F32.infinity() }
  expect clip(corners, [0, 1], []) fails :partial_triangle
  expect clip(corners, [0, 1, 2], [right_of_zero, nowhere]) fails :bad_plane(1)
  expect clip([corners[0], vertex(0, F32.nan(), 0)], [], []) fails :bad_position(1)
  expect clip(corners, [0, 1, 2, 1, 4, 2], []) fails :bad_index(1)
  expect clip(corners[..1], [0, 0, 0, 0, 1, 0], [right_of_zero]) fails :bad_index(1)
  expect clip(List<Vertex<1>>(), [0, 0, 0], []) fails :bad_index(0)
}

fn message(problem: Problem) -> Text { "{problem}" }

test message {
  :partial_triangle => "the number of indices isn't a multiple of 3"
  :bad_plane(1)     => "plane 1 isn't finite"
  :bad_position(2)  => "vertex 2 isn't at a finite distance from every plane"
  :bad_index(3)     => "triangle 3 names a vertex that isn't there"
  :bad_w(4)         => "vertex 4 can't be capped, since its w isn't 1"
  :too_large        => "the mesh has more than 2147483648 vertices or triangles"
}

test "a clip that fails partway doesn't affect the next one" {
  var reused = Clipper<1>.new()
  indices = [u32(0), 1, 2].repeat(batch_size) + [0, 1, 9]
  expect reused.clip(corners, indices, [right_of_zero, right_of_zero]) fails :bad_index(512)

  fresh = clip(corners, [0, 1, 2], [right_of_zero])
  expect reused.clip(corners, [0, 1, 2], [right_of_zero]) == fresh
}

test "in a mesh that's shared among threads, the first fault is named" {
  var vertices = corners.repeat(2 * stretch_size), indices = [u32(0), 1, 2].repeat(20_000)
  indices[3 * 9000 + 1] = u32(vertices.size)
  indices[3 * 15_000] = u32.max_value()
  expect clip(vertices, indices, [right_of_zero]) fails :bad_index(9000)

  vertices[10_000].position[2] = F32.infinity()
  vertices[30_000].position[0] = F32.nan()
  expect clip(vertices, indices, [right_of_zero]) fails :bad_position(10_000)
}

fn expect_as_plain<n>(vertices: [Vertex<n>], indices: [u32], planes: [Plane]) {
  expected = plain.clip(vertices, indices, planes) catch problem {
    expect clip(vertices, indices, planes) fails Problem(actual) and actual == problem
    return
  }

  expect difference(spelled_out(clip(vertices, indices, planes)), expected) == none
}

test "any input is clipped or refused as the plain version does it" (
  vertices: [Vertex<2>],
  indices: [u32],
  planes: [Plane],
) {
  expect_as_plain(vertices, indices, planes)
}

// Random floats are nearly all refused or far apart in size, so these come from a short list.
type Extreme = Int where 0 <= it < 8

fn extreme(choice: Extreme, is_negative: Bool) -> F32 {
  sizes: [F32; 8] = [0.0, F32.from_bits(1), F32.smallest_normal(), 1e-20, 0.3, 1.0, 1e20, 1e38]
  if is_negative { -sizes[choice] } else { sizes[choice] }
}

test "huge and tiny numbers agree too, and give finite positions" (
  numbers: [[(Extreme, Bool); 4]; 3],
) {
  vertices = numbers.map(([x, y, z, w]) => Vertex<9> {
    position: [extreme(x.0, x.1), extreme(y.0, y.1), extreme(z.0, z.1), extreme(w.0, w.1)],
    attributes: [extreme(x.0, y.1); 9],
  })

  planes = view_planes(:minus_one_to_one)
  expect_as_plain(vertices, [0, 1, 2], planes)
  visible = clip(vertices, [0, 1, 2], planes)
  expect visible.vertices.all(point => point.position.all(x => x.is_finite()))
}
