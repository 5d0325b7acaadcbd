// Boxes and other solids whose caps are known, for the tests and the benchmark.

import clipper { Plane, Vertex }
import math { tau }
import random
import ./meshes { Mesh, Place, any_number }
import ./scenes { Scene, any_planes }
import ./turning { turned }

// Adds a flat, convex face with vertices and a color of its own.
pub fn add_face(edit mesh: Mesh<4>, corners: [Place]) {
  first = u32(mesh.vertices.size)
  for [x, y, z] in corners {
    mesh.vertices.push(Vertex { position: [x, y, z, 1.0], attributes: [F32(first); 4] })
  }

  for last in 2..corners.size {
    mesh.indices.extend([first, first + u32(last - 1), first + u32(last)])
  }
}

// The corners of a box's face, counterclockwise from outside. Faces 0 to 2 are at the low end of
// each axis, and 3 to 5 at the high end.
pub fn box_face(low: Place, high: Place, face: Int) -> List<Place> {
  axis = face % 3
  (across, up) = ((axis + 1) % 3, (axis + 2) % 3)
  var corners = List.filled(4, low)
  for edit corner in corners {
    corner[axis] = if face < 3 { low[axis] } else { high[axis] }
  }

  for k in [1, 2] { corners[k][across] = high[across] }
  for k in [2, 3] { corners[k][up] = high[up] }
  if face < 3 { corners.reversed() } else { corners }
}

// Each face has four vertices of its own.
pub fn seamed_box(low: Place, high: Place, without: Int? = none) -> Mesh<4> {
  var mesh = Mesh<4> {}
  for face in 0..6 {
    if face != without { add_face(edit mesh, box_face(low, high, face)) }
  }

  mesh
}

// Makes one vertex of all that have the same position.
pub fn welded(mesh: Mesh<4>) -> Mesh<4> {
  var numbers = Map<List<u32>, u32>(), joined = Mesh<4> {}
  for index in mesh.indices {
    vertex = mesh.vertices[Int(index)]
    number = numbers.get_or_insert(vertex.position.map(x => x.bits()), u32(joined.vertices.size))
    if number == joined.vertices.size { joined.vertices.push(vertex) }
    joined.indices.push(number)
  }

  joined
}

// Gives each triangle three vertices of its own.
pub fn unwelded(mesh: Mesh<4>) -> Mesh<4> {
  vertices = mesh.indices.map(index => mesh.vertices[Int(index)])
  Mesh { vertices, indices: List.filled_by(vertices.size, at => u32(at)) }
}

// Puts the triangles in any order, and starts each at any corner.
pub fn shuffled(edit rng: random.Rng, mesh: Mesh<4>) -> Mesh<4> {
  var triangles = mesh.indices.chunks(3).map(corners => copy corners)
  rng.shuffle(edit triangles)
  for edit corners in triangles { corners.rotate_left(rng.below(3)) }
  Mesh { ..mesh, indices: triangles.flatten() }
}

pub fn box(low: Place, high: Place) -> Mesh<4> { welded(seamed_box(low, high)) }
pub fn cube(low: F32, high: F32) -> Mesh<4> { box([low; 3], [high; 3]) }

pub fn inside_out(take mesh: Mesh<4>) -> Mesh<4> {
  var flipped = mesh
  for at in 0..flipped.indices.size by 3 { flipped.indices.swap(at, at + 1) }
  flipped
}

pub fn together(parts: [Mesh<4>]) -> Mesh<4> {
  var all = Mesh<4> {}
  for part in parts {
    all.indices.extend(part.indices.map(index => index + u32(all.vertices.size)))
    all.vertices.extend(part.vertices)
  }

  all
}

pub fn octahedron() -> Mesh<4> {
  var mesh = Mesh<4> {}
  for corner in 0..8 {
    [x, y, z] = [1, 2, 4].map(bit => if corner & bit == 0 { F32(1) } else { -1.0 }) else continue
    face: List<Place> = [[x, 0, 0], [0, y, 0], [0, 0, z]]
    add_face(edit mesh, if x * y * z > 0 { face } else { face.reversed() })
  }

  welded(mesh)
}

fn add_block(edit rng: random.Rng, edit mesh: Mesh<4>, low: Place, without: Int?) {
  for face in 0..6 {
    var corners = box_face(low, [low[0] + 1.0, low[1] + 1.0, low[2] + 1.0], face)
    corners.rotate_left(rng.below(2))
    if face != without { add_face(edit mesh, corners) }
  }
}

// A cube of side 1, whose faces may each be divided either way.
pub fn block(edit rng: random.Rng, low: Place, without: Int?) -> Mesh<4> {
  var mesh = Mesh<4> {}
  add_block(edit rng, edit mesh, low, without)
  mesh
}

// Blocks in some of a grid's cells. They touch at faces, edges and corners, and the faces that they
// share may be divided differently.
fn blocks(edit rng: random.Rng) -> Mesh<4> {
  var mesh = Mesh<4> {}
  for cell in 0..27 {
    if rng.chance(0.4) { continue }
    low = [F32(cell % 3) - 1.5, F32(cell / 3 % 3) - 1.5, F32(cell / 9) - 1.5]
    add_block(edit rng, edit mesh, low, none)
  }

  mesh
}

// A plane that may lie along the blocks' faces or edges, or repeat, oppose or nearly match an
// earlier one.
fn awkward_plane(edit rng: random.Rng, earlier: [Plane]) -> Plane {
  if rng.chance(0.4) and rng.choice(earlier) is some(plane) {
    scale = [F32(1), 1.0, 3.0, 0.7, -1.0][rng.below(5)]
    wobble = [0.0, 0.0, 1e-7, 1e-6, 1e-4, 0.1][rng.below(6)]
    moved = [plane.x, plane.y, plane.z, plane.w].map(x => scale * x + any_number(edit rng, wobble))
    return Plane { x: moved[0], y: moved[1], z: moved[2], w: moved[3] }
  }

  if rng.chance(0.5) { return any_planes(edit rng, 1)[0] }
  normal = List.filled_by(3, _ => F32([0, 0, 1, -1][rng.below(4)]))
  Plane { x: normal[0], y: normal[1], z: normal[2], w: [F32(0), 0.3, 0.5, 1.0, 1.5][rng.below(5)] }
}

// Closed solids near the origin, which face outward and don't overlap, and planes through them.
pub fn any_solids(seed: u64) -> Scene {
  var rng = random.new(seed)
  mesh = match rng.below(4) {
    0 => meshes.torus(edit rng, rng.between(3, 9))
    1 => together([cube(-1.5, 1.5), inside_out(cube(-1, 1)), cube(-0.5, 0.5)])
    else => blocks(edit rng)
  }

  var scene = Scene(mesh, [])
  for _ in 0..[1, 2, 2, 3, 4, 6, 12][rng.below(7)] {
    scene.planes.push(awkward_plane(edit rng, scene.planes))
  }

  for _ in 0..rng.below(3) { scene = turned(scene, :tumble(any_number(edit rng, 3.0))) }
  scene
}

// A plate of unit squares, 2 thick. It has a hole at each odd x and odd y, `holes` to a side.
pub fn plate(holes: Size) -> Mesh<4> {
  size = 2 * holes + 1
  var mesh = Mesh<4> {}
  for x in 0..size {
    for y in 0..size {
      if not is_in_plate(x, y, size) { continue }
      for face, (dx, dy) in [(-1, 0), (0, -1), (0, 0), (1, 0), (0, 1), (0, 0)] {
        if face % 3 == 2 or not is_in_plate(x + dx, y + dy, size) {
          add_face(edit mesh, box_face([F32(x), F32(y), 0], [F32(x + 1), F32(y + 1), 2], face))
        }
      }
    }
  }

  welded(mesh)
}

fn is_in_plate(x: Int, y: Int, size: Int) -> Bool {
  0 <= x < size and 0 <= y < size and (x % 2 == 0 or y % 2 == 0)
}

// Bars side by side, which run along the x axis or the y axis. Each is longer than the last.
pub fn bars(count: Size, along: Int) -> Mesh<4> {
  together(List.filled_by(count, bar => {
    var low = [F32(2 * bar), F32(2 * bar), 0], high = [F32(2 * bar + 1), F32(2 * bar + 1), 2]
    low[along] = -1.0 - F32(bar)
    high[along] = F32(2 * count + bar)
    box(low, high)
  }))
}

// Cubes inside each other, which all face outward.
pub fn nested(count: Size) -> Mesh<4> {
  together(List.filled_by(count, layer => cube(-2.0 - F32(layer), 2.0 + F32(layer))))
}

// It stands along z around `(x, 0)`. Its ends are fans from its first corner, which is toward x.
pub fn prism(radius: F64, corners: Size, low: F32, high: F32, x: F64 = 0.0) -> Mesh<4> {
  rim = List.filled_by(corners, at => {
    angle = tau * F64(at) / F64(corners)
    (F32(x + radius * angle.cos()), F32(radius * angle.sin()))
  })

  var mesh = Mesh<4> {}, top = List<Place>(), bottom = List<Place>()
  for at, (x0, y0) in rim {
    (x1, y1) = rim[(at + 1) % corners]
    add_face(edit mesh, [[x0, y0, low], [x1, y1, low], [x1, y1, high], [x0, y0, high]])
    top.push([x0, y0, high])
    bottom.push([x0, y0, low])
  }

  bottom[1..].reverse()
  add_face(edit mesh, top)
  add_face(edit mesh, bottom)
  welded(mesh)
}

// Pipes inside each other, which don't touch. Each is a prism with an inside-out one for its bore,
// so all of their ends lie over each other.
pub fn pipes(count: Size, corners: Size = 24) -> Mesh<4> {
  together(List.filled_by(2 * count, at => {
    wall = prism(F64(at + 1), corners, -F32(count), F32(count))
    if at % 2 == 0 { inside_out(wall) } else { wall }
  }))
}
