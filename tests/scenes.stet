// Meshes and planes for the tests and the benchmark.

import clipper { Capped, Plane, Vertex, Visible }
import math { tau }
import random

pub data Mesh<n> { vertices: List<Vertex<n>> = [], indices: List<u32> = [] }

// Everything that a clip is given. A helper that has no use for planes takes just a mesh.
pub data Scene { vertices: List<Vertex<4>>, indices: List<u32>, planes: List<Plane> }

pub fn Scene.new(take mesh: Mesh<4>, take planes: List<Plane>) -> Scene {
  Mesh { vertices, indices } = take mesh
  Scene { vertices, indices, planes }
}

pub fn Scene.mesh(self) -> Mesh<4> { Mesh { vertices: @vertices, indices: @indices } }
pub fn Scene.clipped(self) -> Visible<4> { clipper.clip(@vertices, @indices, @planes) }
pub fn Scene.capped(self) -> Capped<4> { clipper.clip_capped(@vertices, @indices, @planes) }

// Returns a number from `-reach` to `reach`.
pub fn any_number(edit rng: random.Rng, reach: F64) -> F32 {
  F32((2.0 * rng.float() - 1.0) * reach)
}

pub fn any_vertex(edit rng: random.Rng, position: [F32; 4]) -> Vertex<4> {
  var attributes = [F32(0); 4]
  for edit attribute in attributes { attribute = F32(rng.float()) }
  Vertex { position, attributes }
}

// Triangles that share no vertices, at random places up to `reach` from the origin along each axis.
// Each corner is up to `size` from its triangle's place.
pub fn scattered(edit rng: random.Rng, count: Size, reach: F64, size: F64) -> Mesh<4> {
  var vertices = List<Vertex<4>>()
  for _ in 0..count {
    place = List.filled_by(3, _ => any_number(edit rng, reach))
    for _ in 0..3 {
      var position = [F32(1); 4]
      for k in 0..3 { position[k] = place[k] + any_number(edit rng, size) }
      vertices.push(any_vertex(edit rng, position))
    }
  }

  Mesh { vertices, indices: List.filled_by(3 * count, index => u32(index)) }
}

// A closed ring around the z axis, of `2 * side * side` triangles that face outward. It reaches 1.4
// from the axis.
pub fn torus(edit rng: random.Rng, side: Size) -> Mesh<4> {
  var vertices = List<Vertex<4>>(), indices = List<u32>()
  for i in 0..side {
    for j in 0..side {
      around = tau * F64(i) / F64(side)
      across = tau * F64(j) / F64(side)
      radius = 1.0 + 0.4 * across.cos()
      x = F32(radius * around.cos())
      y = F32(radius * around.sin())
      vertices.push(any_vertex(edit rng, [x, y, F32(0.4 * across.sin()), 1.0]))

      a = u32(i * side + j)
      b = u32((i + 1) % side * side + j)
      c = u32((i + 1) % side * side + (j + 1) % side)
      d = u32(i * side + (j + 1) % side)
      indices.extend([a, b, c, a, c, d])
    }
  }

  Mesh { vertices, indices }
}

// Planes that face any way, with the origin inside them.
pub fn any_planes(edit rng: random.Rng, count: Size) -> List<Plane> {
  List.filled_by(count, _ => Plane {
    x: any_number(edit rng, 1.0),
    y: any_number(edit rng, 1.0),
    z: any_number(edit rng, 1.0),
    w: F32(0.2 + rng.float()),
  })
}

// - `closing_in`: a few directions take turns, and each plane is nearer than the last.
// - `turning`: each plane is turned a little from the last, once around a circle.
// - `repeated`: a few planes take turns, and come back the same to within `wobble`.
pub type Arrangement = closing_in | turning | repeated | any

// Upright planes around the z axis, which is inside them all.
pub fn arranged(edit rng: random.Rng, arrangement: Arrangement, count: Size) -> List<Plane> {
  sides = rng.between(2, 6)
  start = tau * rng.float()
  wobble = [0.0, 1e-7, 1e-3][rng.below(3)]
  List.filled_by(count, number => {
    progress = F64(number) / F64(count)
    (lap, reach) = match arrangement {
      :closing_in => (F64(number % sides) / F64(sides), 0.5 - 0.4 * progress)
      :turning => (progress, 0.3)
      :repeated => (F64(number % sides) / F64(sides), 0.3)
      :any => (rng.float(), 0.1 + 0.4 * rng.float())
    }

    angle = start + tau * lap
    Plane {
      x: F32(angle.cos()) + any_number(edit rng, wobble),
      y: F32(angle.sin()) + any_number(edit rng, wobble),
      z: any_number(edit rng, wobble),
      w: F32(reach),
    }
  })
}

// A coarse ring that's moved until many planes pass through its side. Some of its triangles are cut
// as polygons, and their neighbors in pieces.
pub fn crowded_scene(seed: u64, arrangement: Arrangement) -> Scene {
  var rng = random.new(seed)
  var mesh = torus(edit rng, rng.between(3, 9))
  for edit vertex in mesh.vertices { vertex.position[0] -= 1.1 }
  var scene = Scene(mesh, arranged(edit rng, arrangement, rng.between(9, 40)))
  if rng.chance(0.2) { scene.snap() }
  scene
}

// Rounds every position and plane to halves. Many corners are then exactly on a plane, many
// distances tie, and some triangles have no area.
pub fn Scene.snap(edit self) {
  for edit vertex in @vertices {
    for edit number in vertex.position { number = to_half(number) }
  }

  for edit plane in @planes {
    plane = Plane {
      x: to_half(plane.x),
      y: to_half(plane.y),
      z: to_half(plane.z),
      w: to_half(plane.w),
    }
  }
}

fn to_half(number: F32) -> F32 { (2.0 * number).round() / 2.0 }

// Returns a small scene of any of the kinds above, sometimes with perspective or a repeated plane.
pub fn any_scene(seed: u64) -> Scene {
  var rng = random.new(seed)
  var mesh = if rng.chance(0.5) {
    torus(edit rng, rng.between(3, 7))
  } else {
    scattered(edit rng, rng.below(50), 1.0, 2.0 * rng.float())
  }

  if rng.chance(0.3) {
    for edit vertex in mesh.vertices { vertex.position[3] += any_number(edit rng, 1.5) }
  }

  var scene = Scene(mesh, any_planes(edit rng, [0, 1, 1, 2, 3, 6, 8, 9, 17, 35][rng.below(10)]))
  if rng.chance(0.3) { scene.planes.extend(clipper.view_planes(:zero_to_one)) }
  if rng.chance(0.2) and rng.choice(scene.planes) is some(again) { scene.planes.push(again) }
  if rng.chance(0.4) { scene.snap() }
  scene
}
