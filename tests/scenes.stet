// Meshes together with planes, for the tests and the benchmarks.

import clipper { Capped, Plane, Vertex, Visible }
import math { tau }
import random
import ./meshes { Mesh, any_number, scattered, torus }

// Everything that a clip is given. A helper that has no use for planes takes just a mesh.
pub data Scene { vertices: List<Vertex<4>>, indices: List<u32>, planes: List<Plane> }

pub fn Scene.new(take mesh: Mesh<4>, take planes: List<Plane>) -> Scene {
  Mesh { vertices, indices } = take mesh
  Scene { vertices, indices, planes }
}

pub fn Scene.mesh(self) -> Mesh<4> { Mesh { vertices: @vertices, indices: @indices } }
pub fn Scene.clipped(self) -> Visible<4> { clipper.clip(@vertices, @indices, @planes) }
pub fn Scene.capped(self) -> Capped<4> { clipper.clip_capped(@vertices, @indices, @planes) }

// Planes that face any way, with the origin inside them.
pub fn any_planes(edit rng: random.Rng, count: Size) -> List<Plane> {
  List.filled_by(count, _ => Plane {
    x: any_number(edit rng, 1.0),
    y: any_number(edit rng, 1.0),
    z: any_number(edit rng, 1.0),
    w: F32(0.2 + rng.float()),
  })
}

// - `closing_in`: a few directions take turns, and each plane is nearer than the last.
// - `turning`: each plane is turned a little from the last, once around a circle.
// - `repeated`: a few planes take turns, and come back the same to within `wobble`.
pub type Arrangement = closing_in | turning | repeated | any

// Upright planes around the z axis, which is inside them all.
pub fn arranged(edit rng: random.Rng, arrangement: Arrangement, count: Size) -> List<Plane> {
  sides = rng.between(2, 6)
  start = tau * rng.float()
  wobble = [0.0, 1e-7, 1e-3][rng.below(3)]
  List.filled_by(count, number => {
    progress = F64(number) / F64(count)
    (lap, reach) = match arrangement {
      :closing_in => (F64(number % sides) / F64(sides), 0.5 - 0.4 * progress)
      :turning => (progress, 0.3)
      :repeated => (F64(number % sides) / F64(sides), 0.3)
      :any => (rng.float(), 0.1 + 0.4 * rng.float())
    }

    angle = start + tau * lap
    Plane {
      x: F32(angle.cos()) + any_number(edit rng, wobble),
      y: F32(angle.sin()) + any_number(edit rng, wobble),
      z: any_number(edit rng, wobble),
      w: F32(reach),
    }
  })
}

// A coarse ring that's moved until many planes pass through its side. Some of its triangles are cut
// as polygons, and their neighbors in pieces.
pub fn crowded_scene(seed: u64, arrangement: Arrangement) -> Scene {
  var rng = random.new(seed)
  var mesh = torus(edit rng, rng.between(3, 9))
  for edit vertex in mesh.vertices { vertex.position[0] -= 1.1 }
  var scene = Scene(mesh, arranged(edit rng, arrangement, rng.between(9, 40)))
  if rng.chance(0.2) { scene.snap() }
  scene
}

// Rounds every position and plane to halves. Many corners are then exactly on a plane, many
// distances tie, and some triangles have no area.
pub fn Scene.snap(edit self) {
  for edit vertex in @vertices {
    for edit number in vertex.position { number = to_half(number) }
  }

  for edit plane in @planes {
    plane = Plane {
      x: to_half(plane.x),
      y: to_half(plane.y),
      z: to_half(plane.z),
      w: to_half(plane.w),
    }
  }
}

fn to_half(number: F32) -> F32 { (2.0 * number).round() / 2.0 }

// Returns a small scene of a ring or scattered triangles, sometimes with perspective or a repeated
// plane.
pub fn any_scene(seed: u64) -> Scene {
  var rng = random.new(seed)
  var mesh = if rng.chance(0.5) {
    torus(edit rng, rng.between(3, 7))
  } else {
    scattered<4>(edit rng, rng.below(50), 1.0, 2.0 * rng.float())
  }

  if rng.chance(0.3) {
    for edit vertex in mesh.vertices { vertex.position[3] += any_number(edit rng, 1.5) }
  }

  var scene = Scene(mesh, any_planes(edit rng, [0, 1, 1, 2, 3, 6, 8, 9, 17, 35][rng.below(10)]))
  if rng.chance(0.3) { scene.planes.extend(clipper.view_planes(:zero_to_one)) }
  if rng.chance(0.2) and rng.choice(scene.planes) is some(again) { scene.planes.push(again) }
  if rng.chance(0.4) { scene.snap() }
  scene
}
