// Rings and scattered triangles with random attributes, for the tests and the benchmarks. Pinned
// seeds and the benchmarks' scenes depend on the order in which these draw their numbers.

import clipper { Vertex }
import math { tau }
import random

pub data Mesh<n> { vertices: List<Vertex<n>> = [], indices: List<u32> = [] }
pub type Place = [F32; 3]

// Returns a number from `-reach` to `reach`.
pub fn any_number(edit rng: random.Rng, reach: F64) -> F32 {
  F32((2.0 * rng.float() - 1.0) * reach)
}

// It's up to `reach` from the origin along x and y, and `flatness` times less along z.
pub fn any_place(edit rng: random.Rng, reach: F64, flatness: F64 = 1.0) -> Place {
  [any_number(edit rng, reach), any_number(edit rng, reach), any_number(edit rng, reach / flatness)]
}

pub fn any_vertex<n>(edit rng: random.Rng, place: Place, offset: Place) -> Vertex<n> {
  var vertex = Vertex<n> { position: [F32(1); 4], attributes: [F32(0); n] }
  for k in 0..3 { vertex.position[k] = place[k] + offset[k] }
  for edit attribute in vertex.attributes { attribute = F32(rng.float()) }
  vertex
}

// Triangles that share no vertices, at random places up to `reach` from the origin. Each corner is
// up to `size` from its triangle's place.
pub fn scattered<n>(
  edit rng: random.Rng,
  count: Size,
  reach: F64,
  size: F64,
  flatness: F64 = 1.0,
) -> Mesh<n> {
  var mesh = Mesh<n> { indices: List.filled_by(3 * count, index => u32(index)) }
  mesh.vertices.reserve_exact(3 * count)
  for _ in 0..count {
    place = any_place(edit rng, reach, flatness)
    for _ in 0..3 {
      offset = any_place(edit rng, size, flatness)
      mesh.vertices.push(any_vertex<n>(edit rng, place, offset))
    }
  }

  mesh
}

// A closed, level ring of `2 * rows * columns` triangles, which share their vertices and face
// outward. It reaches 1.4 times `radius` from its center.
pub fn ring<n>(
  edit rng: random.Rng,
  center: Place,
  radius: F64,
  rows: Int,
  columns: Int,
) -> Mesh<n> {
  var mesh = Mesh<n> {}
  mesh.vertices.reserve_exact(rows * columns)
  mesh.indices.reserve_exact(6 * rows * columns)
  for i in 0..rows {
    for j in 0..columns {
      around = tau * F64(i) / F64(rows)
      across = tau * F64(j) / F64(columns)
      out = radius * (1.0 + 0.4 * across.cos())
      offset = [F32(out * around.cos()), F32(out * around.sin()), F32(radius * 0.4 * across.sin())]
      mesh.vertices.push(any_vertex<n>(edit rng, center, offset))

      a = u32(i * columns + j)
      b = u32((i + 1) % rows * columns + j)
      c = u32((i + 1) % rows * columns + (j + 1) % columns)
      d = u32(i * columns + (j + 1) % columns)
      mesh.indices.extend([a, b, c, a, c, d])
    }
  }

  mesh
}

// The ring that most tests use, which has a radius of 1 around the origin.
pub fn torus(edit rng: random.Rng, side: Size) -> Mesh<4> {
  ring<4>(edit rng, [0; 3], 1.0, side, side)
}
