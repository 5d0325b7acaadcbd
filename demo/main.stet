// A section viewer in miniature. It slices a colored ring with two planes, and prints what's left
// as an SVG picture, with the edges along the cuts in white.

import clipper { Plane, Vertex, Visible }
import markup
import math { tau }

// The attributes are red, green and blue.
type Colored = Vertex<3>
type Spot { x: F32, y: F32, nearness: F32 }
type Shape { nearness: F32, svg: Html }

const steps_around = 40
const steps_across = 18

fn ring() -> (List<Colored>, List<u32>) {
  var vertices = List<Colored>(), indices = List<u32>()
  for i in 0..steps_around {
    for j in 0..steps_across {
      vertices.push(ring_vertex(F32(tau) * F32(i) / steps_around, F32(tau) * F32(j) / steps_across))
      indices.extend([index(i, j), index(i + 1, j), index(i + 1, j + 1)])
      indices.extend([index(i, j), index(i + 1, j + 1), index(i, j + 1)])
    }
  }

  (vertices, indices)
}

fn index(i: Int, j: Int) -> u32 { u32(i % steps_around * steps_across + j % steps_across) }

fn ring_vertex(around: F32, across: F32) -> Colored {
  radius = 1.0 + 0.45 * across.cos()
  Colored {
    position: [radius * around.cos(), radius * around.sin(), 0.45 * across.sin(), 1.0],
    attributes: [0.65 + 0.35 * around.cos(), 0.6 + 0.3 * across.sin(), 0.65 - 0.35 * around.cos()],
  }
}

// Looks down at the ring from in front of it.
fn project(vertex: Colored) -> Spot {
  [x, y, z, _] = vertex.position
  Spot { x: 400.0 + 240.0 * x, y: 320.0 - 240.0 * (0.6 * y + 0.8 * z), nearness: 0.6 * z - 0.8 * y }
}

fn points(spots: [Spot]) -> Text {
  spots.map(spot => "{spot.x.to_fixed(1)},{spot.y.to_fixed(1)}").join(" ")
}

// Pieces keep their facing, so those that wind the other way on the screen are the ring's inner
// wall, which is drawn dark.
fn triangle_shape(corners: [Colored]) -> Shape {
  spots = corners.map(project)
  [a, b, c] = spots else panic("a triangle has three corners")
  faces_us = (b.x - a.x) * (c.y - a.y) < (b.y - a.y) * (c.x - a.x)
  brightness: F32 = if faces_us { 255.0 } else { 110.0 }
  color = List
    .filled_by(3, channel => {
      mean = corners.sum(corner => corner.attributes[channel]) / 3.0
      (brightness * mean).to_int_clamped(0, 255).hex(2)
    })
    .join("")

  Shape {
    nearness: (a.nearness + b.nearness + c.nearness) / 3.0,
    svg: "<polygon points='{points(spots)}' fill='#{color}' stroke='#202430' stroke-width='0.4'/>",
  }
}

// An edge is brought forward a little, so that it's drawn over the piece beside it.
fn edge_shape(from: Colored, to: Colored) -> Shape {
  spots = [project(from), project(to)]
  Shape {
    nearness: max(spots[0].nearness, spots[1].nearness) + 0.1,
    svg: "<polyline points='{points(spots)}' stroke='white' stroke-width='3' stroke-linecap='round'/>",
  }
}

fn picture(visible: Visible<3>) -> Html {
  var shapes = List<Shape>()
  for corners in visible.indices.chunks(3) {
    shapes.push(triangle_shape(corners.map(at => visible.vertices[Int(at)])))
  }

  for edge in visible.cuts.flatten() {
    shapes.push(edge_shape(visible.vertices[Int(edge.from)], visible.vertices[Int(edge.to)]))
  }

  shapes.sort_by(shape => shape.nearness)
  """
    <svg xmlns='http://www.w3.org/2000/svg' width='800' height='560'>
    <rect width='800' height='560' fill='#14161c'/>
    {shapes.map(shape => shape.svg)}
    </svg>
    """
}

fn main() {
  (vertices, indices) = ring()
  planes = [
    Plane.through([0.0, -0.35, 0.0], [-0.3, 1.0, 0.0]),
    Plane.through([0.0, 0.0, 0.5], [-0.4, 0.0, -1.0]),
  ]

  visible = clipper.clip(vertices, indices, planes)
  Console.print(picture(visible).text())

  counts = visible.counts
  Log.line(
    "{counts.kept} triangles kept, {counts.discarded} discarded and {counts.crossing} crossing"
  )
  Log.line(
    "{visible.sources.size} visible triangles, {visible.cuts.sum(cut => cut.size)} new edges"
  )
}
