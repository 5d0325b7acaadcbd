// A section viewer in miniature. It slices a colored ring with two planes, and prints what's left
// as an SVG picture, with a cap on each cut and its outlines in white.

import clipper { Cap, Capped, Plane, Vertex }
import markup
import math { tau }

// The attributes are red, green and blue.
type Colored = Vertex<3>
type Spot { x: F32, y: F32, nearness: F32 }
type Shape { nearness: F32, svg: Html }

const steps_around = 40
const steps_across = 18

fn ring() -> (List<Colored>, List<u32>) {
  var vertices = List<Colored>(), indices = List<u32>()
  for i in 0..steps_around {
    for j in 0..steps_across {
      vertices.push(ring_vertex(F32(tau) * F32(i) / steps_around, F32(tau) * F32(j) / steps_across))
      indices.extend([index(i, j), index(i + 1, j), index(i + 1, j + 1)])
      indices.extend([index(i, j), index(i + 1, j + 1), index(i, j + 1)])
    }
  }

  (vertices, indices)
}

fn index(i: Int, j: Int) -> u32 { u32(i % steps_around * steps_across + j % steps_across) }

fn ring_vertex(around: F32, across: F32) -> Colored {
  radius = 1.0 + 0.45 * across.cos()
  Colored {
    position: [radius * around.cos(), radius * around.sin(), 0.45 * across.sin(), 1.0],
    attributes: [0.65 + 0.35 * around.cos(), 0.6 + 0.3 * across.sin(), 0.65 - 0.35 * around.cos()],
  }
}

// Looks down at the ring from in front of it.
fn project(position: [F32; 4]) -> Spot {
  [x, y, z, _] = position
  Spot { x: 400.0 + 240.0 * x, y: 320.0 - 240.0 * (0.6 * y + 0.8 * z), nearness: 0.6 * z - 0.8 * y }
}

fn points(spots: [Spot]) -> Text {
  spots.map(spot => "{spot.x.to_fixed(1)},{spot.y.to_fixed(1)}").join(" ")
}

// Pieces and caps wind as the ring does, so those that wind the other way on the screen are hidden.
fn faces_us(spots: [Spot]) -> Bool {
  [a, b, c] = spots else panic("a triangle has three corners")
  (b.x - a.x) * (c.y - a.y) < (b.y - a.y) * (c.x - a.x)
}

fn nearness(spots: [Spot]) -> F32 { spots.sum(spot => spot.nearness) / F32(spots.size) }

// The back of a triangle is drawn dark, so a gap in the caps would show.
fn triangle_shape(corners: [Colored]) -> Shape {
  spots = corners.map(corner => project(corner.position))
  is_front = faces_us(spots)
  brightness: F32 = if is_front { 255.0 } else { 110.0 }
  color = List
    .filled_by(3, channel => {
      mean = corners.sum(corner => corner.attributes[channel]) / 3.0
      (brightness * mean).to_int_clamped(0, 255).hex(2)
    })
    .join("")

  Shape {
    nearness: if is_front { nearness(spots) } else { -F32.infinity() },
    svg: "<polygon points='{points(spots)}' fill='#{color}' stroke='#202430' stroke-width='0.4'/>",
  }
}

// Both planes face us, so nothing is in front of their caps.
fn cap_picture(cap: Cap, color: Str) -> Html {
  spots = cap.positions.map(project)
  triangles = cap.indices.chunks(3).map(corners => points(corners.map(at => spots[Int(at)])))
  outlines = cap.outlines.map(outline => points((outline + [outline[0]]).map(at => spots[Int(at)])))
  """
    <g fill='{color}' stroke='#202430' stroke-width='0.2'>{triangles.map(polygon)}</g>
    <g fill='none' stroke='white' stroke-width='3' stroke-linejoin='round'>{outlines.map(polyline)}</g>
    """
}

fn polygon(corners: Text) -> Html { "<polygon points='{corners}'/>" }
fn polyline(corners: Text) -> Html { "<polyline points='{corners}'/>" }

fn picture(capped: Capped<3>) -> Html {
  visible = capped.visible
  var shapes = List<Shape>()
  for corners in visible.indices.chunks(3) {
    shapes.push(triangle_shape(corners.map(at => visible.vertices[Int(at)])))
  }

  shapes.sort_by(shape => shape.nearness)
  """
    <svg xmlns='http://www.w3.org/2000/svg' width='800' height='560'>
    <rect width='800' height='560' fill='#14161c'/>
    {shapes.map(shape => shape.svg)}
    {cap_picture(capped.caps[0], "#d9822b")}
    {cap_picture(capped.caps[1], "#f2c14e")}
    </svg>
    """
}

fn main() {
  (vertices, indices) = ring()
  planes = [
    Plane.through([0.0, -0.35, 0.0], [-0.3, 1.0, 0.0]),
    Plane.through([0.0, 0.0, 0.5], [-0.4, 0.0, -1.0]),
  ]

  capped = clipper.clip_capped(vertices, indices, planes)
  Console.print(picture(capped).text())

  visible = capped.visible
  counts = visible.counts
  Log.line(
    "{counts.kept} triangles kept, {counts.discarded} discarded and {counts.crossing} crossing"
  )
  Log.line(
    "{visible.sources.size} visible triangles, {visible.cuts.sum(cut => cut.size)} new edges"
  )
  Log.line("{capped.caps.sum(cap => cap.indices.size / 3)} triangles in caps")
}
