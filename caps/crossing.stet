// Finds the triangles that a plane passes through. A cap needs them all, even those that another
// plane hides, since they say which parts of the plane are in the solid.

import ../geometry { Plane, Vertex }
import ../stages/cutting { needs_polygon }
import ../stages/distances { PlaneGroup, group_planes, outside_bits }
import ./loops { Triangle }
import ./pool { Pool }

// Bit k of `crossed_sides` is set if a plane parts corner k from the next one. `is_polygon` is
// the clip's own choice, since a triangle that was cut the other way would get other points.
pub data Crosser { source: Int, corners: Triangle, crossed_sides: u8, is_polygon: Bool }

pub type Crossers {
  pub all: List<Crosser> = [],
  groups: List<PlaneGroup> = [],

  // For each vertex, a bit for each plane of one group.
  outside: List<u8> = [],

  // One for each triangle.
  crossed_sides: List<u8> = [],
}

pub fn Crossers.new() -> Crossers { Crossers {} }

// The mesh has to be one that a clip accepts.
pub fn Crossers.find<n>(
  edit self,
  vertices: [Vertex<n>],
  indices: [u32],
  planes: [Plane],
  edit pool: Pool,
) {
  group_planes(planes, edit @groups)
  @crossed_sides.clear()
  @crossed_sides.grow_to(indices.size / 3, 0)
  for group in @groups {
    measure(vertices, group, edit @outside)
    mark_sides(indices, @outside, edit @crossed_sides)
  }

  @all.clear()
  for source, crossed_sides in @crossed_sides {
    if crossed_sides == 0 { continue }
    corners = corners_of(source, vertices, indices, edit pool)
    is_polygon = needs_polygon(u32(source), vertices, indices, @groups)
    @all.push(Crosser { source, corners, crossed_sides, is_polygon })
  }
}

simd fn measure<n>(vertices: [Vertex<n>], group: PlaneGroup, edit outside: List<u8>) {
  outside.clear()
  for vertex in vertices {
    outside.push(u8(outside_bits(group.measure(vertex.position))))
  }
}

fn mark_sides(indices: [u32], outside: [u8], edit crossed_sides: [u8]) {
  for source in 0..crossed_sides.size {
    a = outside[Int(indices[3 * source])]
    b = outside[Int(indices[3 * source + 1])]
    c = outside[Int(indices[3 * source + 2])]
    crossed_sides[source] |= u8(a != b) | (u8(b != c) << 1) | (u8(c != a) << 2)
  }
}

pub fn corners_of<n>(
  source: Int,
  vertices: [Vertex<n>],
  indices: [u32],
  edit pool: Pool,
) -> Triangle {
  var corners = [0; 3]
  for k in 0..3 {
    corners[k] = pool.at(vertices[Int(indices[3 * source + k])].position)
  }

  corners
}
