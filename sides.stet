// What the claims mean by a position's side of a plane. No code calls these, so every stage that
// measures a position is held to the same rounding.

import ./flags { Flags }
import ./geometry { Plane, Problem, Vertex }

pub spec fn height(position: [F32; 4], plane: Plane) -> F32 {
  opaque

  (plane.x * position[0] + plane.y * position[1]) + (plane.z * position[2] + plane.w * position[3])
}

pub spec fn is_outside(position: [F32; 4], plane: Plane) -> Bool { height(position, plane) < 0.0 }

pub spec fn is_inside(position: [F32; 4], planes: [Plane]) -> Bool {
  opaque

  every p in 0..planes.size { not is_outside(position, planes[p]) }
}

pub spec fn all_finite(numbers: [F32; 4]) -> Bool {
  numbers[0].is_finite()
    and numbers[1].is_finite()
    and numbers[2].is_finite()
    and numbers[3].is_finite()
}

// A clip refuses any other position.
pub spec fn is_in_reach(position: [F32; 4], planes: [Plane]) -> Bool {
  opaque

  all_finite(position) and every p in 0..planes.size { height(position, planes[p]).is_finite() }
}

// Where a mesh's vertices are, and the planes that it's clipped by.
pub spec data Sides { positions: List<[F32; 4]> = [], planes: List<Plane> = [] }

pub spec fn Sides.of<n>(vertices: [Vertex<n>], planes: [Plane]) -> Sides {
  opaque

  claim result.positions.size == vertices.size and identical(result.planes, planes)
  claim every v in 0..vertices.size { identical(result.positions[v], vertices[v].position) }

  Sides { positions: vertices.map(vertex => vertex.position), planes }
}

// A flag for each vertex that's inside every plane.
pub spec fn Sides.inside(self) -> Flags {
  opaque

  claim result.items.size == @positions.size
  claim every v in 0..@positions.size { result.items[v] == is_inside(@positions[v], @planes) }

  Flags { items: @positions.map(position => is_inside(position, @planes)) }
}

pub spec fn Sides.has_inside(self, vertex: Int) -> Bool { @inside().has(vertex) }

// The number of earlier vertices that are inside.
pub spec fn Sides.rank(self, vertex: Int) -> Int { @inside().rank(vertex) }

pub spec fn Sides.inside_count(self) -> Int { @rank(@positions.size) }

pub spec fn Sides.has_in_reach(self, vertex: Int) -> Bool {
  0 <= vertex < @positions.size and is_in_reach(@positions[vertex], @planes)
}

pub spec fn Sides.is_first_out_of_reach(self, vertex: Int) -> Bool {
  0 <= vertex < @positions.size
    and not @has_in_reach(vertex)
    and every v in 0..vertex { @has_in_reach(v) }
}

pub spec fn has_item<n>(items: [Vertex<n>], at: Int, item: Vertex<n>) -> Bool {
  0 <= at < items.size and identical(items[at], item)
}

// Whether those of the first `count` vertices that are inside are at the start of `copies`, in
// order.
pub spec fn are_copied<n>(
  vertices: [Vertex<n>],
  sides: Sides,
  copies: [Vertex<n>],
  count: Int,
) -> Bool {
  every v in 0..min(count, vertices.size) {
    if sides.has_inside(v) { has_item(copies, sides.rank(v), vertices[v]) }
  }
}

// It fills the lanes that have no plane.
pub spec fn is_blank(plane: Plane) -> Bool {
  plane.x == 0.0 and plane.y == 0.0 and plane.z == 0.0 and plane.w == 0.0
}

pub proof fn blank_has_no_sides(position: [F32; 4], plane: Plane) {
  claim if is_blank(plane) {
    not (height(position, plane) < 0.0 or height(position, plane) > 0.0)
  }

  unfold height(position, plane)
}

// An infinity or a NaN spoils every sum and product that it's in.
pub proof fn finite_height_has_finite_position(position: [F32; 4], plane: Plane) {
  claim if height(position, plane).is_finite() { all_finite(position) }
}

// Whether the triangle is there, and so are the vertices that it names.
pub spec fn Sides.has_corners(self, indices: [u32], triangle: Int) -> Bool {
  0 <= triangle < indices.size / 3
    and indices[3 * triangle] < @positions.size
    and indices[3 * triangle + 1] < @positions.size
    and indices[3 * triangle + 2] < @positions.size
}

// A flag for each triangle that's wholly inside.
pub spec fn Sides.whole(self, indices: [u32]) -> Flags {
  opaque

  claim result.items.size == indices.size / 3
  claim every t in 0..indices.size / 3 {
    result.items[t]
      == (@has_inside(indices[3 * t])
        and @has_inside(indices[3 * t + 1])
        and @has_inside(indices[3 * t + 2]))
  }

  Flags {
    items: range_list(0, indices.size / 3).map(t => {
      @has_inside(indices[3 * t])
        and @has_inside(indices[3 * t + 1])
        and @has_inside(indices[3 * t + 2])
    }),
  }
}

pub spec fn Sides.are_all_whole(self, indices: [u32]) -> Bool {
  every t in 0..indices.size / 3 { @whole(indices).has(t) }
}

// Whether three vertices are all outside the same plane.
pub spec fn Sides.hides(self, a: u32, b: u32, c: u32) -> Bool {
  opaque

  max(a, max(b, c)) < @positions.size and any p in 0..@planes.size {
    is_outside(@positions[Int(a)], @planes[p])
      and is_outside(@positions[Int(b)], @planes[p])
      and is_outside(@positions[Int(c)], @planes[p])
  }
}

pub spec fn Sides.has_hidden(self, indices: [u32], triangle: Int) -> Bool {
  0 <= triangle < indices.size / 3
    and @hides(indices[3 * triangle], indices[3 * triangle + 1], indices[3 * triangle + 2])
}

// Whether `problem` names the first triangle from `start` on that has a bad index.
pub spec fn Sides.is_first_bad_index(self, indices: [u32], start: Int, problem: Problem) -> Bool {
  problem is :bad_index(bad)
    and start <= bad < indices.size / 3
    and not @has_corners(indices, bad)
    and every t in start..bad { @has_corners(indices, t) }
}
