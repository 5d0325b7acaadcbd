// The values that go into a clip and come out of it.

// A position `[x, y, z, w]` and `n` attributes, such as a color's channels. For an ordinary point
// in space, w is 1.
pub data Vertex<n> { position: [F32; 4], attributes: [F32; n] }

pub inline fn blank_vertex<n>() -> Vertex<n> { Vertex { position: [0.0; 4], attributes: [0.0; n] } }

// A position is outside the plane if its dot product with these four numbers is negative. A
// position on the plane counts as inside. The normal `(x, y, z)` needn't have length 1.
pub data Plane { x: F32, y: F32, z: F32, w: F32 }

// Returns the plane through `point` whose inside is the side that `normal` points to.
pub fn Plane.through(point: [F32; 3], normal: [F32; 3]) -> Plane {
  [x, y, z] = normal
  Plane { x, y, z, w: -(x * point[0] + y * point[1] + z * point[2]) }
}

pub fn Plane.is_finite(self) -> Bool {
  @x.is_finite() and @y.is_finite() and @z.is_finite() and @w.is_finite()
}

// The range of z / w that a view shows. OpenGL's starts at -1. Vulkan's, Direct3D's, Metal's and
// WebGPU's start at 0.
pub type DepthRange = minus_one_to_one | zero_to_one

// Returns the left, right, bottom, top, near and far planes of a view, for positions in clip space.
pub fn view_planes(depth: DepthRange) -> [Plane; 6] {
  near_w: F32 = match depth {
    :minus_one_to_one => 1.0
    :zero_to_one => 0.0
  }

  [
    Plane { x: 1.0, y: 0.0, z: 0.0, w: 1.0 },
    Plane { x: -1.0, y: 0.0, z: 0.0, w: 1.0 },
    Plane { x: 0.0, y: 1.0, z: 0.0, w: 1.0 },
    Plane { x: 0.0, y: -1.0, z: 0.0, w: 1.0 },
    Plane { x: 0.0, y: 0.0, z: 1.0, w: near_w },
    Plane { x: 0.0, y: 0.0, z: -1.0, w: 1.0 },
  ]
}

// A new edge along a cut. `from` and `to` are indexes of visible vertices, in the order that the
// visible piece beside the edge winds. `source` is the number of the triangle that was cut.
pub data Edge { from: u32, to: u32, source: u32 }

// The most vertices or triangles that a clip can be given, and the most vertices that it can
// return. An index has 32 bits, and the clipper uses one of them as a flag.
pub const max_count = 1 << 31

// Why a clip was refused. Planes, vertices and triangles are numbered from 0.
// - `partial_triangle`: the number of indices isn't a multiple of 3.
// - `bad_plane`: one of the plane's numbers is infinite or NaN.
// - `bad_position`: the vertex's position is infinite or NaN, or its distance from a plane is too
//   large for an F32.
// - `bad_index`: the triangle names a vertex that isn't there.
// - `bad_w`: the vertex's w isn't 1. Only a capped clip refuses that.
// - `too_large`: there would be more than `max_count` vertices, or more source triangles than that.
//   The points that one batch of cuts makes count too, even if later planes would cut them away.
//   One cap can't have more positions than that, either.
pub type Problem =
  | partial_triangle
  | bad_plane(Int)
  | bad_position(Int)
  | bad_index(Int)
  | bad_w(Int)
  | too_large

Problem is Shown {
  fn text(self) -> Text {
    match self {
      :partial_triangle => "the number of indices isn't a multiple of 3"
      :bad_plane(plane) => "plane {plane} isn't finite"
      :bad_position(vertex) => "vertex {vertex} isn't at a finite distance from every plane"
      :bad_index(triangle) => "triangle {triangle} names a vertex that isn't there"
      :bad_w(vertex) => "vertex {vertex} can't be capped, since its w isn't 1"
      :too_large => "the mesh has more than {max_count} vertices or triangles"
    }
  }
}

// Why a result can't be compacted: one of its triangles or edges names a vertex that isn't there.
// That's never so of a result as a clip returned it.
pub data MissingVertex { index: u32 }

MissingVertex is Shown {
  fn text(self) -> Text { "the result names vertex {@index}, which isn't there" }
}
