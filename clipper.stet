// Trims batches of triangles against planes.

pub module

import ./geometry

pub type Vertex<n> = geometry.Vertex<n>
pub type Plane = geometry.Plane
pub type DepthRange = geometry.DepthRange

// Returns the left, right, bottom, top, near and far planes of a view, for positions in clip space.
pub fn view_planes(depth: DepthRange) -> [Plane; 6] { geometry.view_planes(depth) }
