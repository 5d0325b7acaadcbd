// Which end of an edge a new point is blended from. The choice changes its last bits, so the clip
// and the caps both make it here.
//
// It's the end that's nearer to the plane, which keeps a long edge's point accurate, and the
// fraction at most 0.5. A tie can't just go to the inside end, since that's the outside one for the
// opposite plane, and the two would give different points. So it goes outside for one of the two.

import ../geometry { Plane }

// Tells a plane from its opposite, by the first of its numbers that isn't 0.
pub fn ties_go_outside(plane: Plane) -> Bool {
  [plane.x, plane.y, plane.z, plane.w].first_where(number => number != 0.0) is some(first)
    and first < 0.0
}

// `rise` is how far the inside end is from the plane, and `depth` is how far the outside one is.
pub inline fn starts_outside(rise: F32, depth: F32, is_tie_outside: Bool) -> Bool {
  // This has no branch, which would be hard to predict where a plane halves many edges.
  (depth < rise) | ((depth == rise) & is_tie_outside)
}
