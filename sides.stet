// What the claims mean by a position's side of a plane. No code calls these, so every stage that
// measures a position is held to the same rounding.

import ./geometry { Plane }

pub spec fn height(position: [F32; 4], plane: Plane) -> F32 {
  opaque

  (plane.x * position[0] + plane.y * position[1]) + (plane.z * position[2] + plane.w * position[3])
}

pub spec fn is_outside(position: [F32; 4], plane: Plane) -> Bool { height(position, plane) < 0.0 }

pub spec fn is_inside(position: [F32; 4], planes: [Plane]) -> Bool {
  every p in 0..planes.size { not is_outside(position, planes[p]) }
}

pub spec fn all_finite(numbers: [F32; 4]) -> Bool {
  numbers[0].is_finite()
    and numbers[1].is_finite()
    and numbers[2].is_finite()
    and numbers[3].is_finite()
}

// A clip refuses any other position.
pub spec fn is_in_reach(position: [F32; 4], planes: [Plane]) -> Bool {
  all_finite(position) and every p in 0..planes.size { height(position, planes[p]).is_finite() }
}

// It fills the lanes that have no plane.
pub spec fn is_blank(plane: Plane) -> Bool {
  plane.x == 0.0 and plane.y == 0.0 and plane.z == 0.0 and plane.w == 0.0
}

pub proof fn blank_has_no_sides(position: [F32; 4], plane: Plane) {
  claim if is_blank(plane) {
    not (height(position, plane) < 0.0 or height(position, plane) > 0.0)
  }

  unfold height(position, plane)
}

// An infinity or a NaN spoils every sum and product that it's in.
pub proof fn finite_height_has_finite_position(position: [F32; 4], plane: Plane) {
  claim if height(position, plane).is_finite() { all_finite(position) }

  unfold height(position, plane)
}
