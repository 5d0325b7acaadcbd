// Planes that several tests use. scenes.stet has the random ones.

import ../geometry { Plane }

pub const right_of_zero = Plane { x: 1.0, y: 0.0, z: 0.0, w: 0.0 }
pub const above_zero = Plane { x: 0.0, y: 1.0, z: 0.0, w: 0.0 }

pub fn at_most(axis: Int, limit: F32) -> Plane {
  var normal = [F32(0); 3]
  normal[axis] = -1.0
  Plane.through([limit; 3], normal)
}

pub fn at_least(axis: Int, limit: F32) -> Plane { opposite(at_most(axis, limit)) }

pub fn opposite(plane: Plane) -> Plane {
  Plane { x: -plane.x, y: -plane.y, z: -plane.z, w: -plane.w }
}

// Upright planes through one line, each turned by some degrees from the last.
pub fn fanned(count: Size, x: F32 = 1.0, y: F32 = 2.0, degrees: F64 = 1.0) -> List<Plane> {
  List.filled_by(count, number => {
    angle = (F64(number) * degrees).to_radians()
    Plane.through([x, y, 0], [F32(angle.cos()), F32(angle.sin()), 0])
  })
}
