// Turns a scene's mesh and planes together, so that what lay in a plane only does to within
// rounding.

import clipper { Plane }
import ./meshes { Place }
import ./scenes { Scene }

// - `tilt`: about x and then y, by these numbers of degrees. New tests should use this one.
// - `tumble`: about z by this many radians, and then a quarter turn about x. It rounds at every
//   step, so no tilt has the same bits, and the scenes of pinned seeds depend on those.
pub type Turn = tilt(F64, F64) | tumble(F32)

pub fn turned(take given: Scene, turn: Turn = :tilt(20.0, 30.0)) -> Scene {
  var scene = given
  for edit vertex in scene.vertices {
    [x, y, z, _] = vertex.position
    vertex.position[..3].copy_from(turn.applied_to([x, y, z]))
  }

  for edit plane in scene.planes {
    [x, y, z] = turn.applied_to([plane.x, plane.y, plane.z])
    plane = Plane { x, y, z, w: plane.w }
  }

  scene
}

pub fn Turn.applied_to(self, place: Place) -> Place {
  [x, y, z] = place
  match self {
    :tilt(about_x, about_y) => {
      (up, out) = rotated(y, z, about_x)
      (ahead, across) = rotated(out, x, about_y)
      [F32(across), F32(up), F32(ahead)]
    }
    :tumble(angle) => [x * angle.cos() - y * angle.sin(), z, -x * angle.sin() - y * angle.cos()]
  }
}

fn rotated(first: F64, second: F64, degrees: F64) -> (F64, F64) {
  angle = degrees.to_radians()
  (first * angle.cos() - second * angle.sin(), first * angle.sin() + second * angle.cos())
}
