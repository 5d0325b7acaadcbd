// A viewer's scene of about two million triangles, and the planes of each of its frames. The scene
// reaches about 50 from the origin, and z is up.

import clipper { Plane, Vertex }
import random
import ./meshes { Mesh, Place, any_place, ring, scattered }

// The scene is this many times as wide as it is tall.
const flatness = 3.0

// Each part has one of the three sizes of vertex.
pub data World {
  smooth: Mesh<8>,
  colored_parts: List<Mesh<3>>,
  tinted_parts: List<Mesh<4>>,
  textured_parts: List<Mesh<8>>,
  leaves: Mesh<4>,
  walls: Mesh<3>,
}

pub fn World.new() -> World {
  var rng = random.new(1)
  World {
    smooth: ring<8>(edit rng, [0.0, 0.0, 0.0], 22.0, 1000, 500),
    colored_parts: List.filled_by(334, _ => any_part<3>(edit rng)),
    tinted_parts: List.filled_by(333, _ => any_part<4>(edit rng)),
    textured_parts: List.filled_by(333, _ => any_part<8>(edit rng)),
    leaves: scattered<4>(edit rng, 200_000, 45.0, 0.8, flatness),
    walls: scattered<3>(edit rng, 3000, 20.0, 60.0, flatness),
  }
}

// A ring of 12 to 2,000 triangles.
fn any_part<n>(edit rng: random.Rng) -> Mesh<n> {
  columns = 2 + rng.below(30)
  ring<n>(
    edit rng,
    any_place(edit rng, 45.0, flatness),
    0.5 + 2.0 * rng.float(),
    columns + 1,
    columns,
  )
}

// Frames take turns at a perspective view, a section plane and a section box, which all move.
pub fn planes_of(frame: Size) -> List<Plane> {
  angle = 0.021 * F32(frame)
  ahead = [-angle.cos(), -angle.sin(), F32(0)]
  right = [-angle.sin(), angle.cos(), F32(0)]
  up = [F32(0), 0.0, 1.0]
  match frame % 3 {
    0 => {
      eye = mix(ahead, -35.0, up, 6.0)
      [
        Plane.through(eye, mix(ahead, 0.6, right, 1.0)),
        Plane.through(eye, mix(ahead, 0.6, right, -1.0)),
        Plane.through(eye, mix(ahead, 0.35, up, 1.0)),
        Plane.through(eye, mix(ahead, 0.35, up, -1.0)),
        Plane.through(mix(eye, 1.0, ahead, 0.5), ahead),
        Plane.through(mix(eye, 1.0, ahead, 80.0), mix(ahead, -1.0, up, 0.0)),
      ]
    }
    1 => [Plane.through(mix(ahead, 20.0 * (3.0 * angle).sin(), up, 0.0), mix(ahead, 1.0, up, 0.4))]
    else => {
      center = mix(right, 14.0, up, 4.0 * (2.0 * angle).sin())
      [(ahead, F32(24)), (right, F32(20)), (up, F32(9))].flat_map(((axis, reach)) => [
        Plane.through(mix(center, 1.0, axis, -reach), axis),
        Plane.through(mix(center, 1.0, axis, reach), mix(axis, -1.0, up, 0.0)),
      ])
    }
  }
}

fn mix(a: Place, of_a: F32, b: Place, of_b: F32) -> Place {
  [a[0] * of_a + b[0] * of_b, a[1] * of_a + b[1] * of_b, a[2] * of_a + b[2] * of_b]
}
