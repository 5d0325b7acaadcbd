// Flattens a plane's points into the grid, where questions about them have exact answers.

import ../geometry { Plane }
import ./grid { Coordinate, Spot, reach }
import ./loops { Step }
import ./pool { Axes, Pool, Position }

// A plane is seen along the axis that's nearest to its normal.
pub fn axes_of(plane: Plane) -> Axes {
  [x, y, z] = [plane.x.abs(), plane.y.abs(), plane.z.abs()]
  if z >= max(x, y) { (0, 1) } else if y >= x { (2, 0) } else { (1, 2) }
}

pub type Projection { across: Int, up: Int, scale: F64 }

// The scale is a power of two, so only a number that's far smaller than the largest loses any bits.
pub fn Projection.fitting(steps: [Step], plane: Plane, pool: Pool) -> Projection {
  (across, up) = axes_of(plane)
  var largest = F32.smallest_normal()
  for step in steps {
    for position in [pool.position(step.from), pool.position(step.to)] {
      largest = max(largest, max(position[across].abs(), position[up].abs()))
    }
  }

  power = F32.from_bits(largest.bits() & F32.infinity().bits())
  Projection { across, up, scale: F64(reach / 4) / F64(power) }
}

pub fn Projection.spot(self, position: Position) -> Spot {
  Spot.new(@coordinate(position[@across]), @coordinate(position[@up]))
}

fn Projection.coordinate(self, number: F32) -> Coordinate {
  (F64(number) * @scale).to_int(-reach, reach) else panic("a cap is within its border's box")
}
