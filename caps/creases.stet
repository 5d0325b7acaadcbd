// Finds the crease that a plane makes in an earlier plane's cap. It leads from where the cap's
// border leaves the plane to where it comes back.

import vectors { Vec3, vec3 }
import ../geometry { Plane }
import ./loops { PointId, Step }
import ./pool { Pool, distance }

// A point on the line where two planes meet. `change` is 1 where the border leaves, -1 where it
// comes back, and 0 where a crease just has to pass through.
type Stop { place: F64, point: PointId, change: Int }

// Working memory. No call affects a later one.
pub type Creaser { stops: List<Stop> = [], open: List<Stop> = [] }

pub fn Creaser.new() -> Creaser { Creaser {} }

fn normal(plane: Plane) -> Vec3<F64> { vec3(plane.x, plane.y, plane.z).to_f64() }

// Joins the border's loose ends in their order along the line where the planes meet.
//
// The crease also stops at each point of the cap or of the mesh's cut that's right on that line.
// Where the solid only touches a plane, its steps then cancel, and leave no outline.
pub fn Creaser.along_line(
  edit self,
  border: [Step],
  cut: [Step],
  own: Plane,
  plane: Plane,
  edit pool: Pool,
  edit crease: List<Step>,
) {
  direction = normal(own).cross(normal(plane))
  @stops.clear()
  for step in border {
    match (pool.is_outside(step.from), pool.is_outside(step.to)) {
      (false, true) => @stops.push(stop(pool.cut(step.from, step.to), 1, direction, pool))
      (true, false) => @stops.push(stop(pool.cut(step.to, step.from), -1, direction, pool))
      else => if pool.is_on_plane(step.from) { @stops.push(stop(step.from, 0, direction, pool)) }
    }
  }

  if @stops.is_empty() { return }
  for step in cut {
    if distance(pool.position(step.from), own) == 0.0 {
      @stops.push(stop(step.from, 0, direction, pool))
    }
  }

  @stops.sort_by(here => (here.place, here.point))
  @join_stops(edit crease)
}

fn stop(point: PointId, change: Int, direction: Vec3<F64>, pool: Pool) -> Stop {
  [x, y, z, _] = pool.position(point)
  Stop { place: vec3(x, y, z).to_f64().dot(direction), point, change }
}

// The ends are matched as brackets are, since solids may overlap. Only the innermost crease goes
// through the stops on its way.
fn Creaser.join_stops(edit self, edit crease: List<Step>) {
  @open.clear()
  for here in @stops {
    if @open.pop() is some(last) {
      step = Step { from: last.point, to: here.point }
      if last.point != here.point {
        crease.push(if last.change > 0 { step } else { step.reversed() })
      }

      if here.change == -last.change { continue }
      @open.push(Stop { ..here, change: last.change })
    }

    if here.change != 0 { @open.push(here) }
  }
}
