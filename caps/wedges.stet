// Tells solids apart along a side that they share. Around that side, each solid is a wedge between
// two of its triangles, and no other triangle is in that wedge unless something overlaps the solid.

import math { tau }
import ./loops { PointId }
import ./pool { Pool }
import ./runs { Run }

// The way that a triangle leads away from a side, in radians around it. Rounding may have turned it
// by up to `slack`.
type Bearing { angle: F64, slack: F64 }

// A triangle with no area has no bearing, and mustn't be moved past all of the others.
const most_slack = 0.1

fn bearing(run: Run, pool: Pool) -> Bearing {
  low = pool.place(run.points.0)
  (along, out) = (pool.place(run.points.1) - low, pool.place(run.apex) - low)
  across = along.unit_perpendicular() else panic("a run's ends differ")
  angle = out.dot(along.cross(across)).atan2(out.dot(across) * along.length())

  reach = along.length() + out.length()
  error = 4.0 * F64(F32.epsilon()) * (low.length() + reach)
  Bearing { angle, slack: min(most_slack, error * reach / along.cross(out).length()) }
}

// Whether two triangles on one side lie against each other, as those of touching solids do.
pub fn are_folded(first: Run, second: Run, pool: Pool) -> Bool {
  (a, b) = (bearing(first, pool), bearing(second, pool))
  apart = (a.angle - b.angle).abs()
  min(apart, tau - apart) <= a.slack + b.slack
}

// Six times the volume between a point and a run's triangle. It's negative if that faces the point.
pub fn volume_from(origin: PointId, run: Run, pool: Pool) -> F64 {
  from = pool.place(origin)
  base = (pool.place(run.points.0) - from).cross(pool.place(run.points.1) - from)
  base.dot(pool.place(run.apex) - from) * if run.is_forward { 1.0 } else { -1.0 }
}

// Returns the sources of each wedge's two triangles. The side has to be run as often one way as the
// other.
pub fn wedges(side: [Run], is_inside_out: Bool, pool: Pool) -> List<(Int, Int)> {
  // Each wedge is narrowed by its slack, so that one ends before the next begins where they touch.
  around = side.sorted_by(run => {
    Bearing { angle, slack } = bearing(run, pool)
    if run.is_forward == is_inside_out {
      ((angle + slack + tau) % tau, run.source)
    } else {
      ((angle - slack + tau) % tau, -run.source)
    }
  })

  // They're matched as brackets are. The ends that come too early belong to the last beginnings.
  var pairs = List<(Int, Int)>(), begun = List<Int>(), early = List<Int>()
  for run in around {
    if run.is_forward == is_inside_out {
      begun.push(run.source)
    } else if begun.pop() is some(first) {
      pairs.push((first, run.source))
    } else {
      early.push(run.source)
    }
  }

  for last in early {
    pairs.push((begun.pop() else panic("the side is balanced"), last))
  }

  pairs
}
