// Finds the crease that a plane makes in an earlier plane's cap. It leads from where the cap's
// border leaves the plane to where it comes back.

import vectors { Vec3, vec3 }
import ../geometry { Plane }
import ./filling { Filler }
import ./grid { compare, side }
import ./loops { PointId, Step, Tracer, Triangle }
import ./pool { Pool, distance }
import ./projection { Projection }
import ./shapes { keep_inside }

// Rounding scatters the border's loose ends around the line where two planes meet, by its own size
// over the sine of their angle. Below this sine, that line isn't a safe place for the crease.
const least_steep_sine = 0.25

// A point on the line where two planes meet. `change` is 1 where the border leaves, -1 where it
// comes back, and 0 where a crease just has to pass through.
type Stop { place: F64, point: PointId, change: Int }

// Working memory. No call affects a later one.
pub type Creaser {
  stops: List<Stop> = [],
  open: List<Stop> = [],
  filler: Filler = Filler.new(),
  tracer: Tracer = Tracer.new(),
  triangles: List<Triangle> = [],
  outline: List<PointId> = [],
  steps: List<Step> = [],
}

pub fn Creaser.new() -> Creaser { Creaser {} }

// Adds the crease for a border that lies in `own`. The pool has measured `plane`, and has cut the
// border's steps by it. `cut` is that plane's cut through the mesh.
pub fn Creaser.find(
  edit self,
  border: [Step],
  cut: [Step],
  own: Plane,
  plane: Plane,
  edit pool: Pool,
  edit crease: List<Step>,
) {
  (a, b) = (normal(own), normal(plane))
  if are_one_plane(own, plane) {
    // Only rounding puts any of the cap outside, so it stays whole.
    for step in border {
      if pool.outside_part(step) is some(part) { crease.push(part) }
    }
  } else if a.cross(b).length() >= least_steep_sine * a.length() * b.length() {
    @along_line(border, cut, own, plane, edit pool, edit crease)
  } else if a.dot(b) > 0.0 and not border.any(step => pool.is_well_inside(step.from, b.length())) {
    // What's left of the cap lies in the new plane too, so that one's cap takes it over. Otherwise
    // planes through one line would each cut up the slivers of all the earlier ones.
    for step in border {
      if pool.inside_part(step) is some(part) { crease.push(part.reversed()) }
    }
  } else if border.any(step => not pool.is_outside(step.from)) {
    @through_triangles(border, own, edit pool, edit crease)
  }
}

// They may face opposite ways. These products are exact.
fn are_one_plane(first: Plane, second: Plane) -> Bool {
  a = [F64(first.x), first.y, first.z, first.w]
  b = [F64(second.x), second.y, second.z, second.w]
  [1, 2, 3].all(i => [0, 1, 2].all(j => a[i] * b[j] == a[j] * b[i]))
}

fn normal(plane: Plane) -> Vec3<F64> { vec3(plane.x, plane.y, plane.z).to_f64() }

// Joins the border's loose ends in their order along the line where the planes meet.
//
// The crease also stops at each point of the cap or of the mesh's cut that's right on that line.
// Where the solid only touches a plane, its steps then cancel, and leave no outline.
fn Creaser.along_line(
  edit self,
  border: [Step],
  cut: [Step],
  own: Plane,
  plane: Plane,
  edit pool: Pool,
  edit crease: List<Step>,
) {
  direction = normal(own).cross(normal(plane))
  @stops.clear()
  for step in border {
    match (pool.is_outside(step.from), pool.is_outside(step.to)) {
      (false, true) => @stops.push(stop(pool.cut(step.from, step.to), 1, direction, pool))
      (true, false) => @stops.push(stop(pool.cut(step.to, step.from), -1, direction, pool))
      else => if pool.is_on_plane(step.from) { @stops.push(stop(step.from, 0, direction, pool)) }
    }
  }

  if @stops.is_empty() { return }
  for step in cut {
    if distance(pool.position(step.from), own) == 0.0 {
      @stops.push(stop(step.from, 0, direction, pool))
    }
  }

  @stops.sort_by(here => (here.place, here.point))
  @join_stops(edit crease)
}

fn stop(point: PointId, change: Int, direction: Vec3<F64>, pool: Pool) -> Stop {
  Stop { place: pool.place(point).dot(direction), point, change }
}

// The ends are matched as brackets are, since solids may overlap. Only the innermost crease goes
// through the stops on its way.
fn Creaser.join_stops(edit self, edit crease: List<Step>) {
  @open.clear()
  for here in @stops {
    if @open.pop() is some(last) {
      step = Step { from: last.point, to: here.point }
      if last.point != here.point {
        crease.push(if last.change > 0 { step } else { step.reversed() })
      }

      if here.change == -last.change { continue }
      @open.push(Stop { ..here, change: last.change })
    }

    if here.change != 0 { @open.push(here) }
  }
}

// Fills the cap and cuts its triangles, so the crease stays within the cap however it wanders.
fn Creaser.through_triangles(
  edit self,
  border: [Step],
  own: Plane,
  edit pool: Pool,
  edit crease: List<Step>,
) {
  @triangles.clear()
  @filler.fill(border, own, edit pool, edit @triangles)

  // The points from here on are where the crease passes from one triangle to the next.
  first_passing = pool.size()
  @steps.clear()
  for triangle in @triangles { keep_inside(triangle, edit pool, edit @outline, edit @steps) }
  for edit step in @steps { step = step.reversed() }

  view = Projection.fitting(border, own, pool)
  @tracer.cancel(edit @steps)
  @tracer.take_loops(edit @steps, points => {
    straighten(points + [points[0]], first_passing, view, pool, edit crease)
  })

  @tracer.follow_lines(@steps, points => straighten(points, first_passing, view, pool, edit crease))
}

// Adds a path's steps, without the passing points that it doesn't need. If they stayed, each plane
// could double their number.
fn straighten(
  path: [PointId],
  first_passing: PointId,
  view: Projection,
  pool: Pool,
  edit crease: List<Step>,
) {
  var start = 0
  for end in 1..path.size {
    if path[end] < first_passing or end == path.size - 1 {
      add_shortcuts(path[start..end + 1], view, pool, edit crease)
      start = end
    }
  }
}

fn add_shortcuts(path: [PointId], view: Projection, pool: Pool, edit crease: List<Step>) {
  if path.size <= 2 or is_straight(path, pool) or has_shortcut(path, view, pool) {
    crease.push(Step { from: path[0], to: path[path.size - 1] })
  } else {
    // allow(may-not-terminate): each call has about half of the path.
    add_shortcuts(path[..path.size / 2 + 1], view, pool, edit crease)
    add_shortcuts(path[path.size / 2..], view, pool, edit crease)
  }
}

// Whether a path is within rounding of the line between its ends.
fn is_straight(path: [PointId], pool: Pool) -> Bool {
  start = pool.place(path[0])
  way = pool.place(path[path.size - 1]) - start
  path.all(point => {
    out = pool.place(point) - start
    out.length() <= pool.slack(point) or way.cross(out).length() < pool.slack(point) * way.length()
  })
}

// Whether the straight line between a path's ends goes through the same triangles as the path. It
// does if each side that the path passes has its inside end on the same hand.
fn has_shortcut(path: [PointId], view: Projection, pool: Pool) -> Bool {
  start = view.spot(pool.position(path[0]))
  end = view.spot(pool.position(path[path.size - 1]))
  var has_left = false, has_right = false
  for point in path[1..path.size - 1] {
    passed = pool.side_of(point) else panic("a passing point was cut from a side")
    for corner in [passed.from, passed.to] {
      hand = side(start, end, view.spot(pool.position(corner)))
      inside_hand = if pool.is_outside(corner) { -hand } else { hand }
      has_left = has_left or inside_hand > 0
      has_right = has_right or inside_hand < 0
    }
  }

  compare(start, end) != 0 and not (has_left and has_right)
}
