// The points that caps are made of. They're measured and blended just as stages/points.stet does
// it, so they get the visible mesh's bits. But here neighbors share a point, and don't each have a
// copy.

import vectors { Vec2, Vec3, vec2, vec3 }
import ../geometry { Plane }
import ../sides { height }
import ../stages/points { between, blend, nearer_fraction }
import ../stages/ties { starts_outside, ties_go_outside }
import ./loops { PointId, Step }

pub type Position = [F32; 4]

// The two coordinates that a plane is seen by.
pub type Axes = (Int, Int)

// A new point is this fraction of the way from `near` to `far`.
type Blend { near: PointId, far: PointId, fraction: F32 }

// `distance` is from the plane that was measured last. `reach` is the largest coordinate of the
// vertices that the point comes from.
type Point { position: Position, reach: F32, distance: F32 = 0.0, blend: Blend? = none }

pub type Pool {
  points: List<Point> = [],
  by_position: Map<[u32; 3], PointId> = Map(),

  // The plane that was measured last, and where it cuts each side, from its inside end to its
  // outside one.
  plane: Plane = Plane { x: 0, y: 0, z: 0, w: 0 },
  cuts: Map<Step, PointId> = Map(),
}

pub fn Pool.new() -> Pool { Pool {} }

pub fn Pool.clear(edit self) {
  @points.clear()
  @by_position.clear()
  @cuts.clear()
}

pub fn Pool.size(self) -> Size { @points.size }
pub fn Pool.position(self, point: PointId) -> Position { @points[point].position }
pub fn Pool.is_outside(self, point: PointId) -> Bool { @points[point].distance < 0.0 }
pub fn Pool.is_on_plane(self, point: PointId) -> Bool { @points[point].distance == 0.0 }

pub fn Pool.place(self, point: PointId) -> Vec3<F64> {
  [x, y, z, _] = @points[point].position
  vec3(x, y, z).to_f64()
}

pub fn Pool.flat_place(self, point: PointId, axes: Axes) -> Vec2<F64> {
  vec2(@position(point)[axes.0], @position(point)[axes.1]).to_f64()
}

pub fn Pool.flat_corners(self, corners: [PointId; 3], axes: Axes) -> [Vec2<F64>; 3] {
  [@flat_place(corners[0], axes), @flat_place(corners[1], axes), @flat_place(corners[2], axes)]
}

// How far rounding may have put a point from a line through others on the same face. It isn't 0.
pub fn Pool.slack(self, point: PointId) -> F64 {
  4.0 * F64(F32.epsilon()) * F64(max(@points[point].reach, F32.smallest_normal()))
}

// Whether a point is inside the plane by more than rounding.
pub fn Pool.is_well_inside(self, point: PointId, normal_length: F64) -> Bool {
  F64(@points[point].distance) > @slack(point) * normal_length
}

// Returns the same point for all equal positions.
pub fn Pool.at(edit self, position: Position) -> PointId {
  point = @by_position.get_or_insert(key(position), @points.size)
  if point == @points.size {
    reach = max(position[0].abs(), max(position[1].abs(), position[2].abs()))
    @points.push(Point { position, reach })
  }

  point
}

// Returns the same point for all points with equal positions. Their distances may differ, so this
// is for after the last cut.
pub fn Pool.welded(edit self, point: PointId) -> PointId {
  @by_position.get_or_insert(key(@points[point].position), point)
}

// Adding 0 turns -0 into 0.
pub fn key(position: Position) -> [u32; 3] {
  [(position[0] + 0.0).bits(), (position[1] + 0.0).bits(), (position[2] + 0.0).bits()]
}

pub fn distance(position: Position, plane: Plane) -> F32 {
  claim identical(result, height(position, plane))

  (plane.x * position[0] + plane.y * position[1]) + (plane.z * position[2] + plane.w * position[3])
}

// Moves on to another plane.
pub fn Pool.measure(edit self, plane: Plane) {
  @cuts.clear()
  @plane = plane
  for id in 0..@points.size {
    // A new point comes after the two that it's blended from.
    @points[id].distance = match @points[id].blend {
      some(made) => between(@points[made.near].distance, @points[made.far].distance, made.fraction)
      none => distance(@points[id].position, plane)
    }
  }
}

// Returns the point where a side meets the plane. That's `inside` itself if it's on the plane.
pub fn Pool.cut(edit self, inside: PointId, outside: PointId) -> PointId {
  rise = @points[inside].distance
  depth = -@points[outside].distance
  if rise == 0.0 { return inside }

  point = @cuts.get_or_insert(Step { from: inside, to: outside }, @points.size)
  if point < @points.size { return point }

  (near, far) = if starts_outside(rise, depth, ties_go_outside(@plane)) {
    (outside, inside)
  } else {
    (inside, outside)
  }

  @add(Blend { near, far, fraction: nearer_fraction(rise, depth) })
}

// Returns none if that's just a point.
pub fn Pool.inside_part(edit self, step: Step) -> Step? {
  part = match (@is_outside(step.from), @is_outside(step.to)) {
    (false, false) => step
    (false, true) => Step { ..step, to: @cut(step.from, step.to) }
    (true, false) => Step { ..step, from: @cut(step.to, step.from) }
    (true, true) => return none
  }

  if part.from == part.to { none } else { part }
}

pub fn Pool.outside_part(edit self, step: Step) -> Step? {
  match (@is_outside(step.from), @is_outside(step.to)) {
    (false, false) => none
    (false, true) => Step { ..step, from: @cut(step.from, step.to) }
    (true, false) => Step { ..step, to: @cut(step.to, step.from) }
    (true, true) => step
  }
}

// Returns a new point that's a fraction of the way along a step.
pub fn Pool.along(edit self, step: Step, fraction: F64) -> PointId {
  if fraction <= 0.5 {
    @add(Blend { near: step.from, far: step.to, fraction: F32(fraction) })
  } else {
    @add(Blend { near: step.to, far: step.from, fraction: F32(1.0 - fraction) })
  }
}

fn Pool.add(edit self, made: Blend) -> PointId {
  near = @points[made.near]
  far = @points[made.far]
  @points.push(Point {
    position: blend(near.position, far.position, made.fraction),
    reach: max(near.reach, far.reach),
    distance: between(near.distance, far.distance, made.fraction),
    blend: made,
  })

  @points.size - 1
}

// Returns the side that a new point was made on.
pub fn Pool.side_of(self, point: PointId) -> Step? {
  @points[point].blend.map(made => Step { from: made.near, to: made.far })
}
