// Exact geometry in a flat, whole-numbered grid. Filling a cap asks only these questions, so
// rounding can never give it two answers that disagree.

import big { Integer }

// Two differences of these can be multiplied in an i128.
pub const reach = 1 << 60
pub type Coordinate = Int where -reach <= it <= reach

// The place `(x / scale, y / scale)`. The scale is positive.
type Ratio { x: Integer, y: Integer, scale: Integer }

// A point of the grid, or a place where two lines cross. That's usually between the grid's points,
// so `x` and `y` are rounded down, and `exact` settles what they can't.
pub type Spot { x: Coordinate, y: Coordinate, exact: Frozen<Ratio>? = none }

pub fn Spot.new(x: Coordinate, y: Coordinate) -> Spot { Spot { x, y } }

pub fn Spot.rounded(self) -> (Int, Int) { (@x, @y) }

fn Spot.ratio(self) -> Frozen<Ratio> {
  @exact else Frozen.of(Ratio { x: whole(@x), y: whole(@y), scale: whole(1) })
}

fn whole(number: Int) -> Integer { Integer.from_int(number) }

// Orders spots by x and then by y. Returns a negative number if `a` is first, and 0 if they're the
// same.
pub inline fn compare(a: Spot, b: Spot) -> Int {
  if a.x != b.x { return a.x - b.x }
  if a.exact is none and b.exact is none {
    a.y - b.y
  } else {
    compare_exactly(a.ratio(), b.ratio())
  }
}

fn compare_exactly(a: Ratio, b: Ratio) -> Int {
  by_x = a.x.mul(b.scale).compare(b.x.mul(a.scale))
  if by_x != 0 { by_x } else { a.y.mul(b.scale).compare(b.y.mul(a.scale)) }
}

// The cross product of the ways from `a` to `b` and from `c` to `d`, by their rounded places.
inline fn cross(a: Spot, b: Spot, c: Spot, d: Spot) -> i128 {
  i128(b.x - a.x) * (d.y - c.y) - i128(b.y - a.y) * (d.x - c.x)
}

// Returns 1 if `c` is to the left of the line from `a` to `b`, -1 if it's to the right, and 0 if
// it's on it.
pub inline fn side(a: Spot, b: Spot, c: Spot) -> Int {
  area = cross(a, b, a, c)
  if a.exact is none and b.exact is none and c.exact is none { return Int(area.sign()) }

  // Each of the four differences is off by less than 1.
  doubt = i128((b.x - a.x).abs() + (b.y - a.y).abs()) + (c.x - a.x).abs() + (c.y - a.y).abs() + 2
  if area.abs() > doubt { Int(area.sign()) } else { exact_side(a.ratio(), b.ratio(), c.ratio()) }
}

fn exact_side(a: Ratio, b: Ratio, c: Ratio) -> Int {
  term(a, b, c).add(term(b, c, a)).add(term(c, a, b)).sign()
}

fn term(a: Ratio, b: Ratio, c: Ratio) -> Integer { a.x.mul(b.y).sub(a.y.mul(b.x)).mul(c.scale) }

// A straight line between two of the grid's own points.
pub data Segment { start: Spot, end: Spot }

// Whether the other segment heads to the left of this one.
pub fn Segment.is_right_of(self, other: Segment) -> Bool {
  cross(@start, @end, other.start, other.end) > 0
}

// `fraction` is roughly how far along the first segment the spot is.
pub data Crossing { spot: Spot, fraction: F64 }

// Returns where this segment crosses the other from its right to its left, if that's short of the
// ends of both.
pub fn Segment.crossing(self, other: Segment) -> Crossing? {
  after = cross(other.start, other.end, other.start, @end)
  before = -cross(other.start, other.end, other.start, @start)
  if after <= 0 or before <= 0 { return none }
  if side(@start, @end, other.start) <= 0 or side(@start, @end, other.end) >= 0 { return none }

  scale = Integer.from_i128(before + after)
  x = weighted(@start.x, after, @end.x, before)
  y = weighted(@start.y, after, @end.y, before)
  spot = Spot { x: floor(x, scale), y: floor(y, scale), exact: Frozen.of(Ratio { x, y, scale }) }
  Crossing { spot, fraction: F64(before) / F64(before + after) }
}

fn weighted(a: Coordinate, a_weight: i128, b: Coordinate, b_weight: i128) -> Integer {
  Integer.from_i128(a_weight).mul_int(a).add(Integer.from_i128(b_weight).mul_int(b))
}

fn floor(number: Integer, scale: Integer) -> Coordinate {
  division = number.div_rem_floor(scale) else panic("a scale is positive")
  division.quotient.to_int() else panic("a crossing is between its segment's ends")
}
