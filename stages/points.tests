import random
import ../geometry { Plane }
import ../tests/planes { above_zero, right_of_zero }
import ./distances { group_planes }

fn vertex(x: F32, y: F32, shade: F32) -> Vertex<1> {
  Vertex { position: [x, y, 0.0, 1.0], attributes: [shade] }
}

fn group_of(planes: [Plane]) -> PlaneGroup {
  var groups = List<PlaneGroup>()
  group_planes(planes, edit groups)
  groups[0]
}

const quadrant = group_of([right_of_zero, above_zero])

// Returns points 0 and 1, measured against x >= 0 and then y >= 0.
fn edge(inside: Vertex<1>, outside: Vertex<1>) -> Points<1> {
  var points = Points<1>.new()
  points.clear(2, proof_only(Sides.of([inside, outside], [right_of_zero, above_zero])))
  _ = points.add_corner(inside, 0, quadrant)
  _ = points.add_corner(outside, 1, quadrant)
  points.reserve(1)
  points
}

fn published(edit points: Points<1>) -> List<Vertex<1>> {
  // Stet generates calls of this helper, with private fields that no cutting could leave.
  proved require points.is_valid()

  var vertices = Queue<Vertex<1>>.new()
  points.publish(2, edit vertices)
  vertices.items().list()
}

fn meeting(inside: Vertex<1>, outside: Vertex<1>) -> List<Vertex<1>> {
  var points = edge(inside, outside)
  _ = points.cut(0, 1, quadrant, 0)
  published(edit points)
}

test "a cut blends the position and the attributes" {
  expect meeting(vertex(1, 0, 8), vertex(-3, 4, 0)) == [vertex(0, 1, 6)]
  expect meeting(vertex(3, 0, 8), vertex(-1, 4, 0)) == [vertex(0, 3, 2)]
}

test "an end that's on the plane is used as it is" {
  var points = edge(vertex(0, 1, 1), vertex(-1, 1, 1))
  expect points.cut(0, 1, quadrant, 0).id == 0
  expect published(edit points).is_empty()
}

test "a very long edge is cut accurately, and the longest doesn't overflow" {
  expect meeting(vertex(1 << 40, 1 << 40, 0), vertex(-1, 2, 0)) == [vertex(0, 3, 0)]

  huge = F32.max_value()
  expect meeting(vertex(huge, huge, huge), vertex(-huge, huge, -huge)) == [vertex(0, huge, 0)]
}

test "a point that's outside a later plane isn't published" {
  var points = edge(vertex(1, 1, 0), vertex(-1, -3, 0))
  expect points.outside(points.cut(0, 1, quadrant, 0).id) == 0b10
  expect published(edit points).is_empty()
}

test "nor is one that's outside a later group" {
  var points = edge(vertex(1, 1, 0), vertex(-1, 3, 0))
  point = points.cut(0, 1, quadrant, 0).id
  points.measure(group_of([Plane.through([0.0, 1.5, 0.0], [0.0, -1.0, 0.0])]))
  expect points.outside(point) == 0b1

  points.measure(group_of([above_zero]))
  expect published(edit points).is_empty()
}

test "points are refused once their ids or their indexes wouldn't fit" {
  var points = edge(vertex(1, 0, 8), vertex(-3, 4, 0))
  expect points.reserve(max_count - 1) fails :too_large

  _ = points.cut(0, 1, quadrant, 0)
  var vertices = Queue<Vertex<1>>.new()
  if each(true, false) {
    points.publish(max_count - 1, edit vertices)
    expect points.output_index(2) == max_count - 1
  } else {
    expect points.publish(max_count, edit vertices) fails :too_large
  }
}

// Rounding is most likely to overshoot between close numbers, at the ends of the range of floats
// and where the exponent changes.
test "a blend stays between its ends" (seed: u64) {
  var rng = random.new(seed)
  for _ in 0..2000 {
    exponent = [0, 1, 2, 127, 254, rng.below(255)][rng.below(6)]
    low = (exponent << 23) + [0, (1 << 23) - 8, rng.below((1 << 23) - 8)][rng.below(3)]
    high = min(low + rng.below(16), Int(F32.max_value().bits()))
    fraction: F32 = [0.5, F32(0.5).nextafter(0.0), F32(rng.float() / 2.0)][rng.below(3)]
    a = F32.from_bits(u32(low))
    b = F32.from_bits(u32(high))
    expect a <= between(a, b, fraction) <= b and a <= between(b, a, fraction) <= b
    expect -a <= between(-a, b, fraction) <= b
  }
}
