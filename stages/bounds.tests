import ../geometry { Plane }
import ../tests/planes { right_of_zero }
import ./distances { group_planes }

const no_normal = Plane { x: 0.0, y: 0.0, z: 0.0, w: 0.0 }

fn along_x(xs: [F32]) -> List<Vertex<3>> {
  xs.map(x => Vertex<3> { position: [x, 0.0, 0.0, 1.0], attributes: [F32.nan(); 3] })
}

fn placed(vertices: [Vertex<3>], planes: [Plane]) -> Placement {
  var groups = List<PlaneGroup>()
  group_planes(planes, edit groups)
  place(vertices, groups, [], proof_only(planes))
}

fn against_zero(xs: [F32]) -> Placement { placed(along_x(xs), [right_of_zero]) }

test against_zero {
  []           => :unknown
  [1.0, 2.0]   => :inside
  [-0.0, 0.0]  => :inside
  [-1.0, -2.0] => :outside
  [-1.0, 0.0]  => :unknown
}

test "any one vertex can leave the answer unknown" {
  count = each(2..11)
  side: F32 = each(1.0, -1.0)
  var vertices = along_x(List.filled(count, side))
  expect placed(vertices, [right_of_zero]) is not :unknown

  edit position = vertices[each(0..count)].position
  match each(0..3) {
    0 => position[0] = -side
    1 => position[each(0..4)] = F32.nan()
    else => position[each(0..4)] = each(F32.infinity(), -F32.infinity())
  }

  expect placed(vertices, [right_of_zero]) is :unknown
}

test "a distance that overflows is noticed, even outside another plane" {
  huge = Plane { ..no_normal, x: each(1e30, -1e30) }
  planes = [right_of_zero].list() + List.filled(each(0, 9), no_normal) + [huge]
  expect placed(along_x([each(-1.0, -1e30), -1e30]), planes) is :unknown
}

test "a plane in a later group counts against being inside" {
  planes = List.filled(each(8, 40), no_normal) + [right_of_zero]
  expect placed(along_x([1.0, 2.0]), planes) is :inside
  expect placed(along_x([-1.0, -2.0]), planes) is :unknown
}

// In F32, (0.1 + 0.1) + (0.1 - 0.3) is negative, but 0.1 + 0.1 + 0.1 - 0.3 is 0.
test "a box rounds as its vertices do" {
  places: [[F32; 4]; 3] = [[0.1, 0.1, 0.1, 1.0], [1.1, 0.1, 0.1, 1.0], [0.1, 1.1, 0.1, 1.0]]
  vertices = places.map(position => Vertex<3> { position, attributes: [0.0; 3] })
  expect placed(vertices, [Plane { x: 1.0, y: 1.0, z: 1.0, w: -0.3 }]) is :unknown
}
