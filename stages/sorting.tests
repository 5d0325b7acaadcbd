import ../geometry { Plane, Vertex }

// Vertices 0 to 2 are inside. The others are outside the first plane, the second, both, one that
// has no bit of its own, and one in a later layer.
fn sample_marks() -> Marks {
  places: [[F32; 4]; 8] = [
    [1.0, 1.0, 1.0, 1.0],
    [2.0, 1.0, 1.0, 1.0],
    [3.0, 1.0, 1.0, 1.0],
    [-1.0, 1.0, 1.0, 1.0],
    [1.0, -1.0, 1.0, 1.0],
    [-1.0, -1.0, 1.0, 1.0],
    [1.0, 1.0, -1.0, 1.0],
    [1.0, 1.0, 1.0, -1.0],
  ]

  var planes = List.filled(32, Plane { x: 0.0, y: 0.0, z: 0.0, w: 0.0 })
  planes[0].x = 1.0
  planes[1].y = 1.0
  planes[31].z = 1.0
  planes[30].w = 1.0

  marked(places.map(position => Vertex<0> { position, attributes: [] }), planes)
}

fn marked(vertices: [Vertex<0>], planes: [Plane]) -> Marks {
  var marks = Marks.new(), inside = List<Vertex<0>>()
  marks.mark(vertices, planes, edit inside) catch _ { panic("the positions are finite") }
  marks
}

type Group = kept | discarded | crossing
type SampleIndex = u32 where it < 8

// The triangles get the numbers from `first` on.
fn sorted(indices: [u32], first: Size) -> Sorted {
  var groups = Sorted.new()
  groups.sort(
    List.filled(3 * first, u32(0)) + indices,
    first,
    first + indices.size / 3,
    sample_marks(),
  )
  groups
}

fn Sorted.kept_places(self) -> List<Int> {
  var places = List<Int>()
  for number, kept in @kept {
    for at in 0..block_size {
      if (kept.mask >> at) & 1 == 1 { places.push(number * block_size + at) }
    }
  }

  places
}

fn group_of(triangle: [u32; 3]) -> Group {
  groups = sorted(triangle, 0)
  if groups.kept_count == 1 {
    :kept
  } else if groups.crossing.size == 1 {
    :crossing
  } else {
    :discarded
  }
}

test group_of {
  [0, 1, 2] => :kept
  [0, 1, 3] => :crossing
  [6, 1, 2] => :crossing
  [3, 4, 5] => :crossing
  [6, 6, 6] => :crossing
  [3, 7, 7] => :crossing
  [3, 5, 3] => :discarded
  [4, 4, 5] => :discarded
  [7, 7, 7] => :discarded
}

test "many triangles are sorted as they are one at a time" (triangles: [[SampleIndex; 3]]) {
  var indices = List<u32>(), kept = List<Int>(), crossing = List<u32>()
  for at, [a, b, c] in triangles {
    indices.extend([a, b, c])
    match group_of([a, b, c]) {
      :kept => kept.push(at)
      :crossing => crossing.push(u32(50 + at))
      :discarded => {}
    }
  }

  groups = sorted(indices, 50)
  expect groups.kept_places() == kept and groups.kept_count == kept.size
  expect groups.crossing == crossing
}

test "whole blocks are kept or discarded, and padding is neither" {
  count = each(0, 7, 8, 9, 16, 23, 63, 64, 65, 128, 150)
  inside = sorted([u32(2), 0, 1].repeat(count), 0)
  expect inside.kept_places() == List.filled_by(count, at => at)

  outside = sorted([u32(3), 5, 3].repeat(count), 0)
  expect outside.kept_count == 0 and outside.crossing.size == 0
}

test "the first triangle with a bad index is named" {
  earlier = each(0, block_size, 3 * block_size - 5)
  var indices = List.filled(3 * earlier + 30, u32(0))
  indices[3 * earlier + each(12, 14)] = each(8, 1 << 31, u32.max_value())
  indices[3 * earlier + 29] = 9
  expect sorted(indices, 50) fails :bad_index(triangle) and triangle == earlier + 54
}

// Vertex k is outside the first plane if `sides[k]` has bit 0, and the second if it has bit 1.
fn marks_of(sides: [u8]) -> Marks {
  vertices = sides.map(side => Vertex<0> {
    position: [-F32(side & 1), -F32(side & 2), 0.0, 1.0],
    attributes: [],
  })

  marked(vertices, [
    Plane { x: 1.0, y: 0.0, z: 0.0, w: 0.0 },
    Plane { x: 0.0, y: 1.0, z: 0.0, w: 0.0 },
  ])
}

// One block of a strip between two rows of vertices.
fn strip(low: u32, high: u32) -> List<u32> {
  List
    .filled_by(block_size / 2, k => u32(k))
    .flat_map(k => [low + k, high + k, high + k + 1, low + k, high + k + 1, low + k + 1])
}

fn sorted_by(sides: [u8], indices: [u32]) -> Sorted {
  var groups = Sorted.new()
  groups.sort(indices, 0, indices.size / 3, marks_of(sides))
  groups
}

test "a strip that's inside is shifted past the vertices that are left out" {
  sides = List.filled_by(300, k => u8(k < 3 or 36 <= k < 200 or k > 232))
  layout = Layout.shifted(Shift { pivot: 102, low: 3, high: 167 })
  expect sorted_by(sides, strip(3, 200)).kept == [Kept { mask: u64.max_value(), layout }]
}

test "no shortcut for a whole block misses one vertex that's on another side" {
  indices = match each(0..4) {
    0 => strip(40, 120)
    1 => strip(50, 60)
    2 => List.filled_by(block_indices, k => u32(k + 5))
    else => List.filled_by(block_indices, k => u32(if k == 100 { 7 } else { k + 5 }))
  }

  var sides = List.filled(197, u8(each(0, 1, 3)))
  sides[each(0..197)] = each(0, 2)

  var kept = List<Int>(), crossing = List<u32>()
  for at in 0..block_size {
    [a, b, c] = indices.chunk(at, 3).map(index => sides[Int(index)]) else panic("it's a triangle")
    if a | b | c == 0 { kept.push(at) } else if a & b & c == 0 { crossing.push(u32(at)) }
  }

  groups = sorted_by(sides, indices)
  expect groups.kept_places() == kept and groups.crossing == crossing
}

test "nor does one miss a bad index" {
  sides = List.filled(block_indices, u8(each(0, 1)))
  expect sorted_by(sides, List.filled_by(block_indices, k => u32(k + 1))) fails :bad_index(63)
  expect sorted_by(sides, List.filled_by(block_indices, k => u32(k) -% 1)) fails :bad_index(0)
  expect sorted_by(sides, strip(0, 161)) fails :bad_index(60)
}
