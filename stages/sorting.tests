import ../geometry { Plane, Vertex }

// Vertices 0 to 2 are inside. The others are outside the first plane, the second, both, one that
// has no bit of its own, and one in a later layer.
fn sample_marks() -> Marks {
  places: [[F32; 4]; 8] = [
    [1.0, 1.0, 1.0, 1.0],
    [2.0, 1.0, 1.0, 1.0],
    [3.0, 1.0, 1.0, 1.0],
    [-1.0, 1.0, 1.0, 1.0],
    [1.0, -1.0, 1.0, 1.0],
    [-1.0, -1.0, 1.0, 1.0],
    [1.0, 1.0, -1.0, 1.0],
    [1.0, 1.0, 1.0, -1.0],
  ]

  var planes = List.filled(32, Plane { x: 0.0, y: 0.0, z: 0.0, w: 0.0 })
  planes[0].x = 1.0
  planes[1].y = 1.0
  planes[31].z = 1.0
  planes[30].w = 1.0

  var marks = Marks.new()
  marks.mark(places.map(position => Vertex<0> { position, attributes: [] }), planes) catch _ {
    panic("the places are finite")
  }

  marks
}

type Group = kept | discarded | crossing
type SampleIndex = u32 where it < 8

fn sorted(indices: [u32], first: u32) -> Sorted {
  var groups = Sorted.new()
  groups.sort(indices, first, sample_marks())
  groups
}

fn Sorted.kept_places(self) -> List<Int> {
  var places = List<Int>()
  for number, mask in @kept { each_bit(mask, at => places.push(number * block_size + at)) }
  places
}

fn group_of(triangle: [u32; 3]) -> Group {
  groups = sorted(triangle, 0)
  if groups.kept_count == 1 {
    :kept
  } else if groups.crossing.size == 1 {
    :crossing
  } else {
    :discarded
  }
}

test group_of {
  [0, 1, 2] => :kept
  [0, 1, 3] => :crossing
  [6, 1, 2] => :crossing
  [3, 4, 5] => :crossing
  [6, 6, 6] => :crossing
  [3, 7, 7] => :crossing
  [3, 5, 3] => :discarded
  [4, 4, 5] => :discarded
  [7, 7, 7] => :discarded
}

test "many triangles are sorted as they are one at a time" (triangles: [[SampleIndex; 3]]) {
  var indices = List<u32>(), kept = List<Int>(), crossing = List<u32>()
  for at, [a, b, c] in triangles {
    indices.extend([a, b, c])
    match group_of([a, b, c]) {
      :kept => kept.push(at)
      :crossing => crossing.push(u32(50 + at))
      :discarded => {}
    }
  }

  groups = sorted(indices, 50)
  expect groups.kept_places() == kept and groups.kept_count == kept.size
  expect groups.crossing == crossing
}

test "whole blocks are kept or discarded, and padding is neither" {
  count = each(0, 7, 8, 9, 16, 23, 63, 64, 65, 128, 150)
  inside = sorted([u32(2), 0, 1].repeat(count), 0)
  expect inside.kept_places() == List.filled_by(count, at => at)

  outside = sorted([u32(3), 5, 3].repeat(count), 0)
  expect outside.kept_count == 0 and outside.crossing.size == 0
}

test "the first triangle with a bad index is named" {
  earlier = each(0, block_size, 3 * block_size - 5)
  var indices = List.filled(3 * earlier + 30, u32(0))
  indices[3 * earlier + each(12, 14)] = each(8, 1 << 31, u32.max_value())
  indices[3 * earlier + 29] = 9
  expect sorted(indices, 50) fails :bad_index(triangle) and triangle == earlier + 54
}
