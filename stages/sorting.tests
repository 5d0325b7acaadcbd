// Vertices 0 to 2 are inside. The others are outside the first plane, the second, both, and one
// that has no bit of its own.
const sample_marks: [u32; 7] = [
  10,
  11,
  12,
  outside_flag | 0b01,
  outside_flag | 0b10,
  outside_flag | 0b11,
  outside_flag,
]

type Group = kept | discarded | crossing
type SampleIndex = u32 where it < 7

fn sorted(indices: [u32], first: u32) -> Sorted {
  var groups = Sorted.new()
  groups.sort(indices, first, sample_marks)
  groups
}

fn group_of(triangle: [u32; 3]) -> Group {
  groups = sorted(triangle, 0)
  if groups.kept.size == 1 {
    :kept
  } else if groups.crossing.size == 1 {
    :crossing
  } else {
    :discarded
  }
}

test group_of {
  [0, 1, 2] => :kept
  [0, 1, 3] => :crossing
  [6, 1, 2] => :crossing
  [3, 4, 5] => :crossing
  [6, 6, 6] => :crossing
  [3, 5, 3] => :discarded
  [4, 4, 5] => :discarded
}

test "a batch is sorted as its triangles are one at a time" (triangles: [[SampleIndex; 3]]) {
  var indices = List<u32>(), kept = List<u32>(), crossing = List<u32>(), corners = List<u32>()
  for at, [a, b, c] in triangles {
    indices.extend([a, b, c])
    match group_of([a, b, c]) {
      :kept => {
        kept.push(u32(50 + at))
        corners.extend([10 + a, 10 + b, 10 + c])
      }
      :crossing => crossing.push(u32(50 + at))
      :discarded => {}
    }
  }

  groups = sorted(indices, 50)
  expect groups.kept.items() == kept and groups.kept_corners() == corners
  expect groups.crossing.items() == crossing
}

test "whole blocks are kept or discarded, and padding is neither" {
  count = each(0, 7, 8, 9, 16, 23)
  inside = sorted([u32(2), 0, 1].repeat(count), 0)
  expect inside.kept.items() == List.filled_by(count, at => u32(at))
  expect inside.kept_corners() == [u32(12), 10, 11].repeat(count)

  outside = sorted([u32(3), 5, 3].repeat(count), 0)
  expect outside.kept.size == 0 and outside.crossing.size == 0
}

test "the first triangle with a bad index is named" {
  var indices = List.filled(30, u32(0))
  indices[each(12, 14)] = each(7, 1 << 31, u32.max_value())
  indices[29] = 8
  expect sorted(indices, 50) fails :bad_index(54)
}
