// The second stage. It sorts triangles into kept, discarded and crossing groups, by their corners'
// marks.

import masks
import ../geometry { Problem }
import ./marking { Marks, single_planes }

// The triangles that are sorted together, with a bit of a mask for each.
pub const block_size = 64

// Discarded triangles are in neither list.
pub type Sorted {
  // For each block, a bit for each triangle that has no corner outside.
  pub readonly kept: List<u64> = [],
  pub readonly kept_count: Size = 0,

  // The numbers of the triangles that may have to be cut, in order.
  pub readonly crossing: List<u32> = [],
}

pub fn Sorted.new() -> Sorted { Sorted {} }

// For each corner of each triangle in a block, its byte in one layer of the marks.
type Codes = [[u8; block_size]; 3]

// Sorts the triangles in `indices`, the first of which has the number `first`.
pub simd fn Sorted.sort(edit self, indices: [u32], first: u32, marks: Marks) fails Problem {
  require indices.size % 3 == 0

  @kept.clear()
  @kept_count = 0
  @crossing.clear()

  var codes: Codes = [[0; block_size]; 3]
  for start in 0..indices.size / 3 by block_size {
    block = indices[3 * start..].first_items(3 * block_size)
    var kept = u64.max_value() >> (block_size - block.size / 3), left = kept
    for layer in 0..marks.layer_count {
      if not look_up(block, marks.layer(layer), edit codes) {
        fail first_bad_index(block, Int(first) + start, marks.vertex_count)
      }

      // A triangle is discarded if all its corners are outside the same plane.
      single = single_planes(layer)
      kept &= masks.bitmask_x64(k => codes[0][k] | codes[1][k] | codes[2][k] == 0)
      left &= masks.bitmask_x64(k => codes[0][k] & codes[1][k] & codes[2][k] & single == 0)
    }

    @kept.push(kept)
    @kept_count += kept.count_ones()
    each_bit(left & ~kept, at => @crossing.push(first + u32(start + at)))
  }
}

// Returns false if an index is out of range.
inline fn look_up(block: [u32], layer: [u8], edit codes: Codes) -> Bool {
  require block.size <= 3 * block_size

  for at in 0..block.size / 3 {
    for corner in 0..3 {
      codes[corner][at] = layer.get(Int(block[3 * at + corner])) else return false
    }
  }

  true
}

pub simd fn check_indices(indices: [u32], vertex_count: Size) fails Problem {
  var highest: u32 = 0
  for index in indices { highest = max(highest, index) }
  if indices.size > 0 and highest >= vertex_count { fail first_bad_index(indices, 0, vertex_count) }
}

fn first_bad_index(indices: [u32], first: Int, vertex_count: Size) -> Problem {
  bad = indices.find_where(index => index >= vertex_count) else panic("one of the indices is bad")
  :bad_index(first + bad / 3)
}

pub inline fn each_bit(mask: u64, visit: fn(Int)) {
  var left = mask
  while left != 0 {
    visit(masks.first_set_bit(left))
    left = masks.clear_first_set_bit(left)
  }
}
