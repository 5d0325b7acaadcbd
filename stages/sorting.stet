// The second stage. It sorts triangles into kept, discarded and crossing groups, by their corners'
// marks.

import masks
import ../geometry { Problem }
import ./marking { Marks, single_planes }

// The triangles that are sorted together, with a bit of a mask for each.
pub const block_size = 64

// This many indices fill a vector, and a line of the cache.
const row_size = 16

// The indices of a whole block.
pub const block_indices = 3 * block_size

// What's kept of a block, and the quickest way to find its corners' indexes in the output.
pub data Kept { mask: u64, layout: Layout }

// - `shifted`: the whole block is kept.
// - `in_order`: the block's indices count up from this one.
pub type Layout = any | shifted(Shift) | in_order(u32)

// Indices below `pivot` go down by `low`, and the rest by `high`.
pub data Shift { pivot: u32, low: u32, high: u32 }

// Discarded triangles are in neither list.
pub type Sorted {
  // For each block, the triangles that have no corner outside.
  pub readonly kept: List<Kept> = [],
  pub readonly kept_count: Size = 0,

  // The numbers of the triangles that may have to be cut, in order.
  pub readonly crossing: List<u32> = [],
}

pub fn Sorted.new() -> Sorted { Sorted {} }

// For each corner of each triangle in a block, its byte in one layer of the marks.
type Codes = [[u8; block_size]; 3]

// Sorts the triangles in `indices`, the first of which has the number `first`.
pub simd fn Sorted.sort(edit self, indices: [u32], first: u32, marks: Marks) fails Problem {
  require indices.size % 3 == 0

  @kept.clear()
  @kept_count = 0
  @crossing.clear()

  var codes: Codes = [[0; block_size]; 3]
  for start in 0..indices.size / 3 by block_size {
    // This fetches the fourth block from here into the cache.
    for line in 0..block_indices by row_size {
      indices.prefetch(3 * start + 4 * block_indices + line)
    }

    block = indices[3 * start..].first_items(block_indices)
    var layout = Layout.any
    if block.size == block_indices {
      if counts_up(block) and block[block_indices - 1] < marks.vertex_count {
        layout = :in_order(block[0])
      } else if Spans.of(block).settle(marks) is some(kept) {
        @kept.push(kept)
        @kept_count += kept.mask.count_ones()
        continue
      }
    }

    var kept = u64.max_value() >> (block_size - block.size / 3), left = kept
    for layer in 0..marks.layer_count {
      if layout is :in_order(lowest) {
        split(marks.layer(layer)[Int(lowest)..][..block_indices], edit codes)
      } else if not look_up(block, marks.layer(layer), edit codes) {
        fail first_bad_index(block, Int(first) + start, marks.vertex_count)
      }

      // A triangle is discarded if all its corners are outside the same plane.
      single = single_planes(layer)
      kept &= masks.bitmask_x64(k => codes[0][k] | codes[1][k] | codes[2][k] == 0)
      left &= masks.bitmask_x64(k => codes[0][k] & codes[1][k] & codes[2][k] & single == 0)
    }

    @kept.push(Kept { mask: kept, layout })
    @kept_count += kept.count_ones()
    each_bit(left & ~kept, at => @crossing.push(first + u32(start + at)))
  }
}

// Two ranges of vertices that hold all of a block's corners, one below `pivot` and one from it on.
// Neighboring triangles use neighboring vertices, or two rows of them, so the ranges are often
// short and on one side of every plane. Then no corner has to be looked up. If no corner is below
// the pivot, the ranges are the same.
type Spans { pivot: u32, lowest: u32, low_end: u32, high_start: u32, highest: u32 }

// Checking a longer range would take as long as looking up the corners.
const longest_outside_span = 2048

inline fn Spans.of(block: [u32]) -> Spans {
  require block.size == block_indices

  a = min(block[0], min(block[1], block[2]))
  b = max(block[0], max(block[1], block[2]))
  pivot = b - (b - a) / 2

  // Subtracting the pivot wraps the indices below it around to the top.
  var lowest = [u32.max_value(); row_size], highest = [u32(0); row_size]
  var high_start = [u32.max_value(); row_size], low_end = [u32(0); row_size]
  for at in 0..block_indices by row_size {
    for k in 0..row_size {
      index = block[at + k]
      lowest[k] = min(lowest[k], index)
      highest[k] = max(highest[k], index)
      high_start[k] = min(high_start[k], index -% pivot)
      low_end[k] = max(low_end[k], index -% pivot)
    }
  }

  Spans {
    pivot,
    lowest: least(lowest),
    low_end: greatest(low_end) +% pivot,
    high_start: least(high_start) +% pivot,
    highest: greatest(highest),
  }
}

inline fn least(row: [u32; row_size]) -> u32 {
  var found = u32.max_value()
  for k in 0..row_size { found = min(found, row[k]) }
  found
}

inline fn greatest(row: [u32; row_size]) -> u32 {
  var found: u32 = 0
  for k in 0..row_size { found = max(found, row[k]) }
  found
}

// Returns none unless the ranges show that the whole block is kept, or that it's all discarded.
inline fn Spans.settle(self, marks: Marks) -> Kept? {
  codes = marks.layer(0)
  if @highest >= codes.size { return none }

  shared =
    codes[Int(@lowest)] & codes[Int(@low_end)] & codes[Int(@high_start)] & codes[Int(@highest)]
  if shared == 0 {
    low = try marks.shift(@lowest, @low_end)
    high = try marks.shift(@high_start, @highest)
    return Kept { mask: u64.max_value(), layout: :shifted(Shift { pivot: @pivot, low, high }) }
  }

  if max(@low_end - @lowest, @highest - @high_start) > longest_outside_span { return none }
  plane_bit = shared & ~(shared - 1)
  is_outside = marks.are_outside(@lowest, @low_end, plane_bit)
    and marks.are_outside(@high_start, @highest, plane_bit)
  if is_outside { Kept { mask: 0, layout: :any } } else { none }
}

// Triangles that share no vertices usually just take them three at a time.
inline fn counts_up(block: [u32]) -> Bool {
  require block.size == block_indices

  if Int(block[block_indices - 1]) - Int(block[0]) != block_indices - 1 { return false }

  var differences = [u32(0); row_size]
  for at in 0..block_indices by row_size {
    expected = block[0] +% u32(at)
    for k in 0..row_size { differences[k] |= (block[at + k] -% u32(k)) ^ expected }
  }

  greatest(differences) == 0
}

inline fn split(corners: [u8], edit codes: Codes) {
  require corners.size == block_indices

  for at in 0..block_size by row_size {
    var row = [u8(0); 3 * row_size]
    for k in 0..3 * row_size { row[k] = corners[3 * at + k] }
    for corner in 0..3 {
      for k in 0..row_size { codes[corner][at + k] = row[3 * k + corner] }
    }
  }
}

// Returns false if an index is out of range.
inline fn look_up(block: [u32], layer: [u8], edit codes: Codes) -> Bool {
  require block.size <= 3 * block_size

  for at in 0..block.size / 3 {
    for corner in 0..3 {
      codes[corner][at] = layer.get(Int(block[3 * at + corner])) else return false
    }
  }

  true
}

pub simd fn check_indices(indices: [u32], vertex_count: Size) fails Problem {
  var highest: u32 = 0
  for index in indices { highest = max(highest, index) }
  if indices.size > 0 and highest >= vertex_count { fail first_bad_index(indices, 0, vertex_count) }
}

fn first_bad_index(indices: [u32], first: Int, vertex_count: Size) -> Problem {
  bad = indices.find_where(index => index >= vertex_count) else panic("one of the indices is bad")
  :bad_index(first + bad / 3)
}

pub inline fn each_bit(mask: u64, visit: fn(Int)) {
  var left = mask
  while left != 0 {
    visit(masks.first_set_bit(left))
    left = masks.clear_first_set_bit(left)
  }
}
