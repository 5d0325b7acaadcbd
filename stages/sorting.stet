// The second stage. It sorts triangles into kept, discarded and crossing groups, by their corners'
// marks.

part proofs/sorting

import masks
import ../flags { is_mask, mask_has_count, rank_is_within }
import ../geometry { Problem, max_count }
import ../sides { Sides }
import ./marking { Marks, codes_tell_inside, shared_bit_hides, single_planes }

// The triangles that are sorted together, with a bit of a mask for each.
pub const block_size = 64

// This many indices fill a vector, and a line of the cache.
const row_size = 16

// The indices of a whole block.
pub const block_indices = 3 * block_size

// What's kept of a block, and the quickest way to find its corners' indexes in the output.
pub data Kept { mask: u64, layout: Layout }

// - `shifted`: the whole block is kept.
// - `in_order`: the block's indices count up from this one.
pub type Layout = any | shifted(Shift) | in_order(u32)

// Indices below `pivot` go down by `low`, and the rest by `high`.
pub data Shift { pivot: u32, low: u32, high: u32 }

// Discarded triangles are in neither list.
pub type Sorted {
  // For each block, the triangles that have no corner outside.
  pub readonly kept: List<Kept> = [],
  pub readonly kept_count: Size = 0,

  // The numbers of the triangles that may have to be cut, in order.
  pub readonly crossing: List<u32> = [],
}

// Whether the triangles from `start` up to `end` are there, and are whole blocks unless they're the
// last.
pub spec fn is_run(indices: [u32], start: Int, end: Int) -> Bool {
  indices.size % 3 == 0
    and 0 <= start <= end <= indices.size / 3 <= max_count
    and ((end - start) % block_size == 0 or end == indices.size / 3)
}

// Just the triangles that are wholly inside are kept, and none of those is crossing.
pub spec fn Sorted.is_right(self, sides: Sides, indices: [u32], start: Int, end: Int) -> Bool {
  whole = sides.whole(indices)
  start <= end
    and @kept.size == (end - start).ceil_div(block_size)
    and (every b in 0..@kept.size { @kept[b].is_right(sides, indices, start + b * block_size) })
    and @kept_count == whole.rank(end) - whole.rank(start)
    and @crossing.size <= end - start
    and (every i in 0..@crossing.size {
      start + i <= @crossing[i] < end and not whole.has(@crossing[i])
    })
    and (every j in 0..@crossing.size {
      every i in 0..j { @crossing[i] < @crossing[j] }
    })
    and (every t in start..end { sides.has_corners(indices, t) })
}

pub spec fn Kept.is_right(self, sides: Sides, indices: [u32], first: Int) -> Bool {
  opaque

  is_mask(@mask, sides.whole(indices), first)
    and @layout.fits(sides, indices, first)
    and (@layout is not :shifted(_) or @mask == u64.max_value())
}

pub spec fn Layout.fits(self, sides: Sides, indices: [u32], first: Int) -> Bool {
  match self {
    :any => true
    :shifted(shift) => 0 <= first
      and 3 * first + block_indices <= indices.size
      and every i in 3 * first..3 * first + block_indices { shift.gives_rank(sides, indices[i]) }
    :in_order(lowest) => 0 <= first
      and 3 * first + block_indices <= indices.size
      and every i in 3 * first..3 * first + block_indices { indices[i] == lowest + i - 3 * first }
  }
}

pub spec fn Shift.gives_rank(self, sides: Sides, index: u32) -> Bool {
  sides.has_inside(index) and sides.rank(index) == index - if index < @pivot { @low } else { @high }
}

pub fn Sorted.new() -> Sorted { Sorted {} }

// For each corner of each triangle in a block, its byte in one layer of the marks.
type Codes = [[u8; block_size]; 3]

// Sorts the triangles from `start` up to `end`.
pub simd fn Sorted.sort(edit self, indices: [u32], start: Size, end: Size, marks: Marks)
    fails Problem {
  spec sides = marks.sides

  proved require marks.are_right(), is_run(indices, start, end)
  claim never panics
  claim terminates
  claim if succeeds { @is_right(sides, indices, start, end) }

  // A triangle is only discarded if it's wholly outside one plane.
  claim if succeeds {
    every t in start..end {
      sides.whole(indices).has(t) or sides.has_hidden(indices, t) or @crossing.has(u32(t))
    }
  }

  claim if fails problem { sides.is_first_bad_index(indices, start, problem) }

  @kept.clear()
  @kept_count = 0
  @crossing.clear()

  var codes: Codes = [[0; block_size]; 3]
  for first in start..end by block_size {
    invariant @is_right(sides, indices, start, min(first, end))

    // This fetches the fourth block from here into the cache.
    for line in 0..block_indices by row_size {
      indices.prefetch(3 * first + 4 * block_indices + line)
    }

    (kept, crossing) = sort_block(indices, first, marks, edit codes)
    proof mask_has_count(kept.mask, sides.whole(indices), first)
    proof rank_is_within(sides.whole(indices), first + block_size)
    @kept.push(kept)
    @kept_count += kept.mask.count_ones()
    add_bits(edit @crossing, first, crossing)
  }
}

// Adds `first + k` for each bit k of `mask`, in order.
inline fn add_bits(edit numbers: List<u32>, first: Size, mask: u64) {
  spec known = old numbers.size

  proved require first < max_count
  claim known <= numbers.size <= known + block_size
    and every i in 0..known { numbers[i] == (old numbers)[i] }
  claim every i in known..numbers.size {
    has_bit(mask, numbers[i] - first) and numbers[i] - first >= i - known
  }

  claim every j in known..numbers.size {
    every i in known..j { numbers[i] < numbers[j] }
  }

  claim every k in 0..block_size {
    if has_bit(mask, k) { numbers.has(u32(first + k)) }
  }

  var left = mask
  spec var next = 0
  while left != 0 {
    decreases left
    invariant 0 <= next <= block_size
      and every k in 0..block_size { has_bit(left, k) == (k >= next and has_bit(mask, k)) }
    invariant known <= numbers.size <= known + next
      and every i in 0..known { numbers[i] == (old numbers)[i] }
    invariant every i in known..numbers.size {
      has_bit(mask, numbers[i] - first) and i - known <= numbers[i] - first < next
    }

    invariant every k in 0..next {
      if has_bit(mask, k) { numbers.has(u32(first + k)) }
    }

    bit = masks.first_set_bit(left)
    numbers.push(u32(first + bit))
    left = masks.clear_first_set_bit(left)
    spec next = bit + 1
  }
}

// Returns what's kept of the block that starts at triangle `first`, and a bit for each crossing
// one.
inline fn sort_block(indices: [u32], first: Size, marks: Marks, edit codes: Codes) -> (Kept, u64)
    fails Problem {
  spec sides = marks.sides

  proved require marks.are_right(), indices.size % 3 == 0, first < indices.size / 3 <= max_count
  claim never panics
  claim if succeeds { is_sorted_block(result.0, result.1, sides, indices, first) }
  claim if fails problem { sides.is_first_bad_index(indices, first, problem) }

  block = indices[3 * first..].first_items(block_indices)
  var layout = Layout.any
  if block.size == block_indices {
    if counts_up(block) and block[block_indices - 1] < marks.vertex_count {
      layout = :in_order(block[0])
    } else if Spans.of(block).settle(marks, proof_only(block)) is some(kept) {
      proof settled_is_sorted(kept, block, marks, indices, first)
      return (kept, 0)
    }
  }

  var kept = u64.max_value() >> (block_size - block.size / 3), left = kept
  for layer in 0..marks.layer_count {
    invariant layer == 0 or every t in 0..block.size / 3 { are_below(block, t, marks.vertex_count) }
    invariant every t in 0..block_size {
      has_bit(kept, t) == (t < block.size / 3 and is_clear(marks, block, t, layer))
    }

    if layout is :in_order(lowest) {
      split(marks.layer(layer)[Int(lowest)..][..block_indices], edit codes)
    } else if not look_up(block, marks.layer(layer), edit codes) {
      fail first_bad_index(indices, first, marks.vertex_count)
    }

    // A triangle is discarded if all its corners are outside the same plane.
    single = single_planes(layer)
    prove every t in 0..block.size / 3 {
      codes[0][t] & codes[1][t] & codes[2][t] & single == 0 or sides.has_hidden(block, t)
    } by {
      shared_bit_hides(marks, layer, block[3 * t], block[3 * t + 1], block[3 * t + 2])
    }

    kept &= masks.bitmask_x64(k => codes[0][k] | codes[1][k] | codes[2][k] == 0)
    left &= masks.bitmask_x64(k => codes[0][k] & codes[1][k] & codes[2][k] & single == 0)
  }

  proof looked_up_is_sorted(Kept { mask: kept, layout }, left, block, marks, indices, first)
  (Kept { mask: kept, layout }, left & ~kept)
}

// Two ranges of vertices that hold all of a block's corners, one below `pivot` and one from it on.
// Neighboring triangles use neighboring vertices, or two rows of them, so the ranges are often
// short and on one side of every plane. Then no corner has to be looked up. If no corner is below
// the pivot, the ranges are the same.
type Spans { pivot: u32, lowest: u32, low_end: u32, high_start: u32, highest: u32 }

// Checking a longer range would take as long as looking up the corners.
const longest_outside_span = 2048

inline fn Spans.of(block: [u32]) -> Spans {
  require block.size == block_indices
  claim result.hold(block)

  a = min(block[0], min(block[1], block[2]))
  b = max(block[0], max(block[1], block[2]))
  pivot = b - (b - a) / 2

  // Subtracting the pivot wraps the indices below it around to the top.
  var lowest = [u32.max_value(); row_size], highest = [u32(0); row_size]
  var high_start = [u32.max_value(); row_size], low_end = [u32(0); row_size]
  for at in 0..block_indices by row_size {
    invariant every i in 0..at {
      is_spanned(
        block[i],
        pivot,
        lowest[i % row_size],
        low_end[i % row_size],
        high_start[i % row_size],
        highest[i % row_size],
      )
    }

    invariant every k in 0..row_size {
      if at > 0 {
        is_corner(block, lowest[k])
          and is_corner(block, highest[k])
          and is_corner(block, low_end[k] +% pivot)
          and is_corner(block, high_start[k] +% pivot)
      } else {
        lowest[k] == u32.max_value()
          and high_start[k] == u32.max_value()
          and highest[k] == 0
          and low_end[k] == 0
      }
    }

    for k in 0..row_size {
      index = block[at + k]
      lowest[k] = min(lowest[k], index)
      highest[k] = max(highest[k], index)
      high_start[k] = min(high_start[k], index -% pivot)
      low_end[k] = max(low_end[k], index -% pivot)
    }
  }

  proof extremes_hold(
    block,
    pivot,
    b,
    least(lowest),
    greatest(low_end),
    least(high_start),
    greatest(highest),
  )
  Spans {
    pivot,
    lowest: least(lowest),
    low_end: greatest(low_end) +% pivot,
    high_start: least(high_start) +% pivot,
    highest: greatest(highest),
  }
}

inline fn least(row: [u32; row_size]) -> u32 {
  claim (every k in 0..row_size { result <= row[k] }) and any k in 0..row_size { result == row[k] }

  var found = u32.max_value()
  for k in 0..row_size { found = min(found, row[k]) }
  found
}

inline fn greatest(row: [u32; row_size]) -> u32 {
  claim (every k in 0..row_size { result >= row[k] }) and any k in 0..row_size { result == row[k] }

  var found: u32 = 0
  for k in 0..row_size { found = max(found, row[k]) }
  found
}

// Returns none unless the ranges show that the whole block is kept, or that it's all discarded.
inline fn Spans.settle(self, marks: Marks, block: ProofOnly<List<u32>>) -> Kept? {
  proved require marks.are_right(), @hold(block)
  claim never panics
  claim if result is some(kept) { is_settled(kept, block, marks) }

  codes = marks.layer(0)
  if @highest >= codes.size { return none }

  shared =
    codes[Int(@lowest)] & codes[Int(@low_end)] & codes[Int(@high_start)] & codes[Int(@highest)]
  if shared == 0 {
    low = try marks.shift(@lowest, @low_end)
    high = try marks.shift(@high_start, @highest)
    return Kept { mask: u64.max_value(), layout: :shifted(Shift { pivot: @pivot, low, high }) }
  }

  if max(@low_end - @lowest, @highest - @high_start) > longest_outside_span { return none }
  plane_bit = shared & ~(shared - 1)
  is_outside = marks.are_outside(@lowest, @low_end, plane_bit)
    and marks.are_outside(@high_start, @highest, plane_bit)
  proof if is_outside { one_bit_hides_all(block, marks, shared, plane_bit) }
  if is_outside { Kept { mask: 0, layout: :any } } else { none }
}

// Triangles that share no vertices usually just take them three at a time.
inline fn counts_up(block: [u32]) -> Bool {
  require block.size == block_indices
  claim if result {
    every i in 0..block_indices { block[i] == block[0] + i }
  }

  if Int(block[block_indices - 1]) - Int(block[0]) != block_indices - 1 { return false }

  var differences = [u32(0); row_size]
  for at in 0..block_indices by row_size {
    invariant every i in 0..at { differences[i % row_size] != 0 or block[i] == block[0] + i }

    expected = block[0] +% u32(at)
    spec was = differences
    for k in 0..row_size {
      invariant every j in 0..row_size {
        differences[j] != 0 or (was[j] == 0 and (j >= k or block[at + j] == block[0] + at + j))
      }

      differences[k] |= (block[at + k] -% u32(k)) ^ expected
    }
  }

  greatest(differences) == 0
}

inline fn split(corners: [u8], edit codes: Codes) {
  require corners.size == block_indices
  claim every c in 0..3 {
    every t in 0..block_size { codes[c][t] == corners[3 * t + c] }
  }

  for at in 0..block_size by row_size {
    var row = [u8(0); 3 * row_size]
    for k in 0..3 * row_size { row[k] = corners[3 * at + k] }
    for corner in 0..3 {
      for k in 0..row_size { codes[corner][at + k] = row[3 * k + corner] }
    }
  }
}

// Returns false if an index is out of range.
inline fn look_up(block: [u32], layer: [u8], edit codes: Codes) -> Bool {
  require block.size <= 3 * block_size
  claim if result {
    every c in 0..3 {
      every t in 0..block.size / 3 { layer.get(Int(block[3 * t + c])) == codes[c][t] }
    }
  } else {
    any i in 0..block.size { block[i] >= layer.size }
  }

  for at in 0..block.size / 3 {
    for corner in 0..3 {
      codes[corner][at] = layer.get(Int(block[3 * at + corner])) else return false
    }
  }

  true
}

pub simd fn check_indices(indices: [u32], vertex_count: Size) fails Problem {
  proved require indices.size % 3 == 0
  claim never panics
  claim if succeeds {
    every t in 0..indices.size / 3 { are_below(indices, t, vertex_count) }
  }

  claim if fails problem { is_first_bad(problem, indices, 0, vertex_count) }

  var highest: u32 = 0
  for index in indices { highest = max(highest, index) }

  if indices.size > 0 and highest >= vertex_count { fail first_bad_index(indices, 0, vertex_count) }
}

// Searches from triangle `first` on.
fn first_bad_index(indices: [u32], first: Size, vertex_count: Size) -> Problem {
  proved require indices.size % 3 == 0,
    any i in 3 * first..indices.size { indices[i] >= vertex_count }
  claim never panics
  claim is_first_bad(result, indices, first, vertex_count)

  bad = indices[3 * first..].find_where(index => index >= vertex_count)
    else panic("one of the indices is bad")
  :bad_index(first + bad / 3)
}
