// Why each of sorting's three ways through a block sorts it rightly.

part of sorting

pub spec fn are_below(indices: [u32], triangle: Int, count: Int) -> Bool {
  0 <= triangle < indices.size / 3
    and indices[3 * triangle] < count
    and indices[3 * triangle + 1] < count
    and indices[3 * triangle + 2] < count
}

pub spec fn is_first_bad(problem: Problem, indices: [u32], first: Int, count: Int) -> Bool {
  problem is :bad_index(bad)
    and first <= bad < indices.size / 3
    and not are_below(indices, bad, count)
    and every t in first..bad { are_below(indices, t, count) }
}

spec fn is_sorted_block(
  kept: Kept,
  crossing: u64,
  sides: Sides,
  indices: [u32],
  first: Int,
) -> Bool {
  whole = sides.whole(indices)
  kept.is_right(sides, indices, first)
    and is_mask(kept.mask, whole, first)
    and (every k in 0..block_size {
      if has_bit(crossing, k) { first + k < indices.size / 3 and not whole.has(first + k) }
    })
    and every t in first..min(first + block_size, indices.size / 3) {
      sides.has_corners(indices, t)
        and (whole.has(t) or sides.has_hidden(indices, t) or has_bit(crossing, t - first))
    }
}

spec fn is_block_of(block: [u32], indices: [u32], first: Int) -> Bool {
  indices.size % 3 == 0
    and 0 <= first < indices.size / 3
    and block.size == min(block_indices, indices.size - 3 * first)
    and block == indices[3 * first..3 * first + block.size]
}

// Whether a triangle's corners have no bits in the first `layers`.
spec fn is_clear(marks: Marks, block: [u32], t: Int, layers: Int) -> Bool {
  layers <= 0
    or (0 <= t < block.size / 3
      and is_clear(marks, block, t, layers - 1)
      and marks.code(layers - 1, block[3 * t])
          | marks.code(layers - 1, block[3 * t + 1])
          | marks.code(layers - 1, block[3 * t + 2])
        == 0)
}

proof fn clear_has_no_codes(marks: Marks, block: [u32], t: Int, layers: Int) {
  require 0 <= t < block.size / 3
  claim is_clear(marks, block, t, layers) == every l in 0..layers {
    marks.code(l, block[3 * t]) == 0
      and marks.code(l, block[3 * t + 1]) == 0
      and marks.code(l, block[3 * t + 2]) == 0
  }

  if layers > 0 { clear_has_no_codes(marks, block, t, layers - 1) }
}

proof fn clear_is_whole(marks: Marks, block: [u32], indices: [u32], first: Int, t: Int) {
  require marks.are_right(),
    is_block_of(block, indices, first),
    are_below(block, t, marks.vertex_count)
  claim is_clear(marks, block, t, marks.layer_count) == marks.sides.whole(indices).has(first + t)
  claim marks.sides.has_corners(indices, first + t)
  claim marks.sides.has_hidden(block, t) == marks.sides.has_hidden(indices, first + t)

  clear_has_no_codes(marks, block, t, marks.layer_count)
  codes_tell_inside(marks, block[3 * t])
}

proof fn looked_up_is_sorted(
  kept: Kept,
  left: u64,
  block: [u32],
  marks: Marks,
  indices: [u32],
  first: Int,
) {
  require marks.are_right(), is_block_of(block, indices, first)
  require kept.layout is :any
    or (kept.layout is :in_order(lowest)
      and block.size == block_indices
      and every i in 0..block_indices { block[i] == lowest + i })
  require every t in 0..block.size / 3 { are_below(block, t, marks.vertex_count) }
  require every t in 0..block_size {
    has_bit(kept.mask, t) == (t < block.size / 3 and is_clear(marks, block, t, marks.layer_count))
  }

  require every t in 0..block_size {
    if has_bit(left, t) {
      t < block.size / 3
    } else {
      t >= block.size / 3 or marks.sides.has_hidden(block, t)
    }
  }

  claim is_sorted_block(kept, left & ~kept.mask, marks.sides, indices, first)

  whole = marks.sides.whole(indices)
  prove every t in 0..block_size { has_bit(kept.mask, t) == whole.has(first + t) } by {
    if t < block.size / 3 { clear_is_whole(marks, block, indices, first, t) }
  }
}

spec fn Spans.hold(self, block: [u32]) -> Bool {
  @lowest <= @low_end <= @highest
    and @lowest <= @high_start <= @highest
    and every i in 0..block.size {
      if block[i] < @pivot {
        @lowest <= block[i] <= @low_end
      } else {
        @high_start <= block[i] <= @highest
      }
    }
}

spec fn is_corner(block: [u32], index: u32) -> Bool {
  opaque

  any i in 0..block.size { block[i] == index }
}

// The middle two bounds are on the index less the pivot.
spec fn is_spanned(
  index: u32,
  pivot: u32,
  lowest: u32,
  low_end: u32,
  high_start: u32,
  highest: u32,
) -> Bool {
  lowest <= index <= highest and high_start <= index -% pivot <= low_end
}

proof fn extremes_hold(
  block: [u32],
  pivot: u32,
  above: u32,
  lowest: u32,
  low_end: u32,
  high_start: u32,
  highest: u32,
) {
  require every i in 0..block.size {
    is_spanned(block[i], pivot, lowest, low_end, high_start, highest)
  }

  require is_corner(block, above),
    above >= pivot,
    is_corner(block, low_end +% pivot),
    is_corner(block, high_start +% pivot)
  claim Spans {
    pivot,
    lowest,
    low_end: low_end +% pivot,
    high_start: high_start +% pivot,
    highest,
  }.hold(block)
}

// Whether every corner is outside the same plane of the first layer.
spec fn share_a_bit(block: [u32], marks: Marks) -> Bool {
  every t in 0..block.size / 3 {
    marks.code(0, block[3 * t]) & marks.code(0, block[3 * t + 1]) & marks.code(0, block[3 * t + 2])
      != 0
  }
}

proof fn one_bit_hides_all(block: [u32], marks: Marks, shared: u8, bit: u8) {
  require shared != 0,
    bit == shared & ~(shared - 1),
    every i in 0..block.size { marks.code(0, block[i]) & bit != 0 }
  claim share_a_bit(block, marks)
}

spec fn is_settled(kept: Kept, block: [u32], marks: Marks) -> Bool {
  (every i in 0..block.size { block[i] < marks.vertex_count }) and match kept.layout {
    :shifted(shift) => kept.mask == u64.max_value()
      and every i in 0..block.size { shift.gives_rank(marks.sides, block[i]) }
    :any => kept.mask == 0 and share_a_bit(block, marks)
    :in_order(_) => false
  }
}

proof fn settled_is_sorted(kept: Kept, block: [u32], marks: Marks, indices: [u32], first: Int) {
  require marks.are_right(),
    is_block_of(block, indices, first),
    block.size == block_indices,
    is_settled(kept, block, marks)
  claim is_sorted_block(kept, 0, marks.sides, indices, first)

  whole = marks.sides.whole(indices)
  prove every t in first..first + block_size {
    marks.sides.has_corners(indices, t)
      and if kept.layout is :any {
        marks.sides.has_hidden(indices, t) and not whole.has(t)
      } else {
        whole.has(t)
      }
  } by {
    own = t - first
    shared_bit_hides(marks, 0, block[3 * own], block[3 * own + 1], block[3 * own + 2])
  }
}
