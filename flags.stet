// For proofs about compacting a list. Each item that's wanted has a flag, and its rank is where it
// goes.

import masks

pub spec data Flags { items: List<Bool> }

pub spec fn Flags.has(self, at: Int) -> Bool { 0 <= at < @items.size and @items[at] }

// The number of flags before this place.
pub spec fn Flags.rank(self, at: Int) -> Int {
  claim 0 <= result <= max(at, 0)

  if at <= 0 { 0 } else { @rank(at - 1) + Int(@has(at - 1)) }
}

// Whether `mask` has the 64 flags from `start` on.
pub spec fn is_mask(mask: u64, flags: Flags, start: Int) -> Bool {
  opaque

  every k in 0..64 { has_bit(mask, k) == flags.has(start + k) }
}

pub proof fn ranks_rise(flags: Flags, low: Int, high: Int) {
  require 0 <= low <= high
  decreases high - low
  claim 0 <= flags.rank(high) - flags.rank(low) <= high - low
  claim if low < high and flags.has(low) { flags.rank(low) < flags.rank(high) }
  claim if low >= flags.items.size { flags.rank(low) == flags.rank(high) }

  if low < high { ranks_rise(flags, low, high - 1) }
}

pub proof fn all_ranks_rise(flags: Flags) {
  claim every high in 0..1 << 32 {
    every low in 0..=high {
      flags.rank(low) + Int(low < high and flags.has(low)) <= flags.rank(high)
        and (low < flags.items.size or flags.rank(low) == flags.rank(high))
    }
  }
}

pub proof fn rank_is_within(flags: Flags, at: Int) {
  claim flags.rank(at) <= flags.rank(flags.items.size) <= flags.items.size
  claim if at >= flags.items.size { flags.rank(at) == flags.rank(flags.items.size) }
  claim if flags.has(at) { flags.rank(at) < flags.rank(flags.items.size) }
}

pub proof fn gap_has_one_rank(flags: Flags, low: Int, high: Int) {
  require 0 <= low <= high, every at in low..high { not flags.has(at) }
  decreases high - low
  claim flags.rank(low) == flags.rank(high)

  if low < high { gap_has_one_rank(flags, low, high - 1) }
}

pub proof fn full_range_has_all(flags: Flags, low: Int, high: Int) {
  require 0 <= low <= high
  decreases high - low
  claim if flags.rank(high) - flags.rank(low) == high - low {
    every at in low..=high {
      flags.rank(at) == flags.rank(low) + at - low and (at == high or flags.has(at))
    }
  }

  if low < high { full_range_has_all(flags, low, high - 1) }
}

pub proof fn mask_has_rank(mask: u64, flags: Flags, start: Int, count: Int) {
  require is_mask(mask, flags, start), start >= 0, 0 <= count < 64
  claim (mask & ((u64(1) << count) - 1)).count_ones()
    == flags.rank(start + count) - flags.rank(start)

  if count > 0 {
    mask_has_rank(mask, flags, start, count - 1)
    one_more_bit(mask, count - 1)
  }
}

pub proof fn mask_has_count(mask: u64, flags: Flags, start: Int) {
  require is_mask(mask, flags, start), start >= 0
  claim mask.count_ones() == flags.rank(start + 64) - flags.rank(start)

  mask_has_rank(mask, flags, start, 63)
  one_more_bit(mask, 63)
}

proof fn one_more_bit(mask: u64, k: Int) {
  require 0 <= k < 64
  claim (mask & ((u64(1) << k) - 1)).count_ones() + Int(has_bit(mask, k))
    == if k == 63 { mask.count_ones() } else { (mask & ((u64(1) << (k + 1)) - 1)).count_ones() }
}

pub proof fn full_mask_has_ranks(mask: u64, flags: Flags, start: Int) {
  require is_mask(mask, flags, start), start >= 0, mask == u64.max_value()
  claim every at in start..=start + 64 { flags.rank(at) == flags.rank(start) + at - start }
  claim flags.has(start + 64 - 1)

  full_range_has_all(flags, start, start + 64)
}

// Whether `mask` has the flags from `low` up to `high`, which are among the 64 from `start` on.
pub spec fn is_part(mask: u64, flags: Flags, start: Int, low: Int, high: Int) -> Bool {
  opaque

  claim if result { 0 <= start <= low <= high <= start + 64 }

  0 <= start <= low <= high <= start + 64 and every k in 0..64 {
    has_bit(mask, k) == (low <= start + k < high and flags.has(start + k))
  }
}

// One step of a loop over a mask's bits.
pub proof fn part_goes_on(mask: u64, flags: Flags, start: Int, low: Int, high: Int) {
  spec first = start + masks.first_set_bit(mask)

  require is_part(mask, flags, start, low, high)

  claim if mask == 0 {
    flags.rank(low) == flags.rank(high) and every at in low..high { not flags.has(at) }
  } else {
    low <= first < high
      and flags.has(first)
      and flags.rank(first) == flags.rank(low)
      and (every at in low..first { not flags.has(at) })
      and is_part(masks.clear_first_set_bit(mask), flags, start, first + 1, high)
  }

  gap_has_one_rank(flags, low, min(first, high))
}

pub proof fn part_has_count(mask: u64, flags: Flags, start: Int, low: Int, high: Int) {
  require is_part(mask, flags, start, low, high)
  decreases high - low
  claim mask.count_ones() == flags.rank(high) - flags.rank(low)
  claim if mask == u64.max_value() {
    low == start and high == start + 64 and every at in low..high {
      flags.has(at) and flags.rank(at) == flags.rank(low) + at - low
    }
  }

  part_goes_on(mask, flags, start, low, high)
  if mask != 0 {
    prove masks.clear_first_set_bit(mask).count_ones() == mask.count_ones() - 1
    part_has_count(
      masks.clear_first_set_bit(mask),
      flags,
      start,
      start + masks.first_set_bit(mask) + 1,
      high,
    )
  }

  full_range_has_all(flags, low, high)
}

pub proof fn part_splits(mask: u64, flags: Flags, start: Int, low: Int, middle: Int) {
  spec earlier = mask & ((u64(1) << (middle - start)) - 1)

  require is_part(mask, flags, start, low, start + 64), low <= middle < start + 64

  claim is_part(earlier, flags, start, low, middle)
    and is_part(mask ^ earlier, flags, start, middle, start + 64)

  unfold is_part(mask, flags, start, low, start + 64)
  unfold is_part(earlier, flags, start, low, middle)
  unfold is_part(mask ^ earlier, flags, start, middle, start + 64)
}

pub proof fn all_flags_keep_their_places(flags: Flags, count: Int) {
  require every at in 0..count { flags.has(at) }
  claim every at in 0..=count { flags.rank(at) == at }

  if count > 0 { all_flags_keep_their_places(flags, count - 1) }
}

// The place of the flag that has this rank, if it's before `end`.
pub spec fn flag_of_rank(flags: Flags, rank: Int, end: Int) -> Int {
  claim if 0 <= rank < flags.rank(end) { flags.has(result) and flags.rank(result) == rank }

  if end <= 0 or flags.rank(end - 1) <= rank { end - 1 } else { flag_of_rank(flags, rank, end - 1) }
}
