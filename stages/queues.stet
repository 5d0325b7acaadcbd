// Queues that are filled eight candidates at a time, without a branch.

pub const lanes = 8

// A bit for each lane.
pub type LaneMask = u32 where it < 1 << lanes

// Row `mask` begins with the positions of the mask's set bits.
const packed_lanes: List<[u32; lanes]> = List.filled_by(1 << lanes, mask => pack_lanes(mask))

fn pack_lanes(mask: Int) -> [u32; lanes] {
  var row = [u32(0); lanes], count = 0
  for lane in 0..lanes {
    if (mask >> lane) & 1 == 1 {
      row[count] = u32(lane)
      count += 1
    }
  }

  row
}

// Returns the lanes that `mask` has, in order, followed by zeros.
pub inline fn lanes_in(mask: LaneMask) -> [u32; lanes] {
  claim is_packed(result, mask)

  proof row_is_packed(mask)
  packed_lanes[Int(mask)]
}

// Whether `row` begins with the positions of the mask's set bits, in order.
spec fn is_packed(row: [u32; lanes], mask: LaneMask) -> Bool {
  count = mask.count_ones()
  (every j in 0..lanes { row[j] < lanes })
    and (every j in 0..min(count, lanes) {
      (mask >> (row[j] & 7)) & 1 == 1 and every i in 0..j { row[i] < row[j] }
    })
    and every lane in 0..lanes {
      (mask >> lane) & 1 == 0 or any j in 0..min(count, lanes) { row[j] == lane }
    }
}

// The prover reads the table a row at a time, and all the rows are too many for one step.
proof fn row_is_packed(mask: LaneMask) {
  claim is_packed(packed_lanes[Int(mask)], mask)

  prove if 0 <= mask < 32 { is_packed(packed_lanes[Int(mask)], mask) }
  prove if 32 <= mask < 64 { is_packed(packed_lanes[Int(mask)], mask) }
  prove if 64 <= mask < 96 { is_packed(packed_lanes[Int(mask)], mask) }
  prove if 96 <= mask < 128 { is_packed(packed_lanes[Int(mask)], mask) }
  prove if 128 <= mask < 160 { is_packed(packed_lanes[Int(mask)], mask) }
  prove if 160 <= mask < 192 { is_packed(packed_lanes[Int(mask)], mask) }
  prove if 192 <= mask < 224 { is_packed(packed_lanes[Int(mask)], mask) }
  prove if 224 <= mask < 256 { is_packed(packed_lanes[Int(mask)], mask) }
}

pub inline fn lanes_where(is_set: fn(Int) -> Bool) -> LaneMask {
  claim every lane in 0..lanes { ((result >> lane) & 1 == 1) == is_set(lane) }

  var mask: u32 = 0
  for lane in 0..lanes {
    mask |= if is_set(lane) { u32(1) << lane } else { 0 }
  }

  mask
}

// A list that makes room ahead of time, so that adding to it takes no call and no branch. The slots
// after `size` are spare, and hold anything.
pub type Queue<T: Plain> { pub readonly slots: List<T> = [], pub readonly size: Size = 0 }
  claim @size <= @slots.size

pub fn Queue.new() -> Queue<T> { Queue {} }

// The number of items that can be added without making more room.
pub spec fn Queue.room(self) -> Int { @slots.size - @size }

// Whether it begins with all the items of an earlier queue.
pub spec fn Queue.extends(self, earlier: Queue<T>) -> Bool {
  earlier.size <= @size and every i in 0..earlier.size { identical(@slots[i], earlier.slots[i]) }
}

pub inline fn Queue.items(self) -> edit [T] { @slots[..@size] }

// Returns any slot, which may be a spare one.
pub inline fn Queue.item(self, at: Int) -> edit T { @slots[at] }

// Returns the slots of one vector, which may run on into the spare ones.
pub inline fn Queue.row(self, at: Size) -> edit [T] { @slots[at..at + lanes] }

pub inline fn Queue.truncate(edit self, size: Size) {
  require size <= @size

  @size = size
}

// Makes room for `more` items. New slots are set to `filler`.
pub inline fn Queue.reserve(edit self, more: Size, filler: T) {
  @slots.grow_to(@size + more, filler)
}

pub inline fn Queue.add(edit self, item: T) { @add_if(true, item) }

// This needs room for the item even if it isn't wanted.
pub inline fn Queue.add_if(edit self, is_wanted: Bool, item: T) {
  @slots[@size] = item
  @size += Int(is_wanted)
}

pub spec fn adds_lanes(queue: Queue<u32>, earlier: Queue<u32>, first: Int, mask: u32) -> Bool {
  queue.extends(earlier)
    and queue.slots.size == earlier.slots.size
    and (every j in earlier.size..queue.size {
      has_bit(mask, queue.slots[j] - first)
        and every i in earlier.size..j { queue.slots[i] < queue.slots[j] }
    })
    and every lane in 0..lanes {
      not has_bit(mask, lane)
        or any j in earlier.size..queue.size { queue.slots[j] == first + lane }
    }
}

// Adds `first + lane` for each lane in `mask`. This needs room for every lane.
pub inline fn add_lanes(edit queue: Queue<u32>, first: u32, mask: LaneMask) {
  proved require queue.room() >= lanes, first <= 1 << 31
  claim never panics
  claim adds_lanes(queue, old queue, first, mask)
    and queue.size == old queue.size + mask.count_ones()

  chosen = lanes_in(mask)
  edit spare = queue.row(queue.size)
  for k in 0..lanes { spare[k] = first + chosen[k] }
  queue.size += mask.count_ones()
  prove every j in 0..lanes { queue.slots[old queue.size + j] == first + chosen[j] }
}
