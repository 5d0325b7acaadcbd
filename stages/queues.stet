// Queues that are filled eight candidates at a time, without a branch.

pub const lanes = 8

// A bit for each lane.
pub type LaneMask = u32 where it < 1 << lanes

// Row `mask` begins with the positions of the mask's set bits.
const packed_lanes: List<[u32; lanes]> = List.filled_by(1 << lanes, mask => pack_lanes(mask))

fn pack_lanes(mask: Int) -> [u32; lanes] {
  var row = [u32(0); lanes], count = 0
  for lane in 0..lanes {
    if (mask >> lane) & 1 == 1 {
      row[count] = u32(lane)
      count += 1
    }
  }

  row
}

// Returns the lanes that `mask` has, in order, followed by zeros.
pub inline fn lanes_in(mask: LaneMask) -> [u32; lanes] { packed_lanes[Int(mask)] }

pub inline fn lanes_where(is_set: fn(Int) -> Bool) -> LaneMask {
  claim every lane in 0..lanes { ((result >> lane) & 1 == 1) == is_set(lane) }

  var mask: u32 = 0
  for lane in 0..lanes {
    mask |= if is_set(lane) { u32(1) << lane } else { 0 }
  }

  mask
}

// A list that makes room ahead of time, so that adding to it takes no call and no branch. The slots
// after `size` are spare, and hold anything.
pub type Queue<T: Plain> { slots: List<T> = [], pub readonly size: Size = 0 }

pub fn Queue.new() -> Queue<T> { Queue {} }
pub inline fn Queue.items(self) -> edit [T] { @slots[..@size] }

// Returns any slot, which may be a spare one.
pub inline fn Queue.item(self, at: Int) -> edit T { @slots[at] }

// Returns the slots of one vector, which may run on into the spare ones.
pub inline fn Queue.row(self, at: Size) -> edit [T] { @slots[at..at + lanes] }

pub inline fn Queue.truncate(edit self, size: Size) {
  require size <= @size

  @size = size
}

// Makes room for `more` items. New slots are set to `filler`.
pub inline fn Queue.reserve(edit self, more: Size, filler: T) {
  @slots.grow_to(@size + more, filler)
}

pub inline fn Queue.add(edit self, item: T) { @add_if(true, item) }

// This needs room for the item even if it isn't wanted.
pub inline fn Queue.add_if(edit self, is_wanted: Bool, item: T) {
  @slots[@size] = item
  @size += Int(is_wanted)
}

// Adds `first + lane` for each lane in `mask`. This needs room for every lane.
pub inline fn add_lanes(edit queue: Queue<u32>, first: u32, mask: LaneMask) {
  chosen = lanes_in(mask)
  edit spare = queue.row(queue.size)
  for k in 0..lanes { spare[k] = first + chosen[k] }
  queue.size += mask.count_ones()
}
