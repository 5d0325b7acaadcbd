// Queues that are filled eight candidates at a time, without a branch.

pub const lanes = 8

// A bit for each lane.
pub type LaneMask = u32 where it < 1 << lanes

// Row `mask` begins with the positions of the mask's set bits.
const packed_lanes: List<[u32; lanes]> = List.filled_by(1 << lanes, mask => pack_lanes(mask))

fn pack_lanes(mask: Int) -> [u32; lanes] {
  var row = [u32(0); lanes], count = 0
  for lane in 0..lanes {
    if (mask >> lane) & 1 == 1 {
      row[count] = u32(lane)
      count += 1
    }
  }

  row
}

// Returns the lanes that `mask` has, in order, followed by zeros.
pub inline fn lanes_in(mask: LaneMask) -> [u32; lanes] { packed_lanes[Int(mask)] }

pub inline fn lanes_where(is_set: fn(Int) -> Bool) -> LaneMask {
  var mask: u32 = 0
  for lane in 0..lanes {
    mask |= if is_set(lane) { u32(1) << lane } else { 0 }
  }

  mask
}

// A list of numbers. The slots after `size` are spare, so that a whole vector can be stored there.
pub type Queue { slots: List<u32> = [], pub readonly size: Size = 0 }

pub fn Queue.new() -> Queue { Queue {} }

// Empties the queue, and makes room for `candidates` numbers.
pub fn Queue.reset(edit self, candidates: Size) {
  @slots.grow_to(candidates + lanes, 0)
  @size = 0
}

pub fn Queue.items(self) -> [u32] { @slots[..@size] }

// Adds `first + lane` for each lane in `mask`.
pub inline fn Queue.add_lanes(edit self, first: u32, mask: LaneMask) {
  chosen = lanes_in(mask)
  edit spare = @slots[@size..@size + lanes]
  for k in 0..lanes { spare[k] = first + chosen[k] }
  @size += mask.count_ones()
}
