// The second stage. It sorts a batch of triangles into kept, discarded and crossing groups, by
// their corners' marks.

import cpu/simd
import ../geometry { Problem }
import ./marking { outside_flag }
import ./queues { LaneMask, Queue, lanes, lanes_in, lanes_where }

// The indices of one triangle for each lane.
const block_size = 3 * lanes

// Both queues hold triangles' numbers, in order. Discarded triangles are in neither.
pub type Sorted {
  // The triangles with no corner outside.
  pub readonly kept: Queue,

  // The triangles that may have to be cut.
  pub readonly crossing: Queue,

  // The kept triangles' corners, as indexes in the output, and then some spare slots.
  corner_slots: List<u32>,
}

pub fn Sorted.new() -> Sorted {
  Sorted { kept: Queue.new(), crossing: Queue.new(), corner_slots: [] }
}

// Returns three indexes of output vertices for each kept triangle.
pub fn Sorted.kept_corners(self) -> [u32] { @corner_slots[..3 * @kept.size] }

// Sorts the triangles in `indices`, the first of which has the number `first`. Meanwhile it fetches
// the start of `upcoming` into the cache.
pub simd fn Sorted.sort(edit self, indices: [u32], first: u32, marks: [u32], upcoming: [u32] = [])
    fails Problem {
  require indices.size % 3 == 0

  simd.enable_gathers()
  count = indices.size / 3
  var highest: u32 = 0
  for index in indices { highest = max(highest, index) }
  if count > 0 and highest >= marks.size {
    bad = indices.find_where(index => index >= marks.size) else panic("the highest index is bad")
    fail :bad_index(Int(first) + bad / 3)
  }

  @kept.reset(count)
  @crossing.reset(count)
  @corner_slots.grow_to(indices.size + block_size, 0)

  whole = count - count % lanes
  for at in 0..whole by lanes {
    upcoming.prefetch(3 * at)
    upcoming.prefetch(3 * at + block_size / 2)
    @sort_block(indices[3 * at..3 * at + block_size], first + u32(at), marks, 0xff)
  }

  if whole < count {
    var padded = [u32(0); block_size]
    padded[..3 * (count - whole)].copy_from(indices[3 * whole..])
    @sort_block(padded, first + u32(whole), marks, (u32(1) << (count - whole)) - 1)
  }
}

// Sorts eight triangles. Those that aren't in `present` are padding.
inline fn Sorted.sort_block(edit self, block: [u32], first: u32, marks: [u32], present: LaneMask) {
  require block.size == block_size

  var rows = [[u32(0); lanes]; 3]
  for r in 0..3 {
    var row = [u32(0); lanes]
    for k in 0..lanes { row[k] = block[r * lanes + k] }
    for k in 0..lanes { rows[r][k] = marks[Int(row[k])] }
  }

  // The marks of inside vertices are their indexes in the output, so if every triangle is kept,
  // this store is all that it takes.
  edit corners = @corner_slots[3 * @kept.size..3 * @kept.size + block_size]
  for r in 0..3 {
    for k in 0..lanes { corners[r * lanes + k] = rows[r][k] }
  }

  if lanes_where(k => (rows[0][k] | rows[1][k] | rows[2][k]) >= outside_flag) == 0 {
    @kept.add_lanes(first, present)
    return
  }

  var a = [u32(0); lanes], b = [u32(0); lanes], c = [u32(0); lanes]
  for k in 0..lanes {
    a[k] = corners[3 * k]
    b[k] = corners[3 * k + 1]
    c[k] = corners[3 * k + 2]
  }

  // A triangle is discarded if its corners share a plane's bit, and not just the flag.
  remaining = present & ~lanes_where(k => (a[k] & b[k] & c[k]) > outside_flag)
  if remaining == 0 { return }

  kept = remaining & lanes_where(k => (a[k] | b[k] | c[k]) < outside_flag)
  for to, from in lanes_in(kept) {
    for corner in 0..3 { corners[3 * to + corner] = corners[3 * Int(from) + corner] }
  }

  @kept.add_lanes(first, kept)
  @crossing.add_lanes(first, remaining & ~kept)
}
