// Writes a list in parts, which may each go to another thread.

import parallel

// Calls `write` with each part's number and items. `offsets` has where each part starts, and then
// where the last one ends. The list grows if it has to, but never shrinks, since adding the items
// again would mean filling them on one thread.
pub inline fn write_parts<T: Copy + Owned>(
  edit items: List<T>,
  offsets: [Int],
  filler: T,
  write: pure fn(Int, edit [T]),
) {
  items.grow_to(offsets[offsets.size - 1], filler)
  if offsets.size == 2 {
    write(0, edit items[offsets[0]..offsets[1]])
  } else {
    parallel.parts(edit items, offsets, (k, edit part) => write(k, edit part))
  }
}
