// Helpers for writing a list in parts, which may each go to another thread.

import parallel

// Calls `write` with each part's number and items. `bounds` has where each part starts, and then
// where the last one ends. The list grows if it has to, but never shrinks, since adding the items
// again would mean filling them on one thread.
pub inline fn write_parts<T: Copy + Owned>(
  edit items: List<T>,
  bounds: [Int],
  filler: T,
  write: pure fn(Int, edit [T]),
) {
  items.grow_to(bounds[bounds.size - 1], filler)
  if bounds.size == 2 {
    write(0, edit items[bounds[0]..bounds[1]])
  } else {
    parallel.parts(edit items, bounds, (k, edit part) => write(k, edit part))
  }
}

// Replaces `bounds` with those of `count` parts that begin at `start`, and returns where they end.
pub inline fn set_bounds(
  edit bounds: List<Int>,
  start: Int,
  count: Size,
  size: fn(Int) -> Int,
) -> Int {
  var end = start
  bounds.clear()
  bounds.push(end)
  for k in 0..count {
    end += size(k)
    bounds.push(end)
  }

  end
}
