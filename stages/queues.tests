test "a queue gets the lanes of any mask, in order" {
  mask = u32(each(0..1 << lanes))
  var queue = Queue<u32>.new()
  queue.reserve(2 * lanes, 0)
  add_lanes(edit queue, 0, 0b1000_0010)
  add_lanes(edit queue, 100, mask)

  var expected: List<u32> = [1, 7]
  for lane in 0..lanes {
    if (mask >> lane) & 1 == 1 { expected.push(u32(100 + lane)) }
  }

  expect queue.items() == expected
  expect lanes_where(lane => expected.has(u32(100 + lane))) == mask
}

test "a queue has just the items that were wanted" (items: [(Bool, u32)]) {
  var queue = Queue<u32>.new()
  queue.reserve(items.size, 0)
  for (is_wanted, item) in items { queue.add_if(is_wanted, item) }
  expect queue.items() == items.filter(item => item.0).map(item => item.1)
}
