test "a queue gets the lanes of any mask, in order" {
  mask = u32(each(0..1 << lanes))
  var queue = Queue.new()
  queue.reset(2 * lanes)
  queue.add_lanes(0, 0b1000_0010)
  queue.add_lanes(100, mask)

  var expected: List<u32> = [1, 7]
  for lane in 0..lanes {
    if (mask >> lane) & 1 == 1 { expected.push(u32(100 + lane)) }
  }

  expect queue.items() == expected
  expect lanes_where(lane => expected.has(u32(100 + lane))) == mask
}
