test "spikes come back in order, and take the room that was expected" (drawn: List<Size>) {
  bins = each(drawn.sorted(), [0, 127, 255, 16_638, 33_022, 1 << 56])
  var queue = SpikeQueue(0)
  for bin in bins {
    room = queue.size_with(bin)
    queue.push(bin)
    expect queue.bytes.size == room
  }

  for bin in bins { expect queue.pop() == bin }
  expect queue.pop() is none
}
