// Holds one cell's spikes in a byte or two each, as the gaps between their bins.
import leb128

// `bytes[used..]` has the gaps that lead from `last_popped` to `last_pushed`.
pub type SpikeQueue {
  pub readonly bytes: List<u8>,
  used: Int = 0,
  last_popped: Size = 0,
  last_pushed: Size = 0,
}

pub fn SpikeQueue.new(room: Size) -> SpikeQueue {
  var bytes = List<u8>()
  bytes.reserve(room)
  SpikeQueue { bytes }
}

// The bytes that a spike takes, `gap` bins after the one before or after bin 0.
pub fn gap_size(gap: Size) -> Size {
  if gap < 128 { 1 } else { 1 + gap_size(gap / 128) }
}

// The bytes that it would have if this spike were pushed.
pub fn SpikeQueue.size_with(self, bin: Size) -> Int { @bytes.size + gap_size(bin - @last_pushed) }

pub fn SpikeQueue.push(edit self, bin: Size) {
  require bin >= @last_pushed

  leb128.put(edit @bytes, u64(bin - @last_pushed))
  @last_pushed = bin
}

// Removes the earliest spike, and returns its bin.
pub fn SpikeQueue.pop(edit self) -> Size? {
  @last_popped += Size(try leb128.read(@bytes, edit @used))
  @last_popped
}
