// Holds one cell's spikes in a byte or two each, as the gaps between their bins.
import leb128

// `waiting` has the bins that have been pushed and not yet popped.
pub type SpikeQueue {
  pub readonly bytes: List<u8>,
  used: Int = 0,
  last_popped: Size = 0,
  last_pushed: Size = 0,
  waiting: ProofOnly<List<Size>> = proof_only([]),
}
  claim 0 <= @used <= @bytes.size and @bytes[@used..] == gaps(@last_popped, @waiting)
  claim rises(@last_popped, @waiting, @last_pushed)

spec fn gaps(from: Int, bins: [Size]) -> [u8] {
  next = bins.first() else return []
  leb128.encoding(max(next - from, 0)) + gaps(next, bins[1..])
}

// Whether `bins` lead from `from` to `to`, and never go back.
spec fn rises(from: Int, bins: [Size], to: Int) -> Bool {
  next = bins.first() else return from == to
  from <= next and rises(next, bins[1..], to)
}

proof fn one_more(from: Int, bins: [Size], last: Int, bin: Size) {
  require rises(from, bins, last) and last <= bin
  claim rises(from, bins + [bin], bin)
  claim gaps(from, bins + [bin]) == gaps(from, bins) + leb128.encoding(bin - last)

  if bins.first() is some(next) { one_more(next, bins[1..], last, bin) }
}

pub fn SpikeQueue.new(room: Size) -> SpikeQueue {
  claim result.waiting.is_empty()

  var bytes = List<u8>()
  bytes.reserve(room)
  SpikeQueue { bytes }
}

// The bytes that a spike takes, `gap` bins after the one before or after bin 0.
pub fn gap_size(gap: Size) -> Size {
  if gap < 128 { 1 } else { 1 + gap_size(gap / 128) }
}

// The bytes that it would have if this spike were pushed.
pub fn SpikeQueue.size_with(self, bin: Size) -> Int { @bytes.size + gap_size(bin - @last_pushed) }

pub fn SpikeQueue.push(edit self, bin: Size) {
  require bin >= @last_pushed
  claim @waiting == old @waiting + [bin]

  proof one_more(@last_popped, @waiting, @last_pushed, bin)
  @waiting = proof_only(@waiting + [bin])
  leb128.put(edit @bytes, u64(bin - @last_pushed))
  @last_pushed = bin
}

// Removes the earliest spike, and returns its bin.
pub fn SpikeQueue.pop(edit self) -> Size? {
  claim result == (old @waiting).first()
  claim @waiting == if result is none { [] } else { (old @waiting)[1..] }

  @last_popped += Size(try leb128.read(@bytes, edit @used))
  @waiting = proof_only(@waiting[1..])
  @last_popped
}
