import random
import ./context_tree { Capacity, Depth, max_nodes }
import ./plain_tree { PlainTree }

fn offsets(bins: [Bool]) -> List<Offset> {
  var spikes = List<Offset>()
  for at, is_spike in bins {
    if is_spike { spikes.push(u32(at)) }
  }

  spikes
}

test "blocks come back one after another, even from a tree that fills" (
  blocks: List<List<Bool>>,
  depth: Depth,
  spare_nodes: u8,
) {
  var sender = Predictor(depth, max_bins, Int(spare_nodes) + 1)
  var receiver = Predictor(depth, max_bins, Int(spare_nodes) + 1)
  for bins in blocks {
    block = encode(edit sender, bins.size, offsets(bins))
    expect decode(edit receiver, bins.size, block) == offsets(bins)
  }
}

// Compares each block's code with what the plain tree gives, one bin at a time.
fn expect_plain_codes(depth: Depth, capacity: Capacity, blocks: [List<Bool>]) {
  var plain = PlainTree(depth, capacity)
  var sender = Predictor(depth, max_bins, capacity), receiver = Predictor(depth, max_bins, capacity)
  for bins in blocks {
    var encoder = Encoder()
    for is_spike in bins {
      plain.step(spike => {
        encoder.put(spike, is_spike)
        is_spike
      })
    }

    block = encode(edit sender, bins.size, offsets(bins))
    expect block.code == encoder.finish() and sender.is_full() == plain.is_full()
    expect decode(edit receiver, bins.size, block) == offsets(bins)
  }
}

test "a code is the plain tree's" (depth: Depth, blocks: List<List<Bool>>) {
  expect_plain_codes(depth, max_nodes, blocks)
}

test "and so it is over several chunks of runs, and when room runs out in one" {
  var rng = random.new(1)
  blocks = List.filled_by(3, _ => List.filled_by(2000, _ => rng.chance(0.3)))
  expect_plain_codes(20, each(5000, 30_000, max_nodes), blocks)
}

test "and when runs are long enough to get to every band, and to cross from block to block" (
  depth: Depth,
  spare_nodes: u16,
  seed: u8,
) {
  var rng = random.new(seed)
  blocks = List.filled_by(4, _ => List.filled_by(rng.below(2000), _ => rng.chance(0.03)))
  expect_plain_codes(depth, each(Int(spare_nodes) + 1, max_nodes), blocks)
}

test "a spike comes back after the longest silence that a block holds" {
  spikes: List<Offset> = [max_bins - 1]
  var sender = Predictor(8, max_bins), receiver = Predictor(8, max_bins)
  block = encode(edit sender, max_bins, spikes)
  expect block.code.size <= 5
  expect decode(edit receiver, max_bins, block) == spikes
}

test "a changed code, or the wrong tree, is noticed" {
  var sender = Predictor(8, max_bins)
  block = encode(edit sender, 100, [3, 5, 7, 9, 11, 13, 40, 42, 44, 46, 90])
  (depth, code) = match each(0..3) {
    0 => (0, block.code)
    1 => (8, block.code + [0])
    else => (8, block.code.reversed())
  }

  var receiver = Predictor(depth, max_bins)
  expect decode(edit receiver, 100, Block { ..block, code }) fails WrongSpikes {}
}

// A wrong code gives the quick tree wrong forecasts too, and may fill it.
test "a code with any byte changed is refused, or still gives the same spikes" (
  depth: Depth,
  spare_nodes: u16,
  seed: u8,
  byte: u8,
) {
  var rng = random.new(seed), sender = Predictor(depth, max_bins, Int(spare_nodes) + 1)
  var receiver = copy sender
  spikes = offsets(List.filled_by(2000, _ => rng.chance(0.05)))
  var block = encode(edit sender, 2000, spikes)
  block.code[rng.below(block.code.size)] = byte
  decoded = decode(edit receiver, 2000, block) catch _ { return }
  expect decoded == spikes
}
