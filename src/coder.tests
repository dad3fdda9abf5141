import random
import ./probability { one }

fn encode(bins: [Bin]) -> List<u8> {
  var encoder = Encoder()
  for bin in bins { encoder.put(bin.spike, bin.is_spike) }
  encoder.finish()
}

fn expect_round_trip(bins: [Bin]) {
  code = encode(bins)
  expect code.size <= max_bytes_per_bin * bins.size + 1
  var decoder = Decoder(code)
  for bin in bins { expect decoder.next(bin.spike) == bin.is_spike }
  expect decoder.is_at_end()
}

test "at even odds, the code is the bins themselves" {
  bins = "|..|||.|".bytes.map(mark => Bin { spike: one / 2, is_spike: mark == '|' })
  expect encode(bins) == [0b1001_1101]
  expect encode(bins[..4]) == [0b1001_0001]
}

test "a silence that was expected takes no bytes" {
  bins = List.filled(1000, Bin { spike: one / 10_000, is_spike: false })
  expect encode(bins) == []
  expect_round_trip(bins)
}

test "decoding undoes encoding, whatever is predicted" (bins: List<Bin>) { expect_round_trip(bins) }

test "the least likely outcomes come back" {
  spike = each(1, one - 1)
  period = each(1, 2, 500)
  expect_round_trip(List.filled_by(1000, at => Bin { spike, is_spike: at % period == 0 }))
}

// An interval that holds the codes on both sides of the middle can't settle its first byte.
test "both outcomes come back from an interval of just two codes" {
  middle = u64(1) << 63
  var interval = Interval {}, bins = List<Bin>()
  while interval.high - interval.low > 1 {
    spike = if interval.split(one / 3) == middle - 1 { 2 * one / 3 } else { one / 3 }
    split = interval.split(spike)
    side = interval.side(split, split < middle)
    expect not side.is_settled()
    interval = Interval { low: side.low, high: side.high }
    bins.push(Bin { spike, is_spike: split < middle })
  }

  bins.push(Bin { spike: each(1, one - 1), is_spike: each(false, true) })
  bins.push(Bin { spike: one / 2, is_spike: true })
  expect_round_trip(bins)
}

test "a code is within a byte or so of the information in its bins" (seed: u8) {
  var rng = random.new(seed), bins = List<Bin>(), bits = 0.0
  for _ in 0..500 {
    spike = rng.between(1, one / 8)
    is_spike = rng.below(one) < spike
    bits -= (F64(if is_spike { spike } else { one - spike }) / F64(one)).log2()
    bins.push(Bin { spike, is_spike })
  }

  expect F64(8 * encode(bins).size) <= bits + 8.01
}
