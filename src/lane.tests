import random
import ./draws { any_below, any_between }
import ./evidence { Count, Evidence, count_limit }
import ./probability { Probability }

fn expect_same_as_evidence(bins: Count, spikes: Count, weight: Weight, deeper: Probability) {
  before = Evidence.of(bins, spikes, weight)
  own = before.estimate()
  mixed = before.mix(own, deeper)
  expect mix(weight, u64(own), u64(deeper)) == u64(mixed)
  for is_spike in [false, true] {
    (own_share, mixed_share) = if is_spike { (own, mixed) } else { (one - own, one - mixed) }
    (per_bin, per_share) = per_bin_and_share(i32(bins + 1), u64(mixed_share))
    expect estimate(i32(spikes), i32(bins + 1), per_bin) == u64(own)
    if spikes < max_few_spikes {
      expect estimate_of_few(i32(spikes), i32(bins + 1), per_bin) == u64(own)
    }

    var after = copy before
    after.reweigh(own, mixed, is_spike)
    expect Evidence.of(bins, spikes, reweigh(weight, u64(own_share), u64(mixed_share), per_share))
      == after
  }
}

test "a lane agrees with the plain arithmetic at every limit" {
  bins: Count = each(0, 1, 2, 1 << 22, count_limit - 2, count_limit - 1)
  for spikes in [0, bins / 2, bins] {
    for weight in [min_weight, one / 2, one - min_weight] {
      for deeper in [1, 2, one / 2, one - 1] {
        expect_same_as_evidence(bins, spikes, u32(weight), deeper)
      }
    }
  }
}

// One more than each count of bins divides 2^30 - 1, 2^30 + 1 or 2^30.
test "and where an estimate is a whole number, or as close to one as it can be" {
  bins: Count = each(331 * 151 * 11 - 1, 1321 * 61 * 13 - 1, (1 << 19) - 1)
  for spikes in [0, bins / 2 - 1, bins / 2, bins / 2 + 1, bins] {
    expect_same_as_evidence(bins, spikes, one / 2, 12_345_677)
  }
}

test "and at every scale" (seed: Int) {
  var rng = random.new(seed)
  for _ in 0..100 {
    bins = any_below(edit rng, count_limit)
    expect_same_as_evidence(
      u32(bins),
      u32(any_below(edit rng, bins + 1)),
      u32(any_between(edit rng, min_weight, one - min_weight)),
      1 + any_below(edit rng, one - 1),
    )
  }
}
