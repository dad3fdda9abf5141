import random
import ./draws { any_between }
import ./evidence { Evidence, count_limit, min_weight }

test "a mix is exact, and so is a weight's change when its bounds are close" (seed: Int) {
  var rng = random.new(seed), agreed = 0
  for _ in 0..300 {
    weight = u32(any_between(edit rng, min_weight, one - min_weight))
    (own, deeper) = (any_between(edit rng, 1, one - 1), any_between(edit rng, 1, one - 1))
    mixed = Evidence.of(0, 0, weight).mix(own, deeper)
    expect mix(weight, u32(own), u32(deeper)) == mixed

    (low, high) = change_bounds(weight, u32(own), u32(mixed))
    exact = (weight * (one - own) + (one - mixed) / 2) / (one - mixed)
    agreed += Int(low == high)
    if low == high {
      expect posterior(weight, u32(own), u32(mixed), low, high) == exact
    }

    if high - low <= 1.0 {
      expect settle_posterior(weight, u32(own), u32(mixed), low, high) == exact
    }
  }

  expect agreed > 50
}

test "the next estimate is exact" (seed: Int) {
  var rng = random.new(seed)
  for _ in 0..300 {
    divisor = any_between(edit rng, min_divisor, count_limit - 1)
    dividend = (2 * any_between(edit rng, 0, divisor - 1) + 1) * (one / 2)
    per_bin =
      next_reciprocal(next_reciprocal(reciprocal(u32(divisor - 1)), u32(divisor)), u32(divisor + 1))
    expect next_estimate(
      u32(dividend / divisor),
      u32(dividend % divisor),
      u32(divisor + 1),
      per_bin,
    ) == (u32(dividend / (divisor + 1)), u32(dividend % (divisor + 1)))
  }
}
