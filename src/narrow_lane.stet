// What a node does in a silent bin, in lanes of 32 bits, so that a vector holds twice as many as in
// src/lane.stet. An F32 is too coarse for a probability or a weight, but will nearly always do for
// the change in one. Changes are signed, and are added modulo 2^32.
part proofs/narrow_lane

import ./evidence { Weight, count_limit }
import ./formula { are_counts, is_probability }
import ./probability { one }

// Adding this to a float from 0 to 2^23 rounds it to a whole number.
const rounder = F32(1 << 23)
const rounder_bits: u32 = 0x4b00_0000

// The whole number in a float that `rounder` has been added to.
inline fn rounded(sum: F32) -> u32 { sum.bits() -% rounder_bits }

inline fn signed(number: u32) -> F32 { F32(i32.wrap(number)) }

// A negative difference comes out 2^32 too large, which adds `doubled` to the product's high half.
pub inline fn mix(weight: Weight, own: u32, deeper: u32) -> u32 {
  claim result == formula.mix(weight, own, deeper)

  doubled = weight + weight
  change = u32((u64(doubled) * u64(own -% deeper)) >> 32)
  change +% (if own < deeper { deeper -% doubled } else { deeper })
}

// Five roundings go into a weight's change, and each is off by at most 2^-24. The prover counts one
// more, for adding `rounder`.
const slack = F32(8) / F32(1 << 24)
const a_little_less = 1.0 - slack
const a_little_more = 1.0 + slack

// Whether the size of a weight's change lies between the whole numbers in these floats, if those
// are no more than one apart.
pub spec fn are_bounds(weight: Int, own: Int, mixed: Int, low: F32, high: F32) -> Bool {
  opaque

  size = (formula.posterior(weight, one - own, one - mixed) - weight).abs()
  is_probability(own)
    and is_probability(mixed)
    and if not high - low > 1.0 {
      0 <= whole(low) <= size <= whole(high) <= whole(low) + Int(low != high) and size < 1 << 23
    }
}

// Returns bounds on the size of the change.
pub inline fn change_bounds(weight: Weight, own: u32, mixed: u32) -> (F32, F32) {
  claim if is_probability(own) and is_probability(mixed) {
    are_bounds(weight, own, mixed, result.0, result.1)
  }

  scale = signed(weight) / signed(u32(one) -% mixed)
  gap = signed(mixed -% own).abs()
  proof if is_probability(own) and is_probability(mixed) { bounds_hold(weight, own, mixed) }
  ((gap * a_little_less).mul_add(scale, rounder), (gap * a_little_more).mul_add(scale, rounder))
}

// Returns the new weight before it's clamped, given bounds that are equal. Only the claim uses
// `_high`, to say that they are.
pub inline fn posterior(weight: Weight, own: u32, mixed: u32, low: F32, _high: F32) -> u32 {
  claim if are_bounds(weight, own, mixed, low, _high) and low == _high {
    result == formula.posterior(weight, one - own, one - mixed)
  }

  proof if is_probability(own) and is_probability(mixed) {
    change_has_sign(weight, one - own, one - mixed)
  }

  if mixed < own { weight -% rounded(low) } else { weight +% rounded(low) }
}

// The same, given bounds that are no more than one apart. What the larger weight leaves over is
// then small enough for its low 32 bits to show its sign.
pub inline fn settle_posterior(weight: Weight, own: u32, mixed: u32, low: F32, high: F32) -> u32 {
  claim if are_bounds(weight, own, mixed, low, high) and not high - low > 1.0 {
    result == formula.posterior(weight, one - own, one - mixed)
  }

  larger = if mixed < own { weight -% rounded(low) } else { weight +% rounded(high) }
  (own_share, share) = (u32(one) -% own, u32(one) -% mixed)
  left = weight *% own_share +% share / 2 -% larger *% share
  proof if are_bounds(weight, own, mixed, low, high) and not high - low > 1.0 {
    change_has_sign(weight, own_share, share)
    left_shows_excess(weight, own_share, share, larger)
  }

  larger -% (left >> 31)
}

// From here on, a bin changes an estimate by less than 2^20. That takes three roundings, and a
// reciprocal that's off by 2^-22 besides, so it's right to within a half.
pub const min_divisor = 1 << 11
const max_change = 1 << 20
const signed_rounder = F32((1 << 23) + max_change)

pub spec fn is_reciprocal(reciprocal: F32, divisor: Int) -> Bool {
  opaque

  min_divisor <= divisor <= count_limit
    and 0.0 <= reciprocal <= 1.0
    and (F64(reciprocal) * F64(divisor) - 1.0).abs() <= 3.61e-7
}

pub inline fn reciprocal(divisor: u32) -> F32 {
  claim if min_divisor <= divisor <= count_limit { is_reciprocal(result, divisor) }

  1.0 / signed(divisor)
}

// A step of Newton's method, for a divisor that has grown by one. It leaves the divider free for
// the weights.
pub inline fn next_reciprocal(before: F32, divisor: u32) -> F32 {
  // The error doesn't build up, however long the silence.
  claim if is_reciprocal(before, Int(divisor) - 1) and divisor <= count_limit {
    is_reciprocal(result, divisor)
  }

  proof if is_reciprocal(before, Int(divisor) - 1) and divisor <= count_limit {
    newton_is_close(before, i32(divisor))
  }

  (-signed(divisor)).mul_add(before, 1.0).mul_add(before, before)
}

// Takes an estimate and the remainder of its division, and returns them for a divisor that has
// grown by one.
pub inline fn next_estimate(own: u32, remainder: u32, divisor: u32, per_bin: F32) -> (u32, u32) {
  claim if own < one
      and remainder < divisor
      and is_reciprocal(per_bin, divisor)
      and divisor > min_divisor {
    result.1 < divisor
      and Int(result.0) * divisor + result.1 == Int(own) * (Int(divisor) - 1) + remainder
  }

  excess = remainder -% own
  change = rounded(signed(excess).mul_add(per_bin, signed_rounder)) -% max_change
  left = excess -% change *% divisor
  proof if own < one
      and remainder < divisor
      and is_reciprocal(per_bin, divisor)
      and divisor > min_divisor {
    guess = whole(signed(excess).mul_add(per_bin, signed_rounder)) - max_change
    change_is_close(i32.wrap(excess), i32(divisor), per_bin)
    change_is_corrected(own, remainder, divisor, guess, change, left)
  }

  (own +% change -% (left >> 31), min(left, left +% divisor))
}
