// What a node does in a silent bin, in lanes of 32 bits, so that a vector holds twice as many as in
// src/lane.stet. An F32 is too coarse for a probability or a weight, but will nearly always do for
// the change in one. Changes are signed, and are added modulo 2^32.
import ./evidence { Weight }
import ./probability { one }

// Adding this to a float of less than 2^22 either way rounds it to a whole number.
const rounder = F32(3 << 22)
const rounder_bits: u32 = 0x4b40_0000

// The whole number in a float that `rounder` has been added to.
pub inline fn rounded(sum: F32) -> u32 { sum.bits() -% rounder_bits }

inline fn signed(number: u32) -> F32 { F32(i32.wrap(number)) }

// A negative difference comes out 2^32 too large, which adds `doubled` to the product's high half.
pub inline fn mix(weight: Weight, own: u32, deeper: u32) -> u32 {
  doubled = weight + weight
  change = u32((u64(doubled) * u64(own -% deeper)) >> 32)
  change +% (if own < deeper { deeper -% doubled } else { deeper })
}

// Five roundings go into a weight's change, and each is off by at most 2^-24.
const slack = F32(6) / F32(1 << 24)

// Returns bounds on the change that are nearer to 0 and farther from it, for `rounded` to read. If
// they're equal, they're exact.
pub inline fn weight_change(weight: Weight, own: u32, mixed: u32) -> (F32, F32) {
  scale = signed(weight) / signed(u32(one) -% mixed)
  advantage = signed(mixed -% own)
  (
    (advantage * (1.0 - slack)).mul_add(scale, rounder),
    (advantage * (1.0 + slack)).mul_add(scale, rounder),
  )
}

// Returns the change, given bounds that are no more than one apart. What the larger one leaves over
// is then small enough for its low 32 bits to show its sign.
pub inline fn settle_change(weight: Weight, own: u32, mixed: u32, near: F32, far: F32) -> u32 {
  larger = rounded(if near > far { near } else { far })
  share = u32(one) -% mixed
  left = weight *% (mixed -% own) +% share / 2 -% larger *% share
  larger -% (left >> 31)
}

// From here on, a bin changes an estimate by less than 2^20. That takes three roundings, and a
// reciprocal that's off by 2^-22 besides, so it's right to within a half.
pub const min_divisor = 1 << 11

pub inline fn reciprocal(divisor: u32) -> F32 { 1.0 / signed(divisor) }

// A step of Newton's method, for a divisor that has grown by one. It leaves the divider free for
// the weights.
pub inline fn next_reciprocal(before: F32, divisor: u32) -> F32 {
  (-signed(divisor)).mul_add(before, 1.0).mul_add(before, before)
}

// Takes an estimate and the remainder of its division, and returns them for a divisor that has
// grown by one.
pub inline fn next_estimate(own: u32, remainder: u32, divisor: u32, per_bin: F32) -> (u32, u32) {
  excess = remainder -% own
  change = rounded(signed(excess).mul_add(per_bin, rounder))
  left = excess -% change *% divisor
  (own +% change -% (left >> 31), min(left, left +% divisor))
}
