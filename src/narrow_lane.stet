// What a node does in a silent bin, in lanes of 32 bits, so that a vector holds twice as many as in
// src/lane.stet. An F32 is too coarse for a probability or a weight, but will nearly always do for
// the change in one. Changes are signed, and are added modulo 2^32.
import ./evidence { Weight }
import ./probability { one }

// Adding this to a float of less than 2^22 either way rounds it to a whole number.
const rounder = F32(3 << 22)
const rounder_bits: u32 = 0x4b40_0000

// The whole number in a float that `rounder` has been added to.
pub inline fn rounded(sum: F32) -> u32 { sum.bits() -% rounder_bits }

inline fn signed(number: u32) -> F32 { F32(i32.wrap(number)) }

// A negative difference comes out 2^32 too large, which adds `doubled` to the product's high half.
pub inline fn mix(weight: Weight, own: u32, deeper: u32) -> u32 {
  doubled = weight + weight
  change = u32((u64(doubled) * u64(own -% deeper)) >> 32)
  change +% (if own < deeper { deeper -% doubled } else { deeper })
}

// Five roundings go into a weight's change, and each is off by at most 2^-24.
const slack = F32(6) / F32(1 << 24)

// Returns a bound on each side of the change, for `rounded` to read. If they're equal, they're
// exact.
pub inline fn weight_change(weight: Weight, own: u32, mixed: u32) -> (F32, F32) {
  scale = signed(weight) / signed(u32(one) -% mixed)
  advantage = signed(mixed -% own)
  (
    (advantage * (1.0 - slack)).mul_add(scale, rounder),
    (advantage * (1.0 + slack)).mul_add(scale, rounder),
  )
}

// From here on, a bin changes an estimate by less than 2^21, and an F32 gets that to within a half.
pub const min_divisor = 1 << 10

// Takes an estimate and the remainder of its division, and returns them for a divisor that has
// grown by one.
pub inline fn next_estimate(own: u32, remainder: u32, divisor: u32) -> (u32, u32) {
  excess = remainder -% own
  change = rounded(signed(excess).mul_add(1.0 / signed(divisor), rounder))
  left = excess -% change *% divisor
  (own +% change +% u32.wrap(i32.wrap(left) >> 31), min(left, left +% divisor))
}
