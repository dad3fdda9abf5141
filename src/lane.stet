// The arithmetic of src/evidence.stet, in a form that compiles to vector instructions.
//
// Vectors can't divide integers. So a float guesses each quotient, to far better than a half, and
// that rounds to the quotient or to one more. The exact remainder tells which. The caller supplies
// the divisor's reciprocal, since one division can make two of those.
//
// A lane that isn't in use may hold anything, so each claim has a condition and not a `require`.
part proofs/lane

import ./evidence { Weight, min_weight }
import ./formula { are_counts }
import ./probability { fraction_bits, one }

// A probability, in a lane that's wide enough for a product.
pub type Fraction = u64 where it < one

// Adding this to a float rounds it to a whole number, and leaves that in the float's low bits.
const rounder = F64(1 << 52)
const rounder_bits: u64 = 0x4330_0000_0000_0000

// Whether one is the other's reciprocal, to within three roundings.
spec fn inverts(reciprocal: F64, divisor: F64) -> Bool {
  0.0 <= reciprocal <= 2.0 and reciprocal.mul_add(divisor, -1.0).abs() <= 3.34e-16
}

pub spec fn is_reciprocal(reciprocal: F64, divisor: Int) -> Bool {
  opaque

  1 <= divisor <= one and inverts(reciprocal, F64(divisor))
}

spec fn is_roughly(roughly: F64, number: Int) -> Bool {
  0 <= number <= 1 << 62
    and 0.0 <= roughly <= 1e19
    and (roughly - F64(number)).abs() <= 1e-15 * roughly + 1e-9
}

// Returns 1/a and 1/b.
inline fn reciprocals(a: F64, b: F64) -> (F64, F64) {
  claim if 1.0 <= a <= 3e9 and 1.0 <= b <= 3e9 { inverts(result.0, a) and inverts(result.1, b) }

  both = 1.0 / (a * b)
  (both * b, both * a)
}

// These differ only in their lanes' widths, since widening a lane takes time.
pub inline fn per_bins(a: i32, b: i32) -> (F64, F64) {
  claim if a >= 1 and b >= 1 { is_reciprocal(result.0, a) and is_reciprocal(result.1, b) }

  reciprocals(F64(a), F64(b))
}

pub inline fn per_shares(a: u64, b: u64) -> (F64, F64) {
  claim if 1 <= a <= one and 1 <= b <= one {
    is_reciprocal(result.0, a) and is_reciprocal(result.1, b)
  }

  reciprocals(F64(a), F64(b))
}

pub inline fn per_bin_and_share(a: i32, b: u64) -> (F64, F64) {
  claim if a >= 1 and 1 <= b <= one { is_reciprocal(result.0, a) and is_reciprocal(result.1, b) }

  reciprocals(F64(a), F64(b))
}

// Returns the quotient plus `rounder_bits`. `roughly` is the dividend as a float.
inline fn divide(dividend: u64, roughly: F64, divisor: u64, reciprocal: F64) -> u64 {
  claim if is_roughly(roughly, dividend) and is_reciprocal(reciprocal, divisor) {
    min(Int(result) - Int(rounder_bits), one) == min(Int(dividend) / Int(divisor), one)
  }

  guess = roughly.mul_add(reciprocal, rounder).bits()
  proof if is_roughly(roughly, dividend) and is_reciprocal(reciprocal, divisor) {
    guess_is_corrected(dividend, roughly, divisor, reciprocal, guess)
  }

  if times(guess, divisor) > dividend { guess -% 1 } else { guess }
}

// `divisor` is one more than the number of bins.
pub inline fn estimate(spikes: i32, divisor: i32, reciprocal: F64) -> Fraction {
  claim if are_counts(spikes, divisor) and is_reciprocal(reciprocal, divisor) {
    result == formula.estimate(spikes, divisor)
  }

  dividend = u64(u32.wrap(spikes)) * one + one / 2
  roughly = F64(spikes).mul_add(F64(one), F64(one / 2))
  proof if are_counts(spikes, divisor) { dividend_is_near(spikes) }
  divide(dividend, roughly, u64(u32.wrap(divisor)), reciprocal) % one
}

pub const max_few_spikes = 1 << 17

// With fewer spikes than that, the guess needs no correction. Its roundings are as if the dividend
// were off by less than a half, and it's put that far from any multiple of the divisor. Only the
// claim and its proof use `_divisor`, to say what `reciprocal` is the reciprocal of.
pub inline fn estimate_of_few(spikes: i32, _divisor: i32, reciprocal: F64) -> Fraction {
  claim if are_counts(spikes, _divisor) and is_reciprocal(reciprocal, _divisor) {
    if spikes < max_few_spikes { result == formula.estimate(spikes, _divisor) }
  }

  dividend = F64(spikes).mul_add(F64(one), F64(one / 2) + 0.5)
  guess = dividend.mul_add(reciprocal, -0.5) + rounder
  proof if are_counts(spikes, _divisor) and is_reciprocal(reciprocal, _divisor) {
    if spikes < max_few_spikes { guess_of_few_is_exact(spikes, _divisor, reciprocal) }
  }

  guess.bits() % one
}

// The factors are 32 bits wide, since a wider product takes three times as long.
pub inline fn mix(weight: Weight, own: Fraction, deeper: Fraction) -> Fraction {
  claim result == formula.mix(weight, own, deeper)

  difference = i32(Int(own) - Int(deeper))
  u64(Int(deeper) + ((Int(i32(weight)) * Int(difference)) >> fraction_bits))
}

// Returns the new weight. A share is the probability that was given to what happened.
pub inline fn reweigh(weight: Weight, own_share: u64, mixed_share: u64, reciprocal: F64) -> Weight {
  claim if own_share <= one and is_reciprocal(reciprocal, mixed_share) {
    result == formula.reweigh(weight, own_share, mixed_share)
  }

  dividend = times(u64(weight), own_share) + mixed_share / 2

  quotient = divide(dividend, F64(dividend), mixed_share, reciprocal)
  u32.wrap(quotient.clamp(rounder_bits + min_weight, rounder_bits + one - min_weight))
}

// Multiplies the low halves, which leaves out a guess's `rounder_bits`.
inline fn times(a: u64, b: u64) -> u64 {
  claim result == (Int(a) % (1 << 32)) * (Int(b) % (1 << 32))

  (a & 0xffff_ffff) * (b & 0xffff_ffff)
}
