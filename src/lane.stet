// The arithmetic of src/evidence.stet, in a form that compiles to vector instructions.
//
// Vectors can't divide integers. So a float guesses each quotient, and an integer product corrects
// the guess, which gives exactly the fixed-point answer. The caller supplies the divisor's
// reciprocal, since one division can make two of those.
import ./evidence { Weight, min_weight }
import ./probability { fraction_bits, one }

// A probability or a weight, in a lane that's wide enough for a product.
pub type Fraction = u64 where it <= one

// Adding this to a float rounds it to a whole number, and leaves that in the float's low bits.
const rounder = F64(1 << 52)
const rounder_bits: u64 = 0x4330_0000_0000_0000

// Returns 1/a and 1/b.
pub inline fn reciprocals(a: F64, b: F64) -> (F64, F64) {
  both = 1.0 / (a * b)
  (both * b, both * a)
}

// `divisor` is one more than the number of bins, and `reciprocal` is its.
pub inline fn estimate(spikes: u32, divisor: u32, reciprocal: F64) -> Fraction {
  dividend = (u64(spikes) << fraction_bits) | (one / 2)
  divide(dividend, u64(divisor), reciprocal) % one
}

pub inline fn mix(weight: Weight, own: Fraction, deeper: Fraction) -> Fraction {
  (times(u64(weight), own) + times(one - u64(weight), deeper)) >> fraction_bits
}

// Returns the new weight. A share is the probability that was given to what happened, and
// `reciprocal` is that of `mixed_share`.
pub inline fn reweigh(
  weight: Weight,
  own_share: Fraction,
  mixed_share: Fraction,
  reciprocal: F64,
) -> Weight {
  quotient = divide(times(u64(weight), own_share) + mixed_share / 2, mixed_share, reciprocal)
  u32.wrap(quotient.clamp(rounder_bits + min_weight, rounder_bits + one - min_weight))
}

// Returns `rounder_bits + dividend / divisor`, for a quotient below 2^32. The guess is off by far
// less than a half, so it rounds to the quotient or to one more.
inline fn divide(dividend: u64, divisor: u64, reciprocal: F64) -> u64 {
  guess = F64(dividend).mul_add(reciprocal, rounder).bits()
  if times(guess, divisor) > dividend { guess -% 1 } else { guess }
}

// Multiplies the low halves. That's one instruction, where a whole product takes three.
inline fn times(a: u64, b: u64) -> u64 { (a & 0xffff_ffff) * (b & 0xffff_ffff) }
