// The arithmetic of src/evidence.stet, in a form that compiles to vector instructions.
//
// Vectors can't divide integers. So a float guesses each quotient, to far better than a half, and
// that rounds to the quotient or to one more. The exact remainder tells which. The caller supplies
// the divisor's reciprocal, since one division can make two of those.
import ./evidence { Weight, min_weight }
import ./probability { fraction_bits, one }

// A probability, in a lane that's wide enough for a product.
pub type Fraction = u64 where it < one

// Adding this to a float rounds it to a whole number, and leaves that in the float's low bits.
const rounder = F64(1 << 52)
const rounder_bits: u64 = 0x4330_0000_0000_0000

// Returns 1/a and 1/b.
pub inline fn reciprocals(a: F64, b: F64) -> (F64, F64) {
  both = 1.0 / (a * b)
  (both * b, both * a)
}

// `divisor` is one more than the number of bins, and `reciprocal` is one over it. The remainder is
// a small whole number, so a fused multiply-add gets it exactly.
pub inline fn estimate(spikes: F64, divisor: F64, reciprocal: F64) -> Fraction {
  dividend = spikes.mul_add(F64(one), F64(one / 2))
  guess = dividend.mul_add(reciprocal, rounder)
  remainder = (rounder - guess).mul_add(divisor, dividend)
  (if remainder < 0.0 { guess - 1.0 } else { guess }).bits() % one
}

pub const max_few_spikes = 1 << 19

// With fewer spikes than that, the guess needs no correction. Its four roundings are as if the
// dividend were off by less than a half, and it's put that far from any multiple of the divisor.
pub inline fn estimate_of_few(spikes: F64, reciprocal: F64) -> Fraction {
  dividend = spikes.mul_add(F64(one), F64(one / 2) + 0.5)
  (dividend.mul_add(reciprocal, -0.5) + rounder).bits() % one
}

// The factors are 32 bits wide, since a wider product takes three times as long.
pub inline fn mix(weight: Weight, own: Fraction, deeper: Fraction) -> Fraction {
  difference = i32(Int(own) - Int(deeper))
  u64(Int(deeper) + ((Int(i32(weight)) * Int(difference)) >> fraction_bits))
}

// Returns the new weight. A share is the probability that was given to what happened, and
// `reciprocal` is that of `mixed_share`.
pub inline fn reweigh(weight: Weight, own_share: u64, mixed_share: u64, reciprocal: F64) -> Weight {
  dividend = times(u64(weight), own_share) + mixed_share / 2
  guess = F64(dividend).mul_add(reciprocal, rounder).bits()
  quotient = if times(guess, mixed_share) > dividend { guess -% 1 } else { guess }
  u32.wrap(quotient.clamp(rounder_bits + min_weight, rounder_bits + one - min_weight))
}

// Multiplies the low halves, which leaves out a guess's `rounder_bits`.
inline fn times(a: u64, b: u64) -> u64 { (a & 0xffff_ffff) * (b & 0xffff_ffff) }
