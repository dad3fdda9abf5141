// Fixed-point probabilities, which the context tree makes and the arithmetic coder uses.
must not panic

pub const fraction_bits = 31
pub const one = 1 << fraction_bits

// A probability in units of 2^-31. It's never 0 or 1, so neither outcome can be ruled out.
pub type Probability = Int where 0 < it < one
