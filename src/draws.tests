// Draws numbers of every scale, for the tests of the lanes' arithmetic.
import random { Rng }

// Any number of digits is as likely as any other.
pub fn any_below(edit rng: Rng, limit: Int) -> Int { rng.below(limit) >> rng.below(31) }

// The same, counting from either end of the range.
pub fn any_between(edit rng: Rng, low: Int, high: Int) -> Int {
  distance = any_below(edit rng, high - low + 1)
  if rng.chance(0.5) { low + distance } else { high - distance }
}
