part of lane

// The whole number in a float that `rounder` has been added to.
spec fn whole(sum: F64) -> Int { Int(sum.bits()) - Int(rounder_bits) }

// Each whole number from 2^52 to 2^53 has a larger bit pattern than the one before.
proof fn patterns_rise(low: Int, high: Int) {
  require 1 << 52 <= low <= high <= 1 << 53
  decreases high - low
  claim Int(F64(high).bits()) - Int(F64(low).bits()) >= high - low

  if low < high {
    patterns_rise(low, high - 1)
    prove F64(high - 1) < F64(high)
  }
}

// There are only as many patterns as whole numbers in that range, so they go in step.
proof fn has_its_pattern(number: Int) {
  require 0 <= number <= 1 << 52
  claim whole(F64((1 << 52) + number)) == number
  claim F64((1 << 52) + number) - rounder == F64(number)

  patterns_rise(1 << 52, (1 << 52) + number)
  patterns_rise((1 << 52) + number, 1 << 53)
}

proof fn holds_whole_number(sum: F64) {
  require rounder <= sum <= 2.0 * rounder
  claim 0 <= whole(sum) <= 1 << 52 and sum - rounder == F64(whole(sum))

  has_its_pattern(whole(sum))
}

proof fn dividend_is_near(spikes: Int) {
  require 0 <= spikes < one / 2
  claim is_roughly(F64(spikes).mul_add(F64(one), F64(one / 2)), formula.dividend(spikes))
}

proof fn product_has_its_size(dividend: Int, divisor: Int, product: F64) {
  require 0 <= dividend <= 1 << 62, 1 <= divisor <= one, 0.0 <= product <= 1e20
  require (product * F64(divisor) - F64(dividend)).abs() <= 1e-14 * F64(dividend) + 1e-6
  claim if product > 3e9 { dividend >= one * divisor }
}

proof fn guess_is_close(dividend: Int, divisor: Int, product: F64, guess: Int) {
  require 0 <= dividend <= 1 << 62, 1 <= divisor <= one, 0.0 <= product <= 3e9
  require (product * F64(divisor) - F64(dividend)).abs() <= 1e-14 * F64(dividend) + 1e-6
  require 0 <= guess <= 1 << 52, (F64(guess) - product).abs() <= 0.6
  claim guess < 1 << 32 and dividend - divisor < guess * divisor < dividend + divisor

  prove ((F64(guess) - product) * F64(divisor)).abs() <= 0.61 * F64(divisor)
  prove (F64(guess) * F64(divisor) - F64(dividend)).abs() <= 0.7 * F64(divisor)
}

proof fn rounds_product(a: F64, b: F64) {
  require 0.0 <= a <= 1e19, 0.0 <= b <= 2.0

  spec guess = whole(a.mul_add(b, rounder))
  claim if a * b > 3e9 {
    guess > one
  } else {
    0 <= guess <= 1 << 52 and (F64(guess) - a * b).abs() <= 0.6
  }

  sum = a.mul_add(b, rounder)
  if a * b > 3e9 {} else { holds_whole_number(sum) }
}

proof fn guess_is_corrected(
  dividend: u64,
  roughly: F64,
  divisor: u64,
  reciprocal: F64,
  guess: u64,
) {
  require is_roughly(roughly, dividend), is_reciprocal(reciprocal, divisor)
  require guess == roughly.mul_add(reciprocal, rounder).bits()

  spec quotient = Int(guess) - Int(rounder_bits) - Int(times(guess, divisor) > dividend)
  claim min(quotient, one) == min(Int(dividend) / Int(divisor), one)

  product = roughly * reciprocal
  number = Int(guess) - Int(rounder_bits)
  rounds_product(roughly, reciprocal)
  if product > 3e9 {
    product_has_its_size(dividend, divisor, product)
    quotient_bound(dividend, divisor, one)
  } else {
    guess_is_close(dividend, divisor, product, number)
  }
}

proof fn rounds_sum(number: F64) {
  require 0.0 <= number <= 3e9

  spec sum = number + rounder
  claim 0 <= whole(sum) < 1 << 32
  claim (F64(whole(sum)) - number).abs() <= 0.500_000_000_001 + 2.23e-16 * number

  holds_whole_number(sum)
}

proof fn errors_add_up(spikes: i32, divisor: i32, reciprocal: F64, guess: u32) {
  require 0 <= spikes < max_few_spikes, spikes < divisor <= one / 2
  require is_reciprocal(reciprocal, divisor)

  spec dividend = F64(spikes).mul_add(F64(one), F64(one / 2) + 0.5)
  spec quotient = dividend.mul_add(reciprocal, -0.5)

  require 0.0 <= quotient <= 3e9
  require (F64(guess) - quotient).abs() <= 0.500_000_000_001 + 2.23e-16 * quotient

  claim Int(guess) * divisor <= formula.dividend(spikes) < Int(guess) * divisor + divisor

  prove (dividend * reciprocal.mul_add(F64(divisor), -1.0)).abs() <= 3.341e-16 * dividend
  prove reciprocal * F64(divisor) <= 1.001
  prove quotient * F64(divisor) <= 1.002 * dividend
  prove ((F64(guess) - quotient) * F64(divisor)).abs()
    <= 0.500_000_000_002 * F64(divisor) + 2.24e-16 * quotient * F64(divisor)
}

proof fn guess_of_few_is_exact(spikes: i32, divisor: i32, reciprocal: F64) {
  require are_counts(spikes, divisor), is_reciprocal(reciprocal, divisor), spikes < max_few_spikes

  spec dividend = F64(spikes).mul_add(F64(one), F64(one / 2) + 0.5)
  spec quotient = dividend.mul_add(reciprocal, -0.5)
  claim whole(quotient + rounder) == formula.estimate(spikes, divisor)

  guess = whole(quotient + rounder)
  rounds_sum(quotient)
  errors_add_up(spikes, divisor, reciprocal, u32(guess))
}
