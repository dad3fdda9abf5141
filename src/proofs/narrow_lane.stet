part of narrow_lane

// The whole number in a float that `rounder` has been added to.
spec fn whole(sum: F32) -> Int { Int(sum.bits()) - Int(rounder_bits) }

spec fn has_its_pattern(number: Int) -> Bool {
  0 <= number < 1 << 22
    and whole(F32((1 << 23) + number)) == number
    and F64(F32((1 << 23) + number)) - F64(rounder) == F64(number)
}

// The prover doesn't know how an F32's bits are laid out, so the compiler tries each number.
type Tried { count: Int }
  claim every number in 0..@count { has_its_pattern(number) }

fn try_patterns() -> Tried {
  for count in 0..1 << 22 {
    sum = F32((1 << 23) + count)
    if sum.bits() != count + rounder_bits or F64(sum) - F64(rounder) != F64(count) {
      return Tried { count }
    }
  }

  Tried { count: 1 << 22 }
}

const tried: Tried = try_patterns()

proof fn was_tried(patterns: Tried, number: Int) {
  require 0 <= number < patterns.count
  claim has_its_pattern(number)
}

proof fn holds_whole_number(sum: F32) {
  require rounder <= sum <= rounder + 4e6
  claim 0 <= whole(sum) < 1 << 22 and F64(sum) - F64(rounder) == F64(whole(sum))

  was_tried(tried, whole(sum))
}

proof fn newton_squares_error(before: F32, divisor: F32) {
  require 0.0 <= before <= 0.001, 1.0 <= divisor <= 2e9
  require (F64(before) * F64(divisor) - 1.0).abs() <= 4.89e-4

  spec after = (-divisor).mul_add(before, 1.0).mul_add(before, before)
  claim 0.0 <= after <= 1.0 and (F64(after) * F64(divisor) - 1.0).abs() <= 3e-7

  error = F64(before) * F64(divisor) - 1.0
  step = (-divisor).mul_add(before, 1.0)
  prove (F64(step) + error).abs() <= 1e-10 by { cases step >= 0.0 }

  prove ((F64(after) - F64(before) * (1.0 - error)) * F64(divisor)).abs()
    <= 6.01e-8 * F64(before) * F64(divisor) + 1e-15
}

proof fn newton_is_close(before: F32, divisor: i32) {
  require is_reciprocal(before, Int(divisor) - 1), divisor <= count_limit
  claim is_reciprocal((-F32(divisor)).mul_add(before, 1.0).mul_add(before, before), divisor)

  newton_squares_error(before, F32(divisor))
}

proof fn change_is_close(excess: i32, divisor: i32, per_bin: F32) {
  require is_reciprocal(per_bin, divisor), divisor > min_divisor, excess < divisor

  spec guess = whole(F32(excess).mul_add(per_bin, signed_rounder)) - max_change
  claim -max_change <= guess <= 2
  claim Int(excess) - divisor < guess * divisor < Int(excess) + divisor

  product = F64(F32(excess)) * F64(per_bin)
  sum = F32(excess).mul_add(per_bin, signed_rounder)
  product_is_close(excess, divisor, per_bin)
  rounds_signed_product(F32(excess), per_bin)
  guess_is_close(excess, divisor, guess)
}

proof fn product_is_close(excess: i32, divisor: i32, per_bin: F32) {
  require min_divisor < divisor, excess < divisor, 0.0 <= per_bin <= 1.0
  require (F64(per_bin) * F64(divisor) - 1.0).abs() <= 3.61e-7

  spec exact = F64(excess) / F64(divisor)
  claim -1_048_100.0 <= exact <= 1.01
  claim (F64(F32(excess)) * F64(per_bin) - exact).abs() <= 4.22e-7 * exact.abs() + 1e-9
}

proof fn rounds_signed_product(a: F32, b: F32) {
  spec product = F64(a) * F64(b)

  require a.abs() <= 3e9, 0.0 <= b <= 1.0, -1_048_200.0 <= product <= 1.1

  spec sum = a.mul_add(b, signed_rounder)
  claim 0 <= whole(sum) <= max_change + 2
  claim (F64(whole(sum) - max_change) - product).abs() <= 0.563 + 5.96e-8 * product

  holds_whole_number(sum)
}

proof fn guess_is_close(excess: i32, divisor: i32, guess: Int) {
  require divisor >= 1, guess.abs() <= max_change
  require (F64(guess) - F64(excess) / F64(divisor)).abs() <= 0.99
  claim Int(excess) - divisor < guess * divisor < Int(excess) + divisor
}

proof fn change_is_corrected(
  own: u32,
  remainder: u32,
  divisor: u32,
  guess: Int,
  change: u32,
  left: u32,
) {
  require own < one, remainder < divisor <= count_limit, -max_change <= guess <= 2
  require Int(remainder) - own - divisor < guess * divisor < Int(remainder) - own + divisor
  require change == u32.wrap(guess), left == remainder -% own -% change *% divisor
  claim min(left, left +% divisor) < divisor
  claim Int(own +% change -% (left >> 31)) * divisor + min(left, left +% divisor)
    == Int(own) * (Int(divisor) - 1) + remainder
}

proof fn change_has_sign(weight: Int, own_share: Int, share: Int) {
  require 0 <= weight, 0 <= own_share, 0 < share

  spec exact = formula.posterior(weight, own_share, share)
  claim if own_share < share { 0 <= exact <= weight } else { exact >= weight }
}

proof fn left_shows_excess(weight: u32, own_share: u32, share: u32, larger: u32) {
  spec exact = formula.posterior(weight, own_share, share)

  require 0 < share < one, exact <= larger <= exact + 1

  claim (weight *% own_share +% share / 2 -% larger *% share) >> 31 == larger - exact
}

proof fn rounds_product(a: F32, b: F32) {
  require 0.0 <= a <= 3e9, 0.0 <= b <= 3e9

  spec product = F64(a) * F64(b)
  spec sum = a.mul_add(b, rounder)
  claim rounder <= sum <= 1e20
  claim (F64(sum) - F64(rounder) - product).abs() <= 0.500_000_002 + 6e-8 * product
}

proof fn sums_straddle(exact: F64, low: F32, high: F32, least: F64, most: F64) {
  require 0.0 <= exact <= 5e18, 0.0 <= least <= exact * (1.0 - 1.5e-7) + 1e-20
  require exact * (1.0 + 1.5e-7) - 1e-20 <= most <= exact * 1.001 + 1e-20, 0.0 <= most <= 1e19
  require most - least >= 8e-7 * exact - 1e-20
  require rounder <= low <= 1e20, rounder <= high <= 1e20, not high - low > 1.0
  require (F64(low) - F64(rounder) - least).abs() <= 0.500_000_002 + 6e-8 * least
  require (F64(high) - F64(rounder) - most).abs() <= 0.500_000_002 + 6e-8 * most
  claim 0 <= whole(low) < 1 << 22 and 0 <= whole(high) < 1 << 22
  claim whole(high) <= whole(low) + Int(low != high)
  claim F64(whole(low)) - 0.5 <= exact * (1.0 - 1e-8)
  claim F64(whole(high)) + 0.5 >= exact * (1.0 + 1e-8)

  prove F64(high) - F64(low) <= 1.01 by { cases high < low }
  prove exact <= 3.9e6

  holds_whole_number(low)
  holds_whole_number(high)
  prove if exact < 0.4 { whole(low) == 0 }
}

proof fn bounds_in_whole_numbers(weight: i32, gap: i32, share: i32, low: Int, high: Int) {
  require weight >= 1, share >= 1, gap >= 0, 0 <= low < 1 << 22, 0 <= high < 1 << 22

  spec exact = F64(weight) * F64(gap) / F64(share)

  require F64(low) - 0.5 <= exact * (1.0 - 1e-8), F64(high) + 0.5 >= exact * (1.0 + 1e-8)

  claim 2 * low * share - share < 2 * Int(weight) * gap < 2 * high * share + share

  prove (F64(low) - 0.5 - exact * (1.0 - 1e-9) + 1e-10) * F64(share) <= 0.0
}

proof fn posterior_is_between(weight: Int, own_share: Int, share: Int, low: Int, high: Int) {
  require weight >= 1, share >= 1, own_share >= 0
  require 2 * low * share - share
    < 2 * weight * (own_share - share).abs()
    < 2 * high * share + share
  claim low <= (formula.posterior(weight, own_share, share) - weight).abs() <= high
}

proof fn bounds_hold(weight: Weight, own: u32, mixed: u32) {
  require is_probability(own), is_probability(mixed)

  spec scale = signed(weight) / signed(u32(one) -% mixed)
  spec gap = signed(mixed -% own).abs()
  claim are_bounds(
    weight,
    own,
    mixed,
    (gap * a_little_less).mul_add(scale, rounder),
    (gap * a_little_more).mul_add(scale, rounder),
  )

  (share, advantage) = (i32(one - Int(mixed)), i32(Int(mixed) - own))
  (low, high) =
    ((gap * a_little_less).mul_add(scale, rounder), (gap * a_little_more).mul_add(scale, rounder))
  if not high - low > 1.0 {
    close_bounds_hold(i32(weight), advantage, share)
    posterior_is_between(weight, one - Int(own), share, whole(low), whole(high))
  }
}

proof fn close_bounds_hold(weight: i32, gap: i32, share: i32) {
  require weight >= 1, share >= 1, gap > -one

  spec scale = F32(weight) / F32(share)
  spec least = F32(gap).abs() * a_little_less
  spec most = F32(gap).abs() * a_little_more
  spec low = least.mul_add(scale, rounder)
  spec high = most.mul_add(scale, rounder)

  require not high - low > 1.0

  claim 0 <= whole(low) and whole(high) < 1 << 22 and whole(high) <= whole(low) + Int(low != high)
  claim 2 * whole(low) * share - share
    < 2 * Int(weight) * gap.abs()
    < 2 * whole(high) * share + share

  exact = F64(weight) * F64(gap.abs()) / F64(share)
  rounds_product(least, scale)
  sums_straddle(exact, low, high, F64(least) * F64(scale), F64(most) * F64(scale))
  bounds_in_whole_numbers(weight, i32(gap.abs()), share, whole(low), whole(high))
}
