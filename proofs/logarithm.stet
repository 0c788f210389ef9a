// A logarithm for proofs, which have only integers.
//
// `ln(n, grain)` counts how many factors of 1 + 1/grain fit in n, so it's about grain * ln n. Its
// lemmas are all that the error bounds assume about logarithms, and they hold for any grain.

pub spec fn ln(n: Int, grain: Int) -> Int {
  opaque

  claim result >= 0

  most_factors(n, grain, n * grain)
}

spec fn most_factors(n: Int, grain: Int, limit: Int) -> Int {
  decreases limit
  claim 0 <= result <= max(limit, 0)

  if limit <= 0 { return 0 }
  if fits(limit, n, grain) { limit } else { most_factors(n, grain, limit - 1) }
}

// (1 + 1/grain)^count <= n
spec fn fits(count: Int, n: Int, grain: Int) -> Bool {
  (grain + 1).power(count) <= n * grain.power(count)
}

pub proof fn ln_grows(low: Int, high: Int, grain: Int) {
  require 1 <= low <= high, grain >= 1
  claim ln(low, grain) <= ln(high, grain)

  count = ln(low, grain)
  fits_up_to_ln(count, low, grain)
  fits_up_to_ln(count, high, grain)
}

pub proof fn ln_of_product(a: Int, b: Int, grain: Int) {
  require a >= 1, b >= 1, grain >= 1
  claim 0 <= ln(a * b, grain) - ln(a, grain) - ln(b, grain) <= 1

  (i, j) = (ln(a, grain), ln(b, grain))
  fits_up_to_ln(i, a, grain)

  // i + j factors fit in the product, and i + j + 2 don't.
  factors_add(i, a, j, b, grain)
  factors_add(i + 1, a, j + 1, b, grain)
}

pub proof fn ln_of_power(base: Int, n: Int, grain: Int) {
  require base >= 1, n >= 0, grain >= 1
  decreases n
  claim 0 <= ln(base.power(n), grain) - n * ln(base, grain) <= n

  if n == 0 {
    fits_up_to_ln(1, 1, grain)
  } else {
    ln_of_power(base, n - 1, grain)
    ln_of_product(base, base.power(n - 1), grain)
  }
}

// Equal ratios have equal logarithms.
pub proof fn ln_of_ratio(a: Int, b: Int, c: Int, d: Int, grain: Int) {
  require a >= 1, b >= 1, c >= 1, d >= 1, grain >= 1, a * d == b * c
  claim ((ln(a, grain) - ln(b, grain)) - (ln(c, grain) - ln(d, grain))).abs() <= 1

  ln_of_product(a, d, grain)
  ln_of_product(b, c, grain)
}

// From a to b, the slope of the logarithm is between 1 / a and 1 / b.
pub proof fn ln_slope(a: Int, b: Int, grain: Int) {
  require a >= 1, b >= 1, grain >= 1

  spec rise = ln(b, grain) - ln(a, grain)

  claim (rise - 1) * a <= grain * (b - a) <= (rise + 1) * b

  if a <= b { rising_slope(a, b, grain) } else { rising_slope(b, a, grain) }
}

// Growing by a small share, or by more, adds at least about that share to the logarithm.
pub proof fn ln_of_growth(a: Int, b: Int, share: Int, grain: Int) {
  require a >= 1, b >= 1, grain >= 1, share * share <= 4 * grain, 2 * share.abs() < grain
  require grain * (b - a) >= share * a
  claim ln(b, grain) - ln(a, grain) >= share - 9

  ln_slope(a, b, grain)
  rise = ln(b, grain) - ln(a, grain)
  if rise < share - 9 {
    mul_monotonic(rise + 1, share - 9, b)
    mul_monotonic((grain + share) * a, grain * b, grain - share + 9)
  }
}

proof fn rising_slope(low: Int, high: Int, grain: Int) {
  require 1 <= low <= high, grain >= 1

  spec rise = ln(high, grain) - ln(low, grain)

  claim (rise - 1) * low <= grain * (high - low) <= (rise + 1) * high

  start = ln(low, grain)
  ln_grows(low, high, grain)
  fits_up_to_ln(start, low, grain)
  slope_at_least(low, high, start, rise + 1, grain)
  if rise > 0 { slope_at_most(low, high, start + 1, rise - 1, grain) }
}

proof fn slope_at_most(low: Int, high: Int, start: Int, more: Int, grain: Int) {
  require low >= 1, high >= 1, start >= 0, more >= 0, grain >= 1
  require not fits(start, low, grain), fits(start + more, high, grain)
  claim low * (grain + more) <= high * grain

  (up, down) = ((grain + 1).power(more), grain.power(more))
  power_of_sum(grain + 1, start, more)
  power_of_sum(grain, start, more)
  mul_monotonic(low * grain.power(start), (grain + 1).power(start), up)
  bernoulli(more, grain)
}

proof fn slope_at_least(low: Int, high: Int, start: Int, more: Int, grain: Int) {
  require low >= 1, high >= 1, start >= 0, more >= 0, grain >= 1
  require fits(start, low, grain), not fits(start + more, high, grain)
  claim high * (grain - more) <= low * grain

  (up, down) = ((grain + 1).power(more), grain.power(more))
  power_of_sum(grain + 1, start, more)
  power_of_sum(grain, start, more)
  scaling_keeps_order(high * down, low * up, grain.power(start))
  bernoulli(more, grain)
}

// (1 + 1/grain)^n is at least 1 + n/grain, and its reciprocal is at least 1 - n/grain.
proof fn bernoulli(n: Int, grain: Int) {
  require n >= 0, grain >= 1
  decreases n
  claim grain.power(n) * (grain + n) <= (grain + 1).power(n) * grain
  claim (grain + 1).power(n) * (grain - n) <= grain.power(n) * grain

  if n > 0 { bernoulli(n - 1, grain) }
}

proof fn factors_add(i: Int, a: Int, j: Int, b: Int, grain: Int) {
  require i >= 0, j >= 0, a >= 1, b >= 1, grain >= 1
  claim if fits(i, a, grain) and fits(j, b, grain) { fits(i + j, a * b, grain) }
  claim if fits(i + j, a * b, grain) { fits(i, a, grain) or fits(j, b, grain) }

  power_of_sum(grain + 1, i, j)
  power_of_sum(grain, i, j)
  scaling_keeps_order((grain + 1).power(i), a * grain.power(i), (grain + 1).power(j))
}

proof fn fits_up_to_ln(count: Int, n: Int, grain: Int) {
  require count >= 0, n >= 1, grain >= 1
  claim fits(count, n, grain) == (count <= ln(n, grain))

  fits_up_to_most(count, n, grain, n * grain)
  if fits(count, n, grain) { bernoulli(count, grain) }
}

proof fn fits_up_to_most(count: Int, n: Int, grain: Int, limit: Int) {
  require count >= 0, n >= 1, grain >= 1, limit >= 0
  decreases limit
  claim (count <= limit and fits(count, n, grain)) == (count <= most_factors(n, grain, limit))

  if limit > 0 { fits_up_to_most(count, n, grain, limit - 1) }
}
