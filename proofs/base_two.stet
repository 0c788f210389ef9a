// True values of log2 and exp2, for the two fixed-point estimates to be measured against.
// "Qn" means an integer that counts units of 2^-n. Every logarithm here is in Q400.

import ../core/binary32 { Unpacked }
import ./arithmetic { powers_are_bounded, product_is_bounded }
import ./logarithm { ln, ln_grows, ln_of_ratio, ln_slope }
import ./taylor { Point }
import ../true_power { Ratio, compare_power, ln_of_units, one }

// This is log2 e, so that `ln` gives logarithms to base 2. `two_has_log_one` checks its digits.
pub spec fn grain() -> Int {
  ((0x1_7154_7652 << 96) + (0xb82f_e177_7d0f << 48) + 0xfda0_d23a_7d12) << 272
}

// log2(a / b)
pub spec fn log2_of(a: Int, b: Int) -> Int { ln(a, grain()) - ln(b, grain()) }

pub spec fn true_log2(x: Unpacked) -> Int { log2_of(x.significand, 1 << 23) + (x.exponent << 400) }

// The series for log2(a / b), which the prover can work out for each row of a table.
pub spec fn series_log2(a: Int, b: Int) -> Int {
  opaque

  2 * Point { top: (a - b).abs(), bottom: max(a + b, 1), grain: grain() }.odd_series(40)
}

pub proof fn series_is_close(a: Int, b: Int) {
  require 1 <= b <= a <= 2 * b, a <= 1 << 64
  claim (log2_of(a, b) - series_log2(a, b)).abs() <= 1 << 276

  s = Point { top: a - b, bottom: a + b, grain: grain() }
  taylor.odd_series_brackets(a, b, 40, 1 << 201, grain())
  taylor.term_is_small(s, 81)
  mul_monotonic(1 << 128, Int(3).power(81), s.term(81, 81))
}

proof fn two_has_log_one() {
  claim (ln(2, grain()) - (1 << 400)).abs() <= 1 << 277

  series_is_close(2, 1)
  true_power.ln_of_twos(0, grain())
}

// Logarithms tell which side of x^y the number (digits / 2^places) * 2^exponent is on.
pub proof fn log2_gives_order(x: Unpacked, y: Ratio, digits: Int, places: Int, exponent: Int) {
  require digits >= 1, 0 <= places <= 225 + exponent, exponent <= 225

  spec number = digits << (225 - places + exponent)
  spec gap = y.times(true_log2(x)) - ((log2_of(digits, 1 << places) + (exponent << 400)) << 225)

  claim if gap > (y.units().abs() + one()) << 290 { compare_power(x.units(), y, number) > 0 }
  claim if -gap > (y.units().abs() + one()) << 290 { compare_power(x.units(), y, number) < 0 }

  log2_of_units(x.significand, 23, x.exponent)
  log2_of_units(digits, places, exponent)
  true_power.times_is_close(y, log2_of(x.units(), one()), true_log2(x), y.units().abs(), 1 << 286)
  true_power.logarithms_give_order(x.units(), y, number, grain())
}

proof fn log2_of_units(digits: Int, places: Int, exponent: Int) {
  require digits >= 1, 0 <= places <= 225 + exponent, exponent <= 225

  spec number = digits << (225 - places + exponent)

  claim number >= 1
    and (log2_of(number, one()) - log2_of(digits, 1 << places) - (exponent << 400)).abs()
      <= 1 << 286

  two_has_log_one()
  ln_of_units(digits, places, exponent, grain())
  product_is_bounded(exponent, ln(2, grain()) - (1 << 400), 225, 1 << 277)
}

pub spec fn is_over_one(x: Unpacked) -> Bool {
  x.exponent > 0 or (x.exponent == 0 and x.significand > 1 << 23)
}

// No float but 1 has a logarithm under 2^-24 in size.
pub proof fn log2_is_not_small(x: Unpacked) {
  claim if is_over_one(x) { true_log2(x) >= 1 << 376 }
  claim if x.exponent < 0 { true_log2(x) <= -(1 << 376) }

  two_has_log_one()
  ln_of_ratio(1 << 24, 1 << 23, 2, 1, grain())
  ln_grows(x.significand, (1 << 24) - 1, grain())
  ln_slope((1 << 24) - 1, 1 << 24, grain())
  ln_slope(1 << 23, (1 << 23) + 1, grain())
  if x.significand > 1 << 23 { ln_grows((1 << 23) + 1, x.significand, grain()) }
}

// However small y is, x^y is on the side of 1 that the sign of its logarithm says.
pub proof fn side_of_one(x: Unpacked, y: Ratio) {
  require is_over_one(x) or x.exponent < 0, y.top != 0

  spec grows = is_over_one(x) == (y.top > 0)

  claim compare_power(x.units(), y, one()) == if grows { 1 } else { -1 }
  claim (y.times(true_log2(x)) >= 0) == grows

  log2_is_not_small(x)
  log2_of_units(x.significand, 23, x.exponent)
  ln_grows(min(x.units(), one()), max(x.units(), one()), grain())
  true_power.side_of_one(x.units(), y)
  product_grows(1, 1, y.top.abs(), true_log2(x).abs())
}

// Seven terms of the series for ln(1 + z), times 420. z is in Q100, and the sum in Q700.
pub spec fn ln_polynomial(z: Int) -> Int {
  (six_ln_terms(z) << 100) + 60 * z * z * z * z * z * z * z
}

// The first six of those, in Q600.
pub spec fn six_ln_terms(z: Int) -> Int {
  cube = z * z * z
  ((420 * z) << 500)
    - ((210 * z * z) << 400)
    + ((140 * cube) << 300)
    - ((105 * cube * z) << 200)
    + ((84 * cube * z * z) << 100)
    - 70 * cube * cube
}

// For a z up to 2^-9 in size, that gives log2(1 + z) to within 2^-62 |z|.
pub proof fn ln_polynomial_is_close(z: Int) {
  require z.abs() <= 1 << 91
  decreases z.abs()
  claim (((420 * log2_of((1 << 100) + z, 1 << 100)) << 700) - grain() * ln_polynomial(z)).abs()
    <= (420 * z.abs()) << 938

  if z != 0 {
    ln_polynomial_is_close(z - z.sign())
    ln_polynomial_step(min(z, z - z.sign()))
  }
}

// Leaving out the seventh term adds less than 2^-65 to that.
pub proof fn six_ln_terms_are_close(z: Int) {
  require z.abs() <= 1 << 91
  claim (((420 * log2_of((1 << 100) + z, 1 << 100)) << 600) - grain() * six_ln_terms(z)).abs()
    <= (420 * 7) << 932

  ln_polynomial_is_close(z)
  powers_are_bounded(z, 1 << 91)
}

proof fn ln_polynomial_step(z: Int) {
  require z.abs() <= 1 << 91

  spec n = (1 << 100) + z
  spec gap =
    ((420 * log2_of(n + 1, n)) << 700) - grain() * (ln_polynomial(z + 1) - ln_polynomial(z))

  claim gap.abs() <= 420 << 938

  (rise, step) = (log2_of(n + 1, n), ln_polynomial(z + 1) - ln_polynomial(z))
  prove (step * n - (420 << 700)).abs() <= 421 << 637 by { powers_are_bounded(z, 1 << 91) }
  prove (rise * n - grain()).abs() <= 1 << 302 by {
    ln_slope(n, n + 1, grain())
    scaling_keeps_order(rise, 1 << 301, n)
  }

  slopes_agree(rise, step, n)
}

// Both are about 1 / n, each in its own units.
proof fn slopes_agree(rise: Int, step: Int, n: Int) {
  require n >= 511 << 91, (rise * n - grain()).abs() <= 1 << 302
  require (step * n - (420 << 700)).abs() <= 421 << 637

  spec gap = ((420 * rise) << 700) - grain() * step

  claim gap.abs() <= 420 << 938

  scaling_keeps_order(gap, 420 << 938, n)
}

// (ln 2)^n / n!, in Q100.
pub spec fn exp2_term(n: Int) -> Int {
  decreases n

  if n <= 0 { 1 << 100 } else { (exp2_term(n - 1) << 400) / (grain() * n) }
}

// Seven terms of the series for 2^r. r is in Q64, and the sum in Q484.
pub spec fn exp2_polynomial(r: Int) -> Int {
  cube = r * r * r
  (1 << 484)
    + ((exp2_term(1) * r) << 320)
    + ((exp2_term(2) * r * r) << 256)
    + ((exp2_term(3) * cube) << 192)
    + ((exp2_term(4) * cube * r) << 128)
    + ((exp2_term(5) * cube * r * r) << 64)
    + exp2_term(6) * cube * cube
}

// For an r up to 2^-9 in size, its logarithm is r to within 2^-60 |r|.
proof fn exp2_polynomial_is_close(r: Int) {
  require r.abs() <= 1 << 55
  decreases r.abs()
  claim (log2_of(exp2_polynomial(r), 1 << 484) - (r << 336)).abs() <= r.abs() << 276

  if r != 0 {
    exp2_polynomial_is_close(r - r.sign())
    exp2_polynomial_step(min(r, r - r.sign()))
  }
}

proof fn exp2_polynomial_step(r: Int) {
  require r.abs() <= 1 << 55

  spec (before, after) = (exp2_polynomial(r), exp2_polynomial(r + 1))

  claim (log2_of(after, before) - (1 << 336)).abs() <= 1 << 276

  cube = r * r * r
  powers_are_bounded(r, 1 << 55)
  exp2_sum_step(before, after, r, r * r, cube, cube * r, cube * r * r, cube * cube)
}

// The polynomial, with each power of r as a number of its own. That makes its slope a linear fact,
// which takes the prover no search.
spec fn exp2_sum(r: Int, r2: Int, r3: Int, r4: Int, r5: Int, r6: Int) -> Int {
  (1 << 484)
    + ((exp2_term(1) * r) << 320)
    + ((exp2_term(2) * r2) << 256)
    + ((exp2_term(3) * r3) << 192)
    + ((exp2_term(4) * r4) << 128)
    + ((exp2_term(5) * r5) << 64)
    + exp2_term(6) * r6
}

proof fn exp2_sum_step(
  before: Int,
  after: Int,
  r: Int,
  r2: Int,
  r3: Int,
  r4: Int,
  r5: Int,
  r6: Int,
) {
  require r.abs() <= 1 << 55, r2.abs() <= 1 << 110, r3.abs() <= 1 << 165
  require r4.abs() <= 1 << 220, r5.abs() <= 1 << 275, r6.abs() <= 1 << 330
  require before == exp2_sum(r, r2, r3, r4, r5, r6)
  require after == exp2_sum(
    r + 1,
    r2 + 2 * r + 1,
    r3 + 3 * r2 + 3 * r + 1,
    r4 + 4 * r3 + 6 * r2 + 4 * r + 1,
    r5 + 5 * r4 + 10 * r3 + 10 * r2 + 5 * r + 1,
    r6 + 6 * r5 + 15 * r4 + 20 * r3 + 15 * r2 + 6 * r + 1,
  )

  claim (log2_of(after, before) - (1 << 336)).abs() <= 1 << 276

  prove before >= 1 and after >= 1
  prove grain() * (after - before) <= ((1 << 336) + (1 << 275)) * before
  prove grain() * (after - before) >= ((1 << 336) - (1 << 275)) * after

  ln_slope(before, after, grain())
  scaling_keeps_order(log2_of(after, before) - 1, (1 << 336) + (1 << 275), before)
}

pub proof fn exp2_is_bounded(start: Int, r: Int) {
  require 1 << 61 <= start <= 1 << 62, r.abs() <= 1 << 55

  spec power = (start * exp2_polynomial(r)) >> 484

  claim (power - start).abs() <= 23 << 48 and (r < 0 or power >= start)

  powers_are_bounded(r, 1 << 55)
  product_is_bounded(start, exp2_polynomial(r) - (1 << 484), 1 << 62, 23 << 470)
  scaling_keeps_order(exp2_polynomial(r), 1 << 484, start)
}

// This number in Q61 is 2^(step / 512), to about its last unit.
pub spec fn is_exp2_of_step(start: Int, step: Int) -> Bool {
  1 << 61 <= start <= 1 << 62 and (series_log2(start, 1 << 61) - (step << 391)).abs() <= 1 << 339
}

// If some digits in Q61 are above or below 2^(step / 512 + r), so is their logarithm. Up to 2, it
// gains at least 23/16 * 2^-62 for each unit between them.
pub proof fn exp2_gives_order(start: Int, step: Int, r: Int, digits: Int) {
  spec power = (start * exp2_polynomial(r)) >> 484

  require is_exp2_of_step(start, step), r.abs() <= 1 << 55
  require 1 <= digits <= 513 << 53, 1 <= power <= 513 << 53

  spec gap = log2_of(digits, 1 << 61) - (step << 391) - (r << 336)

  claim if digits - power >= 4 { gap >= (23 * (digits - power - 4)) << 334 }
  claim if power - digits >= 4 { -gap >= (23 * (power - digits - 4)) << 334 }

  series_is_close(start, 1 << 61)
  exp2_polynomial_is_close(r)
  ln_of_ratio(start * exp2_polynomial(r), start << 484, exp2_polynomial(r), 1 << 484, grain())
  ln_of_ratio(digits << 484, start << 484, digits, start, grain())
  (a, b) =
    (min(digits << 484, start * exp2_polynomial(r)), max(digits << 484, start * exp2_polynomial(r)))
  ln_slope(a, b, grain())
  ln_grows(a, b, grain())
  mul_monotonic(b, ((513 << 53) + 1) << 484, log2_of(b, a) + 1)
}
