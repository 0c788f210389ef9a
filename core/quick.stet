// The second estimate: x^y as 2^(y log2 x), to about 2^-52, from three table entries and two short
// series. It's for what the fast paths leave, and is only quick next to core/refine.stet.
// "Qn" means an integer that counts units of 2^-n.

part quick_steps

import ../proofs/arithmetic { powers_are_bounded, product_is_bounded }
import ../proofs/base_two { exp2_polynomial, is_over_one, log2_of, series_log2, true_log2 }
import ../proofs/logarithm { ln_of_ratio, ln_slope }
import ../true_power { Ratio, compare_power, is_moderate }
import ./binary32 { Unpacked, fraction_bits }
import ./estimate { Estimate }
import ./exponent_y { ExponentY, FloatY, Fraction }
import ./rounding { Truncated }
import ./quick_tables { step_bits, steps }
import ./words { mul_high }

// These stand for all the powers above 2^159 and below 2^-159, which round just as they do.
pub const huge = Truncated { significand: 1 << 24, exponent: 160, is_boundary: false }
pub const tiny = Truncated { significand: 1 << 24, exponent: -160, is_boundary: false }

const just_over_one = Truncated { significand: 1 << 24, exponent: 0, is_boundary: false }
const just_under_one = Truncated { significand: (1 << 25) - 1, exponent: -1, is_boundary: false }

// The base-2 logarithm of a power that's neither huge nor tiny, in Q53.
type Logarithm = Int where -max_logarithm <= it <= max_logarithm

// The z of `log2`, in Q54. The series is only accurate enough within this range.
type Shortfall = Int where -(1 << 45) <= it <= 1 << 45

const log_places = 53
const max_logarithm = 160 << log_places

// Returns x^y, or none if it's on a boundary or too near one to tell. x can't be 1.
pub inline fn truncated_power(x: Unpacked, y: ExponentY) -> Truncated? {
  proved require x.significand != 1 << fraction_bits or x.exponent != 0
  claim never allocates
  claim never panics
  claim if result is some(power) { power.stands_for_power(x.units(), y.ratio()) }
  claim if result is none { is_moderate(x.units(), y.ratio()) }

  t = log2_power(x, y)
  proof size_is_known(x, y, t)
  if t > max_logarithm { return huge }
  if t < -max_logarithm { return tiny }

  // A tiny y brings the power nearer to 1 than any estimate could tell, but the sign of its
  // logarithm is always right, and the next boundary is at least 2^-25 away.
  if t.abs() < 1 << (log_places - 26) {
    proof power_is_next_to_one(x, y, t)
    return if t < 0 { just_under_one } else { just_over_one }
  }

  range = exp2(t)
  proof range_has_power(x, y, t, range)
  range.settle()
}

// Returns y log2 x in Q53. It's off by at most 2^-56 of itself, plus one unit, except that for a
// value past ±256 it may return any other that's past the same end.
inline fn log2_power(x: Unpacked, y: ExponentY) -> Int {
  claim never panics
  claim if is_over_one(x) or x.exponent < 0 { is_close_log2_power(result, x, y.ratio()) }

  match y {
    :float(float) => log2_float_power(x, float)
    :fraction(fraction) => log2_fraction_power(x, fraction)
  }
}

inline fn log2_fraction_power(x: Unpacked, y: Fraction) -> Int {
  claim never panics
  claim if is_over_one(x) or x.exponent < 0 { is_close_log2_power(result, x, y.ratio()) }

  // Q88 leaves room for the numerator, and still has 64 bits of the smallest logarithm.
  wide = log2(x)
  proof product_is_bounded(wide >> 6, y.numerator, 150 << 88, 1 << 31)
  t = ((wide >> 6) * y.numerator / y.denominator) >> (88 - log_places)
  proof if is_over_one(x) or x.exponent < 0 { quotient_is_close(x, y.ratio(), wide, t) }
  Int(t.clamp(-(256 << log_places), 256 << log_places))
}

inline fn log2_float_power(x: Unpacked, y: FloatY) -> Int {
  claim never panics
  claim if is_over_one(x) or x.exponent < 0 { is_close_log2_power(result, x, y.ratio()) }

  // Each factor is scaled to fill a word, so the size of the product is from 2^60 to 2^62.
  wide = log2(x)
  (log2_x, x_places) = leading_word(wide, 94)
  y_places = 62 - y.size.exponent
  product = mul_high(log2_x, y.signed_significand() * (1 << (62 - fraction_bits)))

  // A shift of 63 leaves only the sign, as any longer one would.
  shift = x_places + y_places - 64 - log_places
  proof if is_over_one(x) or x.exponent < 0 { product_is_close(x, y, wide, log2_x, 94 - x_places) }
  if shift < 0 { product.sign() * (256 << log_places) } else { product >> min(shift, 63) }
}

// Returns the sign and first 63 significant bits of a number that's too large for one word, and how
// many binary places that leaves. It loses at most 2^-62 of the number.
inline fn leading_word(wide: i128, places: Int) -> (Int, Int) {
  require 0 <= places <= 128
  claim never panics
  claim is_leading_word(result.0, wide, places - result.1)

  high = Int(wide >> 64)
  spare = (high ^ (high >> 63)).leading_zeros() - 1
  proof spare_bits_fill(wide, high, spare)
  ((high <<% spare) | Int((u64.wrap(wide) >> 1) >> (63 - spare)), places - 64 + spare)
}

// Returns log2 x in Q94, to within 3 * 2^-58 of itself.
//
// The significand times a reciprocal from the table is exactly 1 - z, with |z| <= 2^-9. The series
// for log2(1 - z) leaves out z^6/7 of it, which is 2^-56.8, and its arithmetic loses under 2^-60.
// Near x = 1, the exponent and the table cancel exactly. Elsewhere, |log2 x| is at least
// 0.99 |log2(1 - z)|. So the relative error holds however small log2 x is, as a large y needs.
pub inline fn log2(x: Unpacked) -> i128 {
  claim never panics
  claim is_close_log2(result, x)

  half_step = 1 << (fraction_bits - step_bits - 1)
  row = ((x.significand + half_step) >> (fraction_bits - step_bits)) - steps

  proof shortfall_is_small(x, row)

  // Q23 times Q31 is Q54, and z is in Q64.
  z = Shortfall((1 << 54) - x.significand * quick_tables.reciprocals[row]) * (1 << 10)
  proof slope_fits(z)
  square = mul_high(z, z)
  slope = cubic(quick_tables.log2_terms, z)
    + mul_high(mul_high(square, square), linear(quick_tables.log2_terms[4..], z))
  prove slope == log2_slope(z)
  proof product_is_bounded(z, slope, 1 << 55, 1 << 63)
  excess = (i128(z) * slope) >> 32
  proof log2_is_close(x, row, z)
  i128(x.exponent) * (1 << 94) + quick_tables.logarithms[row] - excess
}

// Estimates the power whose logarithm `log2_power` gave as t.
// It's 2^whole * powers[row] * 2^r, with |r| <= 2^-9.
inline fn exp2(t: Logarithm) -> Estimate {
  claim never panics
  claim is_around(result, t)

  step = 1 << (log_places - step_bits)
  whole = t >> log_places
  row = (t >> (log_places - step_bits)) & (steps - 1)
  r = ((t & (step - 1)) - step / 2) * (1 << (64 - log_places))

  // Q61 times Q62 leaves Q59 in the high word.
  start = quick_tables.powers[row]
  middle = start + 4 * mul_high(mul_high(start, r), cubic(quick_tables.exp2_terms, r))

  // In units of the middle, which is at most about 2^62, the errors are less than:
  //   175                 for the terms that the series leaves out, (r ln 2)^5 / 5!
  //   6                   for the table and the arithmetic here
  //   355                 for t's last unit, 2^-53 ln 2
  //   45 (|whole| + 1)    for t's relative error, 2^-56 |t| ln 2
  // core/quick_steps.stet proves that this covers them.
  error = 640 + 64 * whole.abs()
  proof error_is_enough(t, whole, row, r, middle)
  Estimate { low: middle - error, high: middle + error, exponent: whole }
}

// Sums four terms of a series in z, which is in Q64. It takes them in pairs (Estrin's scheme), so
// that fewer multiplications wait for each other.
inline fn cubic(terms: [Int], z: Int) -> Int {
  linear(terms, z) + mul_high(mul_high(z, z), linear(terms[2..], z))
}

inline fn linear(terms: [Int], z: Int) -> Int { terms[0] + mul_high(terms[1], z) }
