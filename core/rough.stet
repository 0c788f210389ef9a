// The first estimate, and one of the two fast paths: x^y as 2^(y log2 x), to about 2^-34, which
// settles 511 powers in 512. "Qn" means an integer that counts units of 2^-n.
//
// A number's "position" is the bits that it would have as a float, with 18 more on the end. So the
// floats are at the multiples of 2^18, and the boundaries at the multiples of 2^17.
//
// A caller's loop runs at the speed of this code's longest chain of operations, so each sum is
// grouped to add its slowest part last.

part rough_steps

import ../proofs/arithmetic { product_is_bounded, times_both }
import ../proofs/base_two { exp2_polynomial, exp2_term, log2_of, series_log2, true_log2 }
import ../proofs/logarithm { ln_of_ratio, ln_slope }
import ../proofs/polynomial { Polynomial, stays_within }
import ../true_power { Ratio, compare_power, ratio_of }
import ./binary32 { Unpacked, fraction_bits, infinity, smallest_normal }
import ./rough_tables { curve_places, fine_places, offset_bits, power_places, rows, tables }
import ./rounding { Rounding }
import ./special
import ./words { mul_high }

const spare_bits = power_places - fraction_bits
const unit = 1 << spare_bits
const one = Int(binary32.one) << spare_bits

const quarter: u32 = 0x3e80_0000
const four: u32 = 0x4080_0000

// A power's true position is less than this far from its estimate. The errors are less than:
//   60   for `excess`, of which 57 is for the cubic term that it leaves out
//   2    for the last unit of t, since a position grows at most 2 ln 2 times as fast as t does
//   45   for the error of either logarithm times y, which is 32 units of t
//   1    for cutting a fraction off at 50 places
// core/rough_steps.stet proves that.
pub const error = 128

// Returns the bits of x^y, if this estimate settles them. They're then a normal float, which is
// inexact and has no other flag.
pub inline fn power(x: u32, y: u32, direction: Rounding) -> u32? {
  claim never allocates
  claim never panics
  claim if result is not none { special.is_ordinary(x, y) }

  t = try log2_power(x, y)
  proof if not special.is_ordinary(x, y) { estimate_is_near_one(x, y, t) }
  settle(t, excess(t), direction)
}

// Returns y log2 x in Q41.
pub inline fn log2_power(x: u32, y: u32) -> Int? {
  fixed_y = Int((y & 0x7f_ffff) | smallest_normal) * tables.y_scales[Int(y >> fraction_bits)]
  if (y >> fraction_bits) & 0xff < 127 + rough_tables.large_y_exponent {
    if not (smallest_normal <= x < infinity) { return none }
    return mul_high(log2(x), fixed_y)
  }

  // With any other x, a large y's power is outside the normal floats.
  if not (quarter <= x < four) { return none }
  mul_high(fine_log2(x), fixed_y)
}

// The same as `power`, for a fraction that needn't be in lowest terms.
pub inline fn fraction_power(
  x: u32,
  numerator: i32,
  denominator: i32,
  direction: Rounding,
) -> u32? {
  claim never allocates
  claim never panics

  t = try log2_fraction_power(x, numerator, denominator)
  settle(t, excess(t), direction)
}

// Returns the fraction times log2 x, in Q41.
pub inline fn log2_fraction_power(x: u32, numerator: i32, denominator: i32) -> Int? {
  // The numerator has to fit a word in Q50, and y can't be large. A denominator of zero leaves
  // here.
  limit = min(1 << 13, Int(denominator).abs() << rough_tables.large_y_exponent)
  if Int(numerator).abs() >= limit or not (smallest_normal <= x < infinity) { return none }
  mul_high(log2(x), Int(numerator) * (1 << 50) / denominator)
}

// Returns log2 x in Q55, to within 2^-42.
pub inline fn log2(x: u32) -> Int {
  require smallest_normal <= x < infinity

  (row, d) = split_fraction(x)
  start = tables.log2.c0[row] + tables.exponents[Int(x >> fraction_bits)]
  curve = (tables.log2.c3[row] * d + tables.log2.c2[row]) * (d * d)
  (curve >> curve_places) + (tables.log2.c1[row] * d + start)
}

// Returns log2 x in Q61, to within 2^-55.
pub inline fn fine_log2(x: u32) -> Int {
  require quarter <= x < four

  (row, d) = split_fraction(x)
  start = tables.fine_log2.c0[row] + ((Int(x >> fraction_bits) - 127) << fine_places)
  slope = tables.fine_log2.c2[row] * d + tables.fine_log2.c1[row]
  curve = tables.fine_log2.c4[row] * d + tables.fine_log2.c3[row]
  (mul_high(slope, d << (64 - fraction_bits)) + start) + mul_high(curve, d * d * d)
}

inline fn split_fraction(x: u32) -> (Int, Int) {
  (Int(x >> offset_bits) & (rows - 1), Int(x) & ((1 << offset_bits) - 1))
}

// A float's bits are nearly its logarithm. For a t in Q41, the position of 2^t is that of 1, plus
// t, plus what this returns.
pub inline fn excess(t: Int) -> Int {
  (row, r) = ((t >> 32) & (rows - 1), t & 0xffff_ffff)
  mul_high(tables.exp2.c2[row] * r + tables.exp2.c1[row], r) + tables.exp2.c0[row]
}

// Rounds the estimate whose position is that of 1 plus t plus `excess`, if its error range has no
// boundary in it and is well inside the normal floats.
pub inline fn settle(t: Int, excess: Int, direction: Rounding) -> u32? {
  if not (-125 << power_places <= t < 127 << power_places) { return none }

  top = (t + lift(direction)) + excess
  if top & (unit / 2 - 2 * error) == 0 { return none }
  u32(top >> spare_bits)
}

// What moves t to the top of the error range, and then on so that cutting off bits rounds them.
// It's one lookup, so that a caller's loop has one addition for all three.
table lift(direction: Rounding) -> Int {
  :nearest_even or :nearest_away => one + error + unit / 2
  :toward_zero or :downward      => one + error
  :upward                        => one + error + unit
}

// Operands that aren't ordinary need no test of their own. Any that `log2_power` lets through have
// an estimate that's too near 1 to be settled.
proof fn estimate_is_near_one(x: u32, y: u32, t: Int) {
  require not special.is_ordinary(x, y), log2_power(x, y) == t
  claim -error < t + excess(t) < error

  prove -8192 <= log2(binary32.one) <= 8192
  prove if x == binary32.one { -32 <= t <= 32 }
  prove -32 <= t <= 32
}
