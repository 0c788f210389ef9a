// Raises a 32-bit float to the power of another, or of an exact fraction, with correct rounding.
//
//     crpow.pow(9.0, 0.5).value()             // 3, with no flags
//     crpow.pow(2.0, 0.5, :upward).bits       // 0x3fb504f4, and `inexact` is set
//     crpow.pow_fraction(-8.0, 1, 3).value()  // -2, with no flags

pub module

import ./core/binary32
import ./core/careful
import ./core/signed
import ./core/refine
import ./core/rough
import ./core/rounding
import ./core/whole
import ./proved
import ./right_answer { is_right, is_right_for_fraction }

// One of :nearest_even, :nearest_away, :toward_zero, :upward and :downward.
pub type Rounding = rounding.Rounding

// A float's `bits`, and the flags `inexact`, `overflow`, `underflow`, `invalid` and
// `divide_by_zero`. `value()` is the float.
pub type Rounded = rounding.Rounded

// Returns the true value of x^y, rounded once. Zeros, infinities, NaNs and a negative x follow
// IEEE 754's rules for `pow`. An F32 has just one NaN, so any that's returned is 0x7fc00000.
pub inline fn pow(x: F32, y: F32, direction: Rounding = :nearest_even) -> Rounded {
  claim is_right(result, x.bits(), y.bits(), direction)
  claim never panics except [refine.out_of_words, "deep recursion"]
  claim terminates

  // An F32's NaN is always a quiet one.
  claim if x.is_nan() or y.is_nan() { not result.invalid }
  claim if result.value().is_nan() { result.bits == 0x7fc0_0000 }

  pow_bits(x.bits(), y.bits(), direction)
}

// The same as `pow`, for floats that are given by their bits. Only these can be signaling NaNs,
// which always give a NaN with `invalid`. A result that's a NaN has the bits of x if x is a NaN, or
// else those of y if y is one, and is otherwise 0x7fc00000.
pub inline fn pow_bits(x: u32, y: u32, direction: Rounding = :nearest_even) -> Rounded {
  claim is_right(result, x, y, direction)
  claim never panics except [refine.out_of_words, "deep recursion"]
  claim terminates
  claim same as careful.power

  proof proved.every_path_is_right(x, y, direction)
  proof proved.only_one_answer(x, y, direction)
  if whole.power(x, y, direction) is some(rounded) { return rounded }
  if rough.power(x, y, direction) is some(bits) { return Rounded { bits, inexact: true } }
  uncommon_power(x, y, direction)
}

// This part stays out of the caller's loop.
fn uncommon_power(x: u32, y: u32, direction: Rounding) -> Rounded {
  if signed.negative_power(x, y, direction) is some(bits) { return Rounded { bits, inexact: true } }
  careful.power(x, y, direction)
}

// Returns the true value of x to the power of exactly numerator / denominator, rounded once. Only
// the fraction's value matters. If its denominator is odd in lowest terms, a negative x has a real
// power. A denominator of zero gives a NaN with `invalid`. Any NaN that's returned is 0x7fc00000.
pub inline fn pow_fraction(
  x: F32,
  numerator: i32,
  denominator: i32,
  direction: Rounding = :nearest_even,
) -> Rounded {
  claim is_right_for_fraction(result, x.bits(), numerator, denominator, direction)
  claim never panics except [refine.out_of_words, "deep recursion"]
  claim terminates
  claim if result.value().is_nan() { result.bits == 0x7fc0_0000 }

  pow_fraction_bits(x.bits(), numerator, denominator, direction)
}

// The same as `pow_fraction`, for a float that's given by its bits, and so can be a signaling NaN.
// A result that's a NaN has the bits of x if x is a NaN, and is otherwise 0x7fc00000.
pub inline fn pow_fraction_bits(
  x: u32,
  numerator: i32,
  denominator: i32,
  direction: Rounding = :nearest_even,
) -> Rounded {
  claim is_right_for_fraction(result, x, numerator, denominator, direction)
  claim never panics except [refine.out_of_words, "deep recursion"]
  claim terminates

  proof proved.fraction_paths_are_right(x, numerator, denominator, direction)
  if signed.fraction_power(x, numerator, denominator, direction) is some(bits) {
    return Rounded { bits, inexact: true }
  }

  uncommon_fraction_power(x, numerator, denominator, direction)
}

fn uncommon_fraction_power(
  x: u32,
  numerator: i32,
  denominator: i32,
  direction: Rounding,
) -> Rounded {
  claim is_right_for_fraction(result, x, numerator, denominator, direction)

  // `pow_bits` has fast paths for whole powers that are exact or large, such as 1/1 and 365/1.
  (top, bottom) = (Int(numerator), Int(denominator))
  if bottom != 0 and top % bottom == 0 and 0 < (top / bottom).abs() < 1 << 24 {
    y = binary32.of_whole(top / bottom)
    proof proved.fractions_agree_with_floats(x, numerator, denominator, y, direction)
    return pow_bits(x, y, direction)
  }

  proof proved.fraction_paths_are_right(x, numerator, denominator, direction)
  careful.fraction_power(x, numerator, denominator, direction)
}
