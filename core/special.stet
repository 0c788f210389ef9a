// The rules for signs, zeros, infinities and NaNs, none of which needs an estimate. Those for a
// float y are IEEE 754's, except that a signaling NaN isn't made quiet, and those for a fraction
// agree with them.

import ./binary32 { infinity, is_signaling, nan, one, sign_bit, smallest_normal }
import ./rounding { Rounded }

const invalid = Rounded { bits: nan, invalid: true }

// Returns x^y, if a rule gives it. Otherwise x and y are finite and aren't zero, x isn't ±1, and
// the power is a real number.
pub fn power(x: u32, y: u32) -> Rounded? {
  claim never panics
  claim if is_ordinary(x, y) { result is none }
  claim if result is none {
    0 < (x & ~sign_bit) < infinity and 0 < (y & ~sign_bit) < infinity and (x & ~sign_bit) != one
  }

  (x_size, y_size) = (x & ~sign_bit, y & ~sign_bit)
  if x_size > infinity or y_size > infinity { return nan_power(x, y) }
  if y_size == 0 or x == one { return Rounded { bits: one } }

  is_extreme = x_size == 0 or x_size == infinity
  if x >= sign_bit and not is_extreme and parity(y_size) is :fractional { return invalid }

  sign: u32 = if is_negative(x, y) { sign_bit } else { 0 }
  if x_size == one { return Rounded { bits: sign | one } }
  if is_extreme or y_size == infinity {
    if not grows(x, y) { return Rounded { bits: sign } }
    return Rounded { bits: sign | infinity, divide_by_zero: x_size == 0 and y_size < infinity }
  }

  none
}

// Returns x^y, given that at least one of them is a NaN.
fn nan_power(x: u32, y: u32) -> Rounded {
  (x_size, y_size) = (x & ~sign_bit, y & ~sign_bit)
  bits = if x_size > infinity { x } else { y }
  if is_signaling(x_size) or is_signaling(y_size) { return Rounded { bits, invalid: true } }
  Rounded { bits: if y_size == 0 or x == one { one } else { bits } }
}

// Whether x^y has a minus sign.
pub inline fn is_negative(x: u32, y: u32) -> Bool {
  x >= sign_bit and parity(y & ~sign_bit) is :odd
}

// Whether x^y is further from zero than 1 is, given that x isn't ±1 and y isn't zero.
pub fn grows(x: u32, y: u32) -> Bool { ((x & ~sign_bit) > one) == (y < sign_bit) }

pub type Parity = even | odd | fractional

// Infinity counts as even, like every float from 2^24 up.
pub inline fn parity(magnitude: u32) -> Parity {
  if magnitude == 0 or magnitude >= infinity { return :even }
  (_, twos) = binary32.unpack(magnitude).factor_twos()
  if twos < 0 { :fractional } else if twos == 0 { :odd } else { :even }
}

// A quick test for the usual case, which no rule covers: x and y are normal floats, and x is
// positive and isn't 1.
pub inline fn is_ordinary(x: u32, y: u32) -> Bool {
  smallest_normal <= x < infinity and smallest_normal <= (y & ~sign_bit) < infinity and x != one
}

// Returns x^(numerator / denominator), if a rule gives it. Otherwise x is finite, none of the three
// is zero, x isn't ±1, and the power is a real number.
pub fn fraction_power(x: u32, numerator: i32, denominator: i32) -> Rounded? {
  claim never panics
  claim if result is none {
    0 < (x & ~sign_bit) < infinity
      and (x & ~sign_bit) != one
      and numerator != 0
      and denominator != 0
  }

  size = x & ~sign_bit
  if size > infinity {
    if denominator == 0 or is_signaling(size) { return Rounded { bits: x, invalid: true } }
    return Rounded { bits: if numerator == 0 { one } else { x } }
  }

  if denominator == 0 { return invalid }
  if numerator == 0 { return Rounded { bits: one } }

  sign = fraction_sign(x, numerator, denominator)
  if size == 0 or size == infinity {
    is_positive = (numerator < 0) == (denominator < 0)
    if (size == 0) == is_positive { return Rounded { bits: sign } }
    return Rounded { bits: sign | infinity, divide_by_zero: size == 0 }
  }

  if x >= sign_bit and takes_even_root(numerator, denominator) { return invalid }
  if size == one { return Rounded { bits: sign | one } }
  none
}

// The sign bit of x^(numerator / denominator), which is x's if both parts are odd in lowest terms.
// Only their twos decide that, so they needn't be in those terms.
pub inline fn fraction_sign(x: u32, numerator: i32, denominator: i32) -> u32 {
  x & (u32(numerator.trailing_zeros() == denominator.trailing_zeros()) << 31)
}

// Whether the denominator is even in lowest terms.
pub inline fn takes_even_root(numerator: i32, denominator: i32) -> Bool {
  denominator.trailing_zeros() > numerator.trailing_zeros()
}
