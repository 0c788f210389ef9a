// IEEE 754's rules for signs, zeros, infinities and NaNs, none of which needs an estimate.

import ./binary32 { infinity, is_signaling, nan, one, sign_bit, smallest_normal }
import ./rounding { Rounded }

const invalid = Rounded { bits: nan, invalid: true }

// Returns x^y, if a rule gives it. Otherwise x and y are finite and aren't zero, x isn't ±1, and
// the power is a real number.
pub fn power(x: u32, y: u32) -> Rounded? {
  claim never panics
  claim if is_ordinary(x, y) { result is none }
  claim if result is none {
    0 < (x & ~sign_bit) < infinity and 0 < (y & ~sign_bit) < infinity and (x & ~sign_bit) != one
  }

  (x_size, y_size) = (x & ~sign_bit, y & ~sign_bit)
  if is_signaling(x_size) or is_signaling(y_size) { return invalid }
  if y_size == 0 or x == one { return Rounded { bits: one } }
  if x_size > infinity or y_size > infinity { return Rounded { bits: nan } }

  is_extreme = x_size == 0 or x_size == infinity
  if x >= sign_bit and not is_extreme and parity(y_size) is :fractional { return invalid }

  sign: u32 = if is_negative(x, y) { sign_bit } else { 0 }
  if x_size == one { return Rounded { bits: sign | one } }
  if is_extreme or y_size == infinity {
    if not grows(x, y) { return Rounded { bits: sign } }
    return Rounded { bits: sign | infinity, divide_by_zero: x_size == 0 and y_size < infinity }
  }

  none
}

// Whether x^y has a minus sign.
pub inline fn is_negative(x: u32, y: u32) -> Bool {
  x >= sign_bit and parity(y & ~sign_bit) is :odd
}

// Whether x^y is further from zero than 1 is, given that x isn't ±1 and y isn't zero.
pub fn grows(x: u32, y: u32) -> Bool { ((x & ~sign_bit) > one) == (y < sign_bit) }

pub type Parity = even | odd | fractional

// Infinity counts as even, like every float from 2^24 up.
pub inline fn parity(magnitude: u32) -> Parity {
  if magnitude == 0 or magnitude >= infinity { return :even }
  (_, twos) = binary32.unpack(magnitude).factor_twos()
  if twos < 0 { :fractional } else if twos == 0 { :odd } else { :even }
}

// A quick test for the usual case, which no rule covers: x and y are normal floats, and x is
// positive and isn't 1.
pub inline fn is_ordinary(x: u32, y: u32) -> Bool {
  smallest_normal <= x < infinity and smallest_normal <= (y & ~sign_bit) < infinity and x != one
}
