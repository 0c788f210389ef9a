// The way to a power that works for every pair of operands: special rules, then an estimate to
// about 2^-52, then the test for exactness, and then more words.

import ./binary32 { Degree, Unpacked, degree_bits, sign_bit }
import ./exact
import ./quick
import ./refine
import ./rounding { Rounded, Rounding, Truncated }
import ./special

pub fn power(x: u32, y: u32, direction: Rounding) -> Rounded {
  if not special.is_ordinary(x, y) { return any_power(x, y, direction) }
  truncated_power(x, y).round(false, direction)
}

// This handles all operands, a little more slowly.
fn any_power(x: u32, y: u32, direction: Rounding) -> Rounded {
  if special.power(x, y) is some(bits) { return Rounded { bits } }
  truncated_power(x, y).round(special.is_negative(x, y), direction)
}

// Returns |x|^y, for operands that no special rule covers.
inline fn truncated_power(x: u32, y: u32) -> Truncated {
  size = binary32.unpack(y & ~sign_bit)

  // |log2 x| is over 2^-24, so with such a y the power is above 2^256 or below 2^-256.
  if size.exponent >= degree_bits {
    return if special.grows(x, y) { quick.huge } else { quick.tiny }
  }

  base = binary32.unpack(x & ~sign_bit)
  degree = Degree { size, is_negative: y >= sign_bit }
  quick.truncated_power(base, degree) else near_boundary(base, degree)
}

fn near_boundary(x: Unpacked, y: Degree) -> Truncated {
  exact.boundary_power(x, y) else refine.truncated_power(x, y)
}
