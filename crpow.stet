// Raises one 32-bit float to the power of another, with correct rounding.
//
//     crpow.pow(9.0, 0.5).value()        // 3, with no flags
//     crpow.pow(2.0, 0.5, :upward).bits  // 0x3fb504f4, and `inexact` is set

pub module

import ./core/binary32 { Degree, Unpacked, degree_bits, sign_bit }
import ./core/exact
import ./core/quick
import ./core/refine
import ./core/rounding { Truncated }
import ./core/special

// One of :nearest_even, :nearest_away, :toward_zero, :upward and :downward.
pub type Rounding = rounding.Rounding

// A float's `bits`, and the flags `inexact`, `overflow` and `underflow`. `value()` is the float.
pub type Rounded = rounding.Rounded

// Returns the true value of x^y, rounded once. Zeros, infinities, NaNs and a negative x follow
// IEEE 754's rules for `pow`.
pub fn pow(x: F32, y: F32, direction: Rounding = :nearest_even) -> Rounded {
  pow_bits(x.bits(), y.bits(), direction)
}

// The same as `pow`, for floats that are given by their bits.
pub fn pow_bits(x: u32, y: u32, direction: Rounding = :nearest_even) -> Rounded {
  if not special.is_ordinary(x, y) { return any_power(x, y, direction) }
  truncated_power(x, y).round(false, direction)
}

// This handles all operands, a little more slowly.
fn any_power(x: u32, y: u32, direction: Rounding) -> Rounded {
  if special.power(x, y) is some(bits) { return Rounded { bits } }
  truncated_power(x, y).round(special.is_negative(x, y), direction)
}

// Returns |x|^y, for operands that no special rule covers.
inline fn truncated_power(x: u32, y: u32) -> Truncated {
  size = binary32.unpack(y & ~sign_bit)

  // |log2 x| is over 2^-24, so with such a y the power is above 2^256 or below 2^-256.
  if size.exponent >= degree_bits {
    return if special.grows(x, y) { quick.huge } else { quick.tiny }
  }

  base = binary32.unpack(x & ~sign_bit)
  degree = Degree { size, is_negative: y >= sign_bit }
  quick.truncated_power(base, degree) else near_boundary(base, degree)
}

fn near_boundary(x: Unpacked, y: Degree) -> Truncated {
  exact.boundary_power(x, y) else refine.truncated_power(x, y)
}
