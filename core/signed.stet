// Gives the rough estimate of |x|^y its sign. Every power of a fraction starts here, whatever the
// sign of x. For a float y, only a negative x needs this, since core/rough.stet takes the others.

import ./binary32 { sign_bit }
import ./rough
import ./rounding { Rounding }
import ./special

// Returns the bits of x^y, if x is negative, y is whole and the estimate settles them. They're then
// a normal float, which is inexact and has no other flag.
pub inline fn negative_power(x: u32, y: u32, direction: Rounding) -> u32? {
  claim never allocates
  claim never panics

  if x < sign_bit { return none }

  parity = special.parity(y & ~sign_bit)
  if parity is :fractional { return none }

  is_odd = parity is :odd
  size = try rough.power(x & ~sign_bit, y, if is_odd { mirrored(direction) } else { direction })
  size | (u32(is_odd) << 31)
}

// The same for a fraction, and an x of either sign. A grid often has both, so the sign picks the
// direction by an index and not a branch.
pub inline fn fraction_power(
  x: u32,
  numerator: i32,
  denominator: i32,
  direction: Rounding,
) -> u32? {
  claim never allocates
  claim never panics

  // For an even root, x keeps its sign, and the estimate refuses a negative one.
  base = if special.takes_even_root(numerator, denominator) { x } else { x & ~sign_bit }
  sign = special.fraction_sign(x, numerator, denominator)
  way = [direction, mirrored(direction)][Int(sign >> 31)]
  (try rough.fraction_power(base, numerator, denominator, way)) | sign
}

// The direction that does to a number's size what this one does to its negative.
pub table mirrored(direction: Rounding) -> Rounding {
  :nearest_even => :nearest_even
  :nearest_away => :nearest_away
  :toward_zero  => :toward_zero
  :upward       => :downward
  :downward     => :upward
}
