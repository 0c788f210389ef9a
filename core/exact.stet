// Finds the powers that are exactly a float, or exactly halfway between two. No estimate can settle
// those, however many words it has.

import ./binary32 { Degree, Unpacked }
import ./rounding { Truncated }

// Returns x^y if it has at most 25 significant bits, and otherwise none.
// The power has to be between 2^-200 and 2^200.
pub fn boundary_power(x: Unpacked, y: Degree) -> Truncated? {
  claim never allocates

  (y_odd, y_twos) = y.size.factor_twos()

  // For an odd n, x^(n / 2^k) is rational only if k square roots of x all come out exactly.
  var (odd, twos) = x.factor_twos()
  for _ in y_twos..0 {
    root = odd.isqrt()
    if root * root != odd or twos % 2 != 0 { return none }
    (odd, twos) = (root, twos / 2)
  }

  // The reciprocal of an odd number over 1 never ends in binary.
  if y.is_negative and odd > 1 { return none }

  // A power of an odd number is odd, so all of its bits are significant.
  count = y_odd << max(y_twos, 0)
  digits = try odd.checked_pow(count)
  width = digits.bit_width()
  if width > 25 { return none }

  scale = if y.is_negative { -twos * count } else { twos * count }
  Truncated { significand: digits << (25 - width), exponent: scale + width - 1, is_boundary: true }
}
