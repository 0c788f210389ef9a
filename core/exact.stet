// Finds the powers that are exactly a float, or exactly halfway between two. No estimate can settle
// those, however many words it has.

part exact_steps

import ../proofs/factors {
  factors_are_unique, odd_part, parity_of_product, power_is_odd, root_is_whole, twos_in,
}
import ../proofs/true_power {
  Ratio, compare_by_digits, compare_power, is_moderate, power_of_one, ratio_of, shifts_cancel,
}
import ./binary32 { FloatDegree, Unpacked }
import ./rounding { Truncated }

// No number of 25 significant bits is x^y.
pub spec fn is_no_boundary(x: Int, y: Ratio) -> Bool {
  every number: Truncated { not (number.is_boundary and number.is_of_power(x, y)) }
}

// Returns x^y if it has at most 25 significant bits, and otherwise none.
pub fn boundary_power(x: Unpacked, y: FloatDegree) -> Truncated? {
  proved require is_moderate(x.units(), y.ratio())
  claim never allocates
  claim never panics
  claim if result is some(power) {
    power.is_boundary and power.is_of_power(x.units(), y.ratio())
  }

  claim if result is none { is_no_boundary(x.units(), y.ratio()) }

  (y_odd, y_twos) = y.size.factor_twos()

  // For an odd n, x^(n / 2^k) is rational only if k square roots of x all come out exactly.
  var (odd, twos) = x.factor_twos()
  for left in y_twos..0 {
    invariant is_same_power(x, y, odd, twos, y_odd, left)

    root = odd.isqrt()
    proof root_is_needed(x, y, odd, twos, y_odd, left, root)
    if root * root != odd or twos % 2 != 0 { return none }
    (odd, twos) = (root, twos / 2)
  }

  count = y_odd << max(y_twos, 0)
  proof whole_power(x, y, odd, twos, y_odd, max(y_twos, 0))

  // The reciprocal of an odd number over 1 never ends in binary.
  if y.is_negative and odd > 1 { return none }

  // A power of an odd number is odd, so all of its bits are significant.
  digits = try odd.checked_pow(count)
  width = digits.bit_width()
  if width > 25 { return none }

  scale = if y.is_negative { -twos * count } else { twos * count }
  proof digits_are_power(x, y, digits, width, scale)
  Truncated { significand: digits << (25 - width), exponent: scale + width - 1, is_boundary: true }
}
