// Finds the powers that are exactly a float, or exactly halfway between two. No estimate can settle
// those, however many words it has.

part exact_steps

import ../proofs/arithmetic { power_of_one, power_of_shift, powers_keep_order }
import ../proofs/divisors { common_root }
import ../proofs/factors {
  factors_are_unique, odd_part, parity_of_product, power_is_odd, root_is_whole, twos_in,
}
import ../true_power { Ratio, compare_by_digits, compare_power, is_moderate, ratio_of }
import ./binary32 { Unpacked }
import ./exponent_y { ExponentY, FloatY, Fraction }
import ./rounding { Truncated }

// No number of 25 significant bits is x^y.
pub spec fn is_no_boundary(x: Int, y: Ratio) -> Bool {
  every number: Truncated { not (number.is_boundary and number.is_of_power(x, y)) }
}

// Returns x^y if it has at most 25 significant bits, and otherwise none.
pub fn boundary_power(x: Unpacked, y: ExponentY) -> Truncated? {
  proved require is_moderate(x.units(), y.ratio())
  claim never allocates
  claim never panics
  claim if result is some(power) {
    power.is_boundary and power.is_of_power(x.units(), y.ratio())
  }

  claim if result is none { is_no_boundary(x.units(), y.ratio()) }

  WholePower { odd, twos, count } = try match y {
    :float(float) => by_square_roots(x, float)
    :fraction(fraction) => by_one_root(x, fraction)
  }

  proof whole_power(x, y, odd, twos, count)

  // The reciprocal of an odd number over 1 never ends in binary.
  if y.is_negative() and odd > 1 { return none }

  // A power of an odd number is odd, so all of its bits are significant.
  digits = try odd.checked_pow(count)
  width = digits.bit_width()
  if width > 25 { return none }

  scale = if y.is_negative() { -twos * count } else { twos * count }
  proof digits_are_power(x, y, digits, width, scale)
  Truncated { significand: digits << (25 - width), exponent: scale + width - 1, is_boundary: true }
}

// (odd * 2^twos)^count, or its reciprocal if y is negative.
data WholePower { odd: Int, twos: Int, count: Int where 1 <= it <= 1 << 32 }

// For an odd n, x^(n / 2^k) is rational only if k square roots of x all come out exactly.
inline fn by_square_roots(x: Unpacked, y: FloatY) -> WholePower? {
  claim is_whole_form(result, x, :float(y))

  (y_odd, y_twos) = y.size.factor_twos()
  var (odd, twos) = x.factor_twos()
  for left in y_twos..0 {
    invariant is_same_power(x, :float(y), odd, twos, shifted(y_odd, left))

    root = odd.isqrt()
    proof root_is_needed(x, :float(y), odd, twos, y_odd, left, root)
    if root * root != odd or twos % 2 != 0 { return none }
    (odd, twos) = (root, twos / 2)
  }

  proof shift_of_sum(225, max(y_twos, 0))
  WholePower { odd, twos, count: y_odd << max(y_twos, 0) }
}

// In lowest terms, x^(p / q) is rational only if the qth root of x comes out exactly.
fn by_one_root(x: Unpacked, y: Fraction) -> WholePower? {
  claim never panics
  claim is_whole_form(result, x, :fraction(y))

  (odd, twos) = x.factor_twos()
  root = floor_root(odd, y.denominator)
  proof one_root_is_needed(x, y, odd, twos, root)
  if root.checked_pow(y.denominator) != odd or twos % y.denominator != 0 { return none }
  WholePower { odd: root, twos: twos / y.denominator, count: y.numerator.abs() }
}

// Returns the qth root of n, rounded down.
fn floor_root(n: Int, q: Int) -> Int {
  require 1 <= n < 1 << 24, q >= 1
  claim never panics
  claim 1 <= result < 1 << 24 and result.power(q) <= n < (result + 1).power(q)

  width = (n.bit_width() - 1) / q + 1
  proof root_fits(n, n.bit_width(), q, width)
  var low = 1, high = 1 << width
  while high - low > 1 {
    invariant 1 <= low < high <= 1 << 24 and low.power(q) <= n < high.power(q)
    decreases high - low

    middle = (low + high) / 2
    if middle.checked_pow(q) is some(power) and power <= n { low = middle } else { high = middle }
  }

  low
}
