// What x^y means, in integers alone. right_answer.stet says how that's rounded.
//
// A number here is a whole count of 2^-225. Every float is one, and so is every boundary, which is
// a float or the point halfway between two. The parts and the imports are only for proofs.

part proofs/power_bounds, proofs/rational_powers, proofs/true_power_steps

import ./proofs/arithmetic {
  equal_shares_agree, order, power_of_one, power_of_shift, powers_keep_order, product_is_bounded,
}
import ./proofs/divisors
import ./proofs/logarithm { ln, ln_grows, ln_of_power, ln_of_product, ln_slope }

pub spec fn one() -> Int { 1 << 225 }

// The value of a float's bits without the sign, where infinity counts as 2^128.
pub spec fn value_of(magnitude: Int) -> Int {
  (field, fraction) = (magnitude / (1 << 23), magnitude % (1 << 23))
  if field <= 0 { fraction << (225 - 149) } else { ((1 << 23) + fraction) << (225 - 150 + field) }
}

pub spec fn size_of(bits: u32) -> Int { value_of(Int(bits) % (1 << 31)) }

pub spec fn signed_value(bits: u32) -> Int {
  if bits >= 1 << 31 { -size_of(bits) } else { size_of(bits) }
}

// The y of x^y is a fraction, which needn't be in lowest terms.
pub spec data Ratio { top: Int, bottom: Int } where bottom >= 1

// A count of 2^-225, as a fraction.
pub spec fn ratio_of(units: Int) -> Ratio { Ratio { top: units, bottom: one() } }

// The same fraction in lowest terms, with its sign on top.
pub spec fn lowest_terms(numerator: Int, denominator: Int) -> Ratio {
  opaque

  require denominator != 0
  claim result.top * denominator == numerator * result.bottom
  claim gcd(result.top.abs(), result.bottom) == 1

  common = gcd(numerator.abs(), denominator.abs())
  proof divisors.gcd_leaves_nothing(numerator.abs(), denominator.abs())
  size = numerator.abs() / common
  Ratio {
    top: if (numerator < 0) == (denominator < 0) { size } else { -size },
    bottom: denominator.abs() / common,
  }
}

// The greatest common divisor, by Euclid's algorithm.
pub spec fn gcd(a: Int, b: Int) -> Int {
  decreases b
  claim if a >= 0 and b >= 0 { result >= 0 and (result == 0) == (a == 0 and b == 0) }

  if b <= 0 { a } else { gcd(b, a.floor_mod(b)) }
}

// Returns -1, 0 or 1, as x^y is less than, equal to or more than `number`. Raising both to the
// power y.bottom keeps their order and makes the exponent whole, and the rest clears the fractions.
pub spec fn compare_power(x: Int, y: Ratio, number: Int) -> Int {
  opaque

  claim -1 <= result <= 1

  compare_root(x, y, number, one())
}

// The same for (x / unit)^y and number / unit.
spec fn compare_root(x: Int, y: Ratio, number: Int, unit: Int) -> Int {
  opaque

  claim -1 <= result <= 1

  (over, under) = if y.top >= 0 { (x, unit) } else { (unit, x) }
  (n, q) = (y.top.abs(), y.bottom)
  (left, right) = (over.power(n) * unit.power(q), number.power(q) * under.power(n))
  if left < right { -1 } else if left == right { 0 } else { 1 }
}

// The number is x^y. If that isn't a whole count, the nearest odd one stands in for it, which
// rounds the same way, since every boundary is even.
pub spec fn is_power(x: Int, y: Ratio, number: Int) -> Bool {
  number >= 1
    and (compare_power(x, y, number) == 0
      or (number % 2 == 1
        and compare_power(x, y, number - 1) > 0
        and compare_power(x, y, number + 1) < 0))
}

// Every power has such a number, so a law about it always says something. Only the claim matters,
// and not how the number is found.
pub spec fn power_of(x: Int, y: Ratio) -> Int {
  opaque

  require x >= 1
  claim is_power(x, y, result)

  find_power(x, y)
}
