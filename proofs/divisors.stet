// What it means for a fraction to be in lowest terms, and what follows from that.

import ./true_power { Ratio }

// The greatest common divisor, by Euclid's algorithm.
pub spec fn gcd(a: Int, b: Int) -> Int {
  decreases b
  claim if a >= 0 and b >= 0 { result >= 0 and (result == 0) == (a == 0 and b == 0) }

  if b <= 0 { a } else { gcd(b, a.floor_mod(b)) }
}

// The same fraction in lowest terms, with its sign on top.
pub spec fn lowest_terms(numerator: Int, denominator: Int) -> Ratio {
  require denominator != 0
  claim result.top * denominator == numerator * result.bottom
  claim gcd(result.top.abs(), result.bottom) == 1

  common = gcd(numerator.abs(), denominator.abs())
  proof gcd_leaves_nothing(numerator.abs(), denominator.abs())
  size = numerator.abs() / common
  Ratio {
    top: if (numerator < 0) == (denominator < 0) { size } else { -size },
    bottom: denominator.abs() / common,
  }
}

proof fn gcd_scales(a: Int, b: Int, factor: Int) {
  require a >= 0, b >= 0, factor >= 1
  decreases b
  claim gcd(a * factor, b * factor) == gcd(a, b) * factor

  if b > 0 {
    scaling_keeps_order(a % b, b, factor)
    division_is_unique(a * factor, b * factor, a / b, a % b * factor)
    gcd_scales(b, a % b, factor)
  }
}

proof fn gcd_divides(a: Int, b: Int) {
  require a >= 0, b >= 0, a > 0 or b > 0
  decreases b

  spec common = gcd(a, b)

  claim a / common * common == a and b / common * common == b

  if b > 0 {
    gcd_divides(b, a % b)
    division_is_unique(a, common, a / b * (b / common) + a % b / common, 0)
  }
}

// Dividing two numbers by their greatest common divisor leaves them with none but 1.
pub proof fn gcd_leaves_nothing(a: Int, b: Int) {
  require a >= 0, b >= 1

  spec common = gcd(a, b)

  claim a / common * common == a and b / common * common == b and b / common >= 1
  claim gcd(a / common, b / common) == 1

  gcd_divides(a, b)
  gcd_scales(a / common, b / common, common)
  scaling_keeps_order(gcd(a / common, b / common), 1, common)
}

// No common divisor is greater.
pub proof fn gcd_is_greatest(a: Int, b: Int, found: Int) {
  require a >= 0, b >= 1, found >= 1, a % found == 0, b % found == 0
  claim a % gcd(a, b) == 0 and b % gcd(a, b) == 0 and found <= gcd(a, b) <= b

  gcd_divides(a, b)
  gcd_scales(a / found, b / found, found)
  mul_monotonic(1, gcd(a / found, b / found), found)
}
