// What it means for a fraction to be in lowest terms, and what follows from that.

import ./true_power { Ratio }

// The greatest common divisor, by Euclid's algorithm.
pub spec fn gcd(a: Int, b: Int) -> Int {
  decreases b
  claim if a >= 0 and b >= 0 { result >= 0 and (result == 0) == (a == 0 and b == 0) }

  if b <= 0 { a } else { gcd(b, a.floor_mod(b)) }
}

// The same fraction in lowest terms, with its sign on top.
pub spec fn lowest_terms(numerator: Int, denominator: Int) -> Ratio {
  require denominator != 0
  claim result.top * denominator == numerator * result.bottom
  claim gcd(result.top.abs(), result.bottom) == 1

  common = gcd(numerator.abs(), denominator.abs())
  proof gcd_leaves_nothing(numerator.abs(), denominator.abs())
  size = numerator.abs() / common
  Ratio {
    top: if (numerator < 0) == (denominator < 0) { size } else { -size },
    bottom: denominator.abs() / common,
  }
}

proof fn gcd_scales(a: Int, b: Int, factor: Int) {
  require a >= 0, b >= 0, factor >= 1
  decreases b
  claim gcd(a * factor, b * factor) == gcd(a, b) * factor

  if b > 0 {
    scaling_keeps_order(a % b, b, factor)
    division_is_unique(a * factor, b * factor, a / b, a % b * factor)
    gcd_scales(b, a % b, factor)
  }
}

proof fn gcd_divides(a: Int, b: Int) {
  require a >= 0, b >= 0, a > 0 or b > 0
  decreases b

  spec common = gcd(a, b)

  claim a / common * common == a and b / common * common == b

  if b > 0 {
    gcd_divides(b, a % b)
    division_is_unique(a, common, a / b * (b / common) + a % b / common, 0)
  }
}

// Dividing two numbers by their greatest common divisor leaves them with none but 1.
pub proof fn gcd_leaves_nothing(a: Int, b: Int) {
  require a >= 0, b >= 1

  spec common = gcd(a, b)

  claim a / common * common == a and b / common * common == b and b / common >= 1
  claim gcd(a / common, b / common) == 1

  gcd_divides(a, b)
  gcd_scales(a / common, b / common, common)
  scaling_keeps_order(gcd(a / common, b / common), 1, common)
}

// No common divisor is greater.
pub proof fn gcd_is_greatest(a: Int, b: Int, found: Int) {
  require a >= 0, b >= 1, found >= 1, a % found == 0, b % found == 0
  claim a % gcd(a, b) == 0 and b % gcd(a, b) == 0 and found <= gcd(a, b) <= b

  gcd_divides(a, b)
  gcd_scales(a / found, b / found, found)
  mul_monotonic(1, gcd(a / found, b / found), found)
}

proof fn gcd_commutes(a: Int, b: Int) {
  require a >= 0, b >= 0
  claim gcd(a, b) == gcd(b, a)
}

// Euclid's lemma: if a divides b * c, and shares no factor with b, it divides c.
pub proof fn divides_other_factor(a: Int, times: Int, b: Int, c: Int) {
  require a >= 1, times >= 0, b >= 0, c >= 0, gcd(b, a) == 1, times * a == c * b
  claim c % a == 0

  if c > 0 {
    gcd_scales(b, a, c)
    gcd_scales(times, c, a)
    division_is_unique(c, a, gcd(times, c), 0)
  }
}

proof fn divides_no_power(a: Int, times: Int, b: Int, n: Int) {
  require a >= 1, times >= 0, b >= 1, n >= 0, gcd(b, a) == 1, times * a == b.power(n)
  decreases n
  claim a == 1

  if n > 0 {
    divides_other_factor(a, times, b, b.power(n - 1))
    divides_no_power(a, b.power(n - 1) / a, b, n - 1)
  }
}

// If a^n divides b^n, a divides b.
proof fn roots_divide(a: Int, times: Int, b: Int, n: Int) {
  require a >= 1, times >= 1, b >= 1, n >= 1, times * a.power(n) == b.power(n)
  claim b / a * a == b and b / a >= 1 and (b / a).power(n) == times

  common = gcd(b, a)
  gcd_leaves_nothing(b, a)
  (a_rest, b_rest) = (a / common, b / common)
  power_of_product(a_rest, common, n)
  power_of_product(b_rest, common, n)
  scaling_keeps_order(times * a_rest.power(n), b_rest.power(n), common.power(n))
  divides_no_power(a_rest, times * a_rest.power(n - 1), b_rest, n)
  true_power.power_of_one(n)
}

// If a^p is b^q, and p / q is in lowest terms, both are powers of one number. Dividing the larger
// by the smaller leaves a smaller such pair.
pub spec fn common_root(a: Int, p: Int, b: Int, q: Int) -> Int {
  opaque

  require a >= 1, b >= 1, p >= 0, q >= 0, gcd(p, q) == 1, a.power(p) == b.power(q)
  decreases (p + q, q)
  claim result >= 1 and result.power(q) == a and result.power(p) == b

  if q == 0 { return b }
  if p < q {
    proof gcd_commutes(p, q)
    return common_root(b, q, a, p)
  }

  proof power_of_sum(a, p - q, q)
  proof roots_divide(a, a.power(p - q), b, q)
  proof division_is_unique(p - q, q, p / q - 1, p % q)
  root = common_root(a, p - q, b / a, q)
  proof power_of_sum(root, p - q, q)
  root
}
