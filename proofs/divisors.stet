// Lemmas about greatest common divisors, and about fractions in lowest terms.

import ./arithmetic { power_of_one }
import ./factors { twos_add, twos_in }
import ../true_power { Ratio, gcd, lowest_terms }

proof fn gcd_scales(a: Int, b: Int, factor: Int) {
  require a >= 0, b >= 0, factor >= 1
  decreases b
  claim gcd(a * factor, b * factor) == gcd(a, b) * factor

  if b > 0 { gcd_scales(b, a % b, factor) }
}

proof fn gcd_divides(a: Int, b: Int) {
  require a >= 0, b >= 0, a > 0 or b > 0
  decreases b

  spec common = gcd(a, b)

  claim a / common * common == a and b / common * common == b

  if b > 0 {
    gcd_divides(b, a % b)
    division_is_unique(a, common, a / b * (b / common) + a % b / common, 0)
  }
}

// Dividing two numbers by their greatest common divisor leaves them with none but 1.
pub proof fn gcd_leaves_nothing(a: Int, b: Int) {
  require a >= 0, b >= 1

  spec common = gcd(a, b)

  claim a / common * common == a and b / common * common == b and b / common >= 1
  claim gcd(a / common, b / common) == 1

  gcd_divides(a, b)
  gcd_scales(a / common, b / common, common)
  scaling_keeps_order(gcd(a / common, b / common), 1, common)
}

// No common divisor is greater.
pub proof fn gcd_is_greatest(a: Int, b: Int, found: Int) {
  require a >= 0, b >= 1, found >= 1, a % found == 0, b % found == 0
  claim a % gcd(a, b) == 0 and b % gcd(a, b) == 0 and found <= gcd(a, b) <= b

  gcd_divides(a, b)
  gcd_scales(a / found, b / found, found)
}

proof fn gcd_commutes(a: Int, b: Int) {
  require a >= 0, b >= 0
  claim gcd(a, b) == gcd(b, a)
}

// Euclid's lemma: if a divides b * c, and shares no factor with b, it divides c.
pub proof fn divides_other_factor(a: Int, times: Int, b: Int, c: Int) {
  require a >= 1, times >= 0, b >= 0, c >= 0, gcd(b, a) == 1, times * a == c * b
  claim c % a == 0

  if c > 0 {
    gcd_scales(b, a, c)
    gcd_scales(times, c, a)
  }
}

proof fn divides_no_power(a: Int, times: Int, b: Int, n: Int) {
  require a >= 1, times >= 0, b >= 1, n >= 0, gcd(b, a) == 1, times * a == b.power(n)
  decreases n
  claim a == 1

  if n > 0 {
    divides_other_factor(a, times, b, b.power(n - 1))
    divides_no_power(a, b.power(n - 1) / a, b, n - 1)
  }
}

// If a^n divides b^n, a divides b.
proof fn roots_divide(a: Int, times: Int, b: Int, n: Int) {
  require a >= 1, times >= 1, b >= 1, n >= 1, times * a.power(n) == b.power(n)
  claim b / a * a == b and b / a >= 1 and (b / a).power(n) == times

  common = gcd(b, a)
  gcd_leaves_nothing(b, a)
  (a_rest, b_rest) = (a / common, b / common)
  power_of_product(a_rest, common, n)
  power_of_product(b_rest, common, n)
  scaling_keeps_order(times * a_rest.power(n), b_rest.power(n), common.power(n))
  divides_no_power(a_rest, times * a_rest.power(n - 1), b_rest, n)
  power_of_one(n)
}

// If a^p is b^q, and p / q is in lowest terms, both are powers of one number. Dividing the larger
// by the smaller leaves a smaller such pair.
pub spec fn common_root(a: Int, p: Int, b: Int, q: Int) -> Int {
  opaque

  require a >= 1, b >= 1, p >= 0, q >= 0, gcd(p, q) == 1, a.power(p) == b.power(q)
  decreases (p + q, q)
  claim result >= 1 and result.power(q) == a and result.power(p) == b

  if q == 0 { return b }
  if p < q {
    proof gcd_commutes(p, q)
    return common_root(b, q, a, p)
  }

  proof power_of_sum(a, p - q, q)
  proof roots_divide(a, a.power(p - q), b, q)
  proof division_is_unique(p - q, q, p / q - 1, p % q)
  root = common_root(a, p - q, b / a, q)
  proof power_of_sum(root, p - q, q)
  root
}

// Whether each part is odd in lowest terms depends only on which has more twos in any terms.
pub proof fn twos_give_parities(numerator: Int, denominator: Int) {
  require numerator != 0, denominator != 0

  spec y = lowest_terms(numerator, denominator)
  spec (above, below) = (twos_in(numerator.abs()), twos_in(denominator.abs()))

  claim (y.top % 2 == 0) == (above > below) and (y.bottom % 2 == 0) == (below > above)

  twos_add(y.top.abs(), denominator.abs())
  twos_add(numerator.abs(), y.bottom)
  one_part_is_odd(y.top.abs(), y.bottom)
}

pub proof fn lowest_keeps_sign(numerator: Int, denominator: Int) {
  require denominator != 0
  claim lowest_terms(numerator, denominator).top.sign() == numerator.sign() * denominator.sign()
}

proof fn one_part_is_odd(p: Int, q: Int) {
  require p >= 0, q >= 0, gcd(p, q) == 1
  claim p % 2 == 1 or q % 2 == 1
}

// In lowest terms, a count of 2^-225 is either whole or has an even denominator.
pub proof fn odd_denominator_is_one(units: Int, p: Int, q: Int) {
  require units >= 0, p >= 0, q >= 1, gcd(p, q) == 1, units * q == p << 225
  claim if q % 2 == 1 { q == 1 } else { units % (1 << 225) != 0 }

  if q % 2 == 1 {
    divides_other_factor(q, units, p, 1 << 225)
    gcd_commutes(2, q)
    divides_no_power(q, (1 << 225) / q, 2, 225)
  } else {
    // A whole count would make p a multiple of q, and so even too.
    one_part_is_odd(p, q)
  }
}

// If a / b and y are both c / d, they're equal.
pub proof fn equal_values_agree(a: Int, b: Int, c: Int, d: Int, y: Ratio) {
  require d != 0, a * d == c * b, y.top * d == c * y.bottom
  claim a * y.bottom == y.top * b
}

pub proof fn lowest_terms_are_unique(a: Int, b: Int, c: Int, d: Int) {
  require b != 0, d != 0, a * d == c * b
  claim lowest_terms(a, b) == lowest_terms(c, d)

  (first, second) = (lowest_terms(a, b), lowest_terms(c, d))
  equal_values_agree(c, d, a, b, first)
  divides_other_factor(first.bottom, second.top.abs(), first.top.abs(), second.bottom)
  divides_other_factor(second.bottom, first.top.abs(), second.top.abs(), first.bottom)
  prove first.bottom == second.bottom
}
