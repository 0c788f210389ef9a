// Logarithms and exponentials to any precision, as intervals that hold the true value.

import ./interval { Interval }

pub fn ln_2(places: Size) -> Interval { ln_ratio(2, 1, places) }

// Returns ln(a / b), which is 2 (s + s^3/3 + s^5/5 + ...) for s = (a - b) / (a + b).
pub fn ln_ratio(a: Int, b: Int, places: Size) -> Interval {
  require 0 < b <= a <= 2 * b

  var power = interval.whole(a - b, places).div_int(a + b)
  square = power.mul(power)
  var sum = interval.whole(0, places), n = 1
  while not is_negligible(power) {
    sum = sum.add(power.div_int(n))
    power = power.mul(square)
    n += 2
  }

  with_tail(sum, power).mul_int(2)
}

// Returns e^u, which is 1 + u + u^2/2! + ..., for a u from 0 to below 1.
pub fn exp(u: Interval) -> Interval {
  require not u.low.negative, u.high.magnitude.bit_length() <= u.places

  var sum = interval.whole(1, u.places), term = u, n = 1
  while not is_negligible(term) {
    sum = sum.add(term)
    n += 1
    term = term.mul(u).div_int(n)
  }

  with_tail(sum, term)
}

// A high end is always rounded up, so it shrinks to one unit and no further.
fn is_negligible(term: Interval) -> Bool { term.high.magnitude.bit_length() <= 1 }

// Allows for the terms that were left out, of which the first is at most `next`. None is negative,
// and each is at most half the one before, so together they're at most twice `next`.
fn with_tail(sum: Interval, next: Interval) -> Interval {
  Interval { ..sum, high: sum.high.add(next.high.mul_int(2)) }
}
