// Logarithms and exponentials to any precision, as intervals that hold the true value.

part series_steps

import big
import ../proofs/logarithm { ln, ln_grows, ln_of_ratio }
import ../proofs/taylor { Point, factorial }
import ./interval { Interval, is_ceiling, is_floor, is_product }

// With fewer, rounding up could keep the terms from shrinking.
const min_places = 8

// The claims here count logarithms in units of 1 / grain, which is far below the last place. The
// slack is 2^-70 of that place, and comes from the proofs and not from the code.
pub spec fn grain(places: Int) -> Int { big.power(2, places) * last_place(places) }
pub spec fn last_place(places: Int) -> Int { big.power(2, places) << 400 }
pub spec fn slack(places: Int) -> Int { big.power(2, places) << 330 }

pub spec fn ln_of(a: Int, b: Int, places: Int) -> Int {
  ln(a, grain(places)) - ln(b, grain(places))
}

pub spec fn nearly_holds(range: Interval, value: Int) -> Bool {
  (place, spare) = (last_place(range.places), slack(range.places))
  range.least() * place - spare <= value <= range.most() * place + spare
}

// The logarithms of the power's ends are outside u.
pub spec fn is_exponential(power: Interval, u: Interval) -> Bool {
  (place, spare) = (last_place(u.places), slack(u.places))
  ln_of(power.least(), u.one(), u.places) <= u.least() * place + spare
    and ln_of(power.most(), u.one(), u.places) >= u.most() * place - spare
}

pub fn ln_2(places: Size) -> Interval { ln_ratio(2, 1, places) }

// Returns ln(a / b), which is 2 (s + s^3/3 + s^5/5 + ...) for s = (a - b) / (a + b).
pub fn ln_ratio(a: Int, b: Int, places: Size) -> Interval {
  require 0 < b <= a <= 2 * b, a < 1 << 62, places >= min_places
  claim never panics except ["deep recursion"]
  claim terminates
  claim result.places == places and nearly_holds(result, ln_of(a, b, places))
  claim 0 <= result.least() <= result.most() <= result.least() + 16 * places

  var power = interval.whole(a - b, places).div_int(a + b)
  square = power.mul(power)
  var sum = interval.whole(0, places), n = 1
  spec s = Point { top: a - b, bottom: a + b, grain: grain(places) }
  proof odd_sum_starts(s, power, square)
  while not is_negligible(power) {
    invariant is_odd_sum(s, sum, power, n / 2) and n % 2 == 1 and sum.places == places
    decreases places - n / 2

    proof odd_sum_goes_on(s, sum, power, square, n)
    sum = sum.add(power.div_int(n))
    power = power.mul(square)
    n += 2
  }

  proof odd_sum_ends(a, b, sum, power, n / 2)
  with_tail(sum, power).mul_int(2)
}

// Returns e^u, which is 1 + u + u^2/2! + ..., for a u from 0 to below 1.
pub fn exp(u: Interval) -> Interval {
  require not u.low.negative, u.high.magnitude.bit_length() <= u.places
  require u.low.compare(u.high) <= 0, u.places >= min_places
  claim never panics except ["deep recursion"]
  claim terminates
  claim result.places == u.places and u.one() <= result.least() <= result.most() <= 3 * u.one()
  claim is_exponential(result, u)
  claim result.width() <= u.places * (u.width() + 6) + 2

  var sum = interval.whole(1, u.places), term = u, n = 1
  proof big.power_of_two_is_monotonic(u.high.magnitude.bit_length(), u.places)
  proof exp_sum_starts(u, sum)
  while not is_negligible(term) {
    invariant is_exp_sum(u, sum, term, n) and is_narrow_sum(u, sum, term, n)
    decreases u.places - n + 1

    proof exp_sum_goes_on(u, sum, term, n)
    proof exp_sum_stays_narrow(u, sum, term, n)
    sum = sum.add(term)
    n += 1
    term = term.mul(u).div_int(n)
  }

  proof exp_sum_ends(u, sum, term, n)
  proof mul_monotonic(n - 1, u.places, u.width() + 6)
  with_tail(sum, term)
}

// A high end is always rounded up, so it shrinks to one unit and no further.
fn is_negligible(term: Interval) -> Bool {
  claim result == (term.most().abs() <= 1)

  term.high.magnitude.bit_length() <= 1
}

// Allows for the terms that were left out, of which the first is at most `next`. None is negative,
// and each is at most half the one before, so together they're at most twice `next`.
fn with_tail(sum: Interval, next: Interval) -> Interval {
  Interval { ..sum, high: sum.high.add(next.high.mul_int(2)) }
}
