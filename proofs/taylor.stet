// Any number of terms of the series for ln and exp brackets the true value.
//
// Each proof walks from 0 to its point in tiny steps, and compares the series' slope with the
// logarithm's at each. The steps leave some slack, which a fine enough grain makes negligible.

import ./arithmetic { power_slope }
import ./logarithm { ln, ln_of_growth, ln_of_ratio, ln_slope }

// The number top / bottom, whose terms count units of 1 / grain.
pub spec data Point { top: Int, bottom: Int, grain: Int } where top >= 0, bottom >= 1, grain >= 1

spec fn Point.next(self) -> Point { Point { ..self, top: @top + 1 } }

// The point to the power n, over a divisor, rounded down.
pub spec fn Point.term(self, n: Int, divisor: Int) -> Int {
  claim result >= 0

  @grain * @top.power(n) / max(@bottom.power(n) * divisor, 1)
}

// s + s^3/3 + s^5/5 + ...
pub spec fn Point.odd_series(self, count: Int) -> Int {
  decreases count

  if count <= 0 { 0 } else { @odd_series(count - 1) + @term(2 * count - 1, 2 * count - 1) }
}

// The same, with twice the next term in place of all the rest.
pub spec fn Point.odd_series_and_tail(self, count: Int) -> Int {
  @odd_series(count) + 2 * @term(2 * count + 1, 2 * count + 1)
}

// For s = (a - b) / (a + b), twice the series is ln(a / b).
pub proof fn odd_series_brackets(a: Int, b: Int, count: Int, steps: Int, grain: Int) {
  require 1 <= b <= a <= 2 * b, count >= 0, 1 <= grain <= steps * steps, steps >= 1

  spec s = Point { top: a - b, bottom: a + b, grain }
  spec slack = (a - b) * steps * (8 * count + 20) + 1

  claim 2 * s.odd_series(count) - slack <= ln(a, grain) - ln(b, grain)
  claim ln(a, grain) - ln(b, grain) <= 2 * s.odd_series_and_tail(count) + slack

  fine = Point { top: (a - b) * steps, bottom: (a + b) * steps, grain }
  odd_walk(fine, count)
  same_odd_series(s, fine, steps, count)
  same_term(s, fine, steps, 2 * count + 1, 2 * count + 1)
  ln_of_ratio(a, b, fine.bottom + fine.top, fine.bottom - fine.top, grain)
}

proof fn odd_walk(s: Point, count: Int) {
  require count >= 0, 3 * s.top <= s.bottom, s.grain <= s.bottom * s.bottom
  decreases s.top

  spec truth = ln(s.bottom + s.top, s.grain) - ln(s.bottom - s.top, s.grain)
  spec slack = s.top * (8 * count + 20)

  claim 2 * s.odd_series(count) - slack <= truth <= 2 * s.odd_series_and_tail(count) + slack

  if s.top == 0 {
    odd_series_at_zero(s, count)
  } else {
    before = Point { ..s, top: s.top - 1 }
    odd_walk(before, count)
    odd_step(before, count)
  }
}

proof fn odd_step(s: Point, count: Int) {
  require count >= 0, 3 * (s.top + 1) <= s.bottom, s.grain <= s.bottom * s.bottom

  spec (j, m) = (s.top, s.bottom)
  spec up = ln(m + j + 1, s.grain) - ln(m + j, s.grain)
  spec down = ln(m - j, s.grain) - ln(m - j - 1, s.grain)

  claim 2 * (s.next().odd_series(count) - s.odd_series(count)) <= up + down + 8 * count + 20
  claim 2 * (s.next().odd_series_and_tail(count) - s.odd_series_and_tail(count))
    >= up + down - 8 * count - 20

  unit_rise(m + j, s.grain)
  unit_rise(m - j - 1, s.grain)
  odd_series_slope(s, count)
  term_slope(s, 2 * count + 1, 1)
  even_series_fits(s, count, up, down)
  even_series_fits(s.next(), count, up, down)
}

spec fn is_reciprocal(rise: Int, n: Int, grain: Int) -> Bool {
  (rise - 6) * n <= grain <= (rise + 6) * n
}

proof fn unit_rise(n: Int, grain: Int) {
  require n >= 1, 1 <= grain <= 4 * n * n

  spec rise = ln(n + 1, grain) - ln(n, grain)

  claim is_reciprocal(rise, n, grain) and is_reciprocal(rise, n + 1, grain)

  ln_slope(n, n + 1, grain)
}

// 1 + s^2 + s^4 + ..., which is the slope of the odd series.
spec fn Point.even_series(self, count: Int) -> Int {
  decreases count

  if count <= 0 { 0 } else { @even_series(count - 1) + @term(2 * count - 2, 1) }
}

// Its sum is 1 / (1 - s^2), which is the mean of 1 / (1 + s) and 1 / (1 - s).
proof fn even_series_fits(s: Point, count: Int, up: Int, down: Int) {
  require count >= 0, 3 * s.top <= s.bottom
  require is_reciprocal(up, s.bottom + s.top, s.grain)
  require is_reciprocal(down, s.bottom - s.top, s.grain)

  spec (sum, last) = (s.even_series(count), s.term(2 * count, 1))

  claim 2 * sum <= s.bottom * (up + down + 12) + 4 * count
  claim 2 * (sum + 2 * last) >= s.bottom * (up + down - 12) - 4 * count

  (j, m) = (s.top, s.bottom)
  gap = m * m - j * j
  product_grows(3 * j, 3 * j, m, m)
  product_grows(1, 1, m, m)
  even_series_is_geometric(s, count)
  mul_monotonic(m * m, 2 * gap, count)
  mul_monotonic(s.grain, (up + 6) * (m + j), m - j)
  mul_monotonic(s.grain, (down + 6) * (m - j), m + j)
  mul_monotonic(2 * s.grain * m, (up + down + 12) * gap, m)
  mul_monotonic((up - 6) * (m + j), s.grain, m - j)
  mul_monotonic((down - 6) * (m - j), s.grain, m + j)
  scaling_keeps_order(2 * (sum + 2 * last), m * (up + down - 12) - 4 * count, gap)
}

proof fn even_series_is_geometric(s: Point, count: Int) {
  require count >= 0, s.top <= s.bottom
  decreases count

  spec square = s.bottom * s.bottom
  spec left = (square - s.top * s.top) * s.even_series(count)

  claim (left - square * (s.grain - s.term(2 * count, 1))).abs() <= count * square

  if count > 0 {
    even_series_is_geometric(s, count - 1)
    later_term(s, 2 * count - 2, 1, 2, 1)
    product_grows(s.top, s.top, s.bottom, s.bottom)
    prove s.top.power(2) == s.top * s.top and s.bottom.power(2) == square
  }
}

proof fn odd_series_slope(s: Point, count: Int) {
  require count >= 0
  decreases count

  spec rise = s.bottom * (s.next().odd_series(count) - s.odd_series(count))

  claim s.even_series(count) - count * s.bottom <= rise
  claim rise <= s.next().even_series(count) + 2 * count * s.bottom

  if count > 0 {
    odd_series_slope(s, count - 1)
    term_slope(s, 2 * count - 1, 1)
  }
}

proof fn odd_series_at_zero(s: Point, count: Int) {
  require s.top == 0, count >= 0
  decreases count
  claim s.odd_series(count) == 0

  if count > 0 { odd_series_at_zero(s, count - 1) }
}

proof fn same_odd_series(s: Point, fine: Point, steps: Int, count: Int) {
  require is_refined(s, fine, steps)
  decreases count
  claim s.odd_series(count) == fine.odd_series(count)

  if count > 0 {
    same_odd_series(s, fine, steps, count - 1)
    same_term(s, fine, steps, 2 * count - 1, 2 * count - 1)
  }
}

pub spec fn factorial(n: Int) -> Int {
  decreases n
  claim result >= 1

  if n <= 0 { 1 } else { n * factorial(n - 1) }
}

// 1 + u + u^2/2! + ...
pub spec fn Point.exp_series(self, count: Int) -> Int {
  decreases count
  claim result >= 0

  if count <= 0 {
    0
  } else {
    @exp_series(count - 1) + @term(count - 1, factorial(count - 1))
  }
}

// The same, with twice the next term in place of all the rest.
pub spec fn Point.exp_series_and_tail(self, count: Int) -> Int {
  @exp_series(count) + 2 * @term(count, factorial(count))
}

// The logarithm of the series is u. The tail is only enough if each later term at least halves.
pub proof fn exp_series_brackets(u: Point, count: Int, steps: Int) {
  spec bottom = u.bottom * steps

  require count >= 1, steps >= 1, u.grain == bottom * bottom, 8 * count + 16 <= bottom
  require 2 * u.top <= count * u.bottom

  spec (top, start) = (u.top * steps, ln(u.grain, u.grain))
  spec slack = top * (2 * count + 16)

  claim u.exp_series(count) >= u.grain
  claim ln(u.exp_series(count), u.grain) - start <= top * bottom + slack
  claim ln(u.exp_series_and_tail(count), u.grain) - start >= top * bottom - slack

  fine = Point { top, bottom, grain: u.grain }
  exp_walk(fine, count)
  same_exp_series(u, fine, steps, count)
  same_term(u, fine, steps, count, factorial(count))
  exp_series_start(u, count)
}

proof fn exp_walk(u: Point, count: Int) {
  require count >= 1, u.grain == u.bottom * u.bottom, 8 * count + 16 <= u.bottom
  require 2 * u.top <= count * u.bottom
  decreases u.top

  spec (start, slack) = (ln(u.grain, u.grain), u.top * (2 * count + 16))

  claim ln(u.exp_series(count), u.grain) - start <= u.top * u.bottom + slack
  claim ln(u.exp_series_and_tail(count), u.grain) - start >= u.top * u.bottom - slack

  exp_series_start(u, count)
  if u.top > 0 {
    before = Point { ..u, top: u.top - 1 }
    exp_walk(before, count)
    exp_low_step(before, count)
    exp_high_step(before, count)
  }
}

proof fn exp_low_step(u: Point, count: Int) {
  require count >= 1, u.grain == u.bottom * u.bottom, 8 * count + 16 <= u.bottom

  spec (before, after) = (u.exp_series(count), u.next().exp_series(count))

  claim ln(after, u.grain) - ln(before, u.grain) <= u.bottom + 2 * count + 16

  exp_series_start(u, count)
  exp_series_slope(u, count)
  ln_of_growth(after, before, -u.bottom - 2 * count, u.grain)
}

proof fn exp_high_step(u: Point, count: Int) {
  require count >= 1, u.grain == u.bottom * u.bottom, 8 * count + 16 <= u.bottom
  require 2 * u.top <= count * u.bottom

  spec (before, after) = (u.exp_series_and_tail(count), u.next().exp_series_and_tail(count))

  claim ln(after, u.grain) - ln(before, u.grain) >= u.bottom - 2 * count - 16

  exp_series_start(u, count)
  exp_series_slope(u, count)
  term_slope(u, count, factorial(count - 1))
  (last, next) = (u.term(count - 1, factorial(count - 1)), u.term(count, factorial(count)))
  prove 2 * next <= last + 1 by {
    later_term(u, count - 1, factorial(count - 1), 1, count)
    mul_monotonic(2 * u.top, count * u.bottom, last + 1)
    scaling_keeps_order(2 * next, last + 1, count * u.bottom)
  }

  mul_monotonic(before - (count + 3) * u.bottom, u.bottom * (after - before), u.bottom)
  ln_of_growth(before, after, u.bottom - count - 3, u.grain)
}

// The series is its own slope, but for one term.
proof fn exp_series_slope(u: Point, count: Int) {
  require count >= 1
  decreases count

  spec rise = u.bottom * (u.next().exp_series(count) - u.exp_series(count))

  claim u.exp_series(count - 1) - count * u.bottom <= rise
  claim rise <= u.next().exp_series(count - 1) + 2 * count * u.bottom

  if count > 1 {
    exp_series_slope(u, count - 1)
    term_slope(u, count - 1, factorial(count - 2))
  } else {
    prove u.exp_series(1) == u.grain and u.next().exp_series(1) == u.grain
  }
}

proof fn exp_series_start(u: Point, count: Int) {
  require count >= 1
  decreases count
  claim u.exp_series(count) >= u.grain
  claim if u.top == 0 { u.exp_series(count) == u.grain }

  if count > 1 { exp_series_start(u, count - 1) }
}

proof fn same_exp_series(u: Point, fine: Point, steps: Int, count: Int) {
  require is_refined(u, fine, steps)
  decreases count
  claim u.exp_series(count) == fine.exp_series(count)

  if count > 0 {
    same_exp_series(u, fine, steps, count - 1)
    same_term(u, fine, steps, count - 1, factorial(count - 1))
  }
}

// The two points are the same number.
spec fn is_refined(s: Point, fine: Point, steps: Int) -> Bool {
  steps >= 1
    and fine.top == s.top * steps
    and fine.bottom == s.bottom * steps
    and fine.grain == s.grain
}

proof fn same_term(s: Point, fine: Point, steps: Int, n: Int, divisor: Int) {
  require is_refined(s, fine, steps), divisor >= 1
  claim s.term(n, divisor) == fine.term(n, divisor)

  power_of_product(s.top, steps, n)
  power_of_product(s.bottom, steps, n)
  term_is_floor(s, n, divisor)
  (over, under, term) = (s.grain * s.top.power(n), s.bottom.power(n) * divisor, s.term(n, divisor))
  scaling_keeps_order((fine.term(n, divisor) + 1) * under, over, steps.power(n))
}

pub proof fn term_is_floor(s: Point, n: Int, divisor: Int) {
  require divisor >= 1

  spec (over, under) = (s.grain * s.top.power(n), s.bottom.power(n) * divisor)

  claim under >= 1 and s.term(n, divisor) * under <= over < (s.term(n, divisor) + 1) * under
}

pub proof fn term_is_small(s: Point, n: Int) {
  require 3 * s.top <= s.bottom, n >= 1
  claim s.term(n, n) * Int(3).power(n) <= s.grain

  (term, under) = (s.term(n, n), s.bottom.power(n))
  power_of_product(3, s.top, n)
  power_grows_with_base(3 * s.top, s.bottom, n)
  mul_nonnegative(term, under)
}

// A later term is an earlier one times some more of the point, but for their rounding.
proof fn later_term(s: Point, n: Int, divisor: Int, more: Int, factor: Int) {
  require n >= 0, more >= 0, divisor >= 1, factor >= 1

  spec (term, later) = (s.term(n, divisor), s.term(n + more, divisor * factor))
  spec (top, bottom) = (s.top.power(more), s.bottom.power(more) * factor)

  claim later * bottom <= (term + 1) * top and term * top <= (later + 1) * bottom

  term_is_floor(s, n, divisor)
  power_of_sum(s.top, n, more)
  power_of_sum(s.bottom, n, more)
  power_grows_with_base(0, s.top, more)
  (over, under) = (s.grain * s.top.power(n), s.bottom.power(n) * divisor)
  scaling_keeps_order(later * bottom, (term + 1) * top, under)
}

// The slope of s^n / n is s^(n - 1).
proof fn term_slope(s: Point, n: Int, divisor: Int) {
  require n >= 1, divisor >= 1

  spec rise = s.next().term(n, n * divisor) - s.term(n, n * divisor)

  claim s.term(n - 1, divisor) <= s.bottom * (rise + 1)
  claim s.bottom * (rise - 1) <= s.next().term(n - 1, divisor) + 1

  term_is_floor(s, n, n * divisor)
  term_is_floor(s.next(), n, n * divisor)
  term_is_floor(s, n - 1, divisor)
  term_is_floor(s.next(), n - 1, divisor)
  power_slope(s.top, n)
  (left, right) = (s.top.power(n - 1), (s.top + 1).power(n - 1))
  (step, under) = ((s.top + 1).power(n) - s.top.power(n), s.bottom.power(n - 1) * divisor)
  prove s.bottom.power(n) == s.bottom * s.bottom.power(n - 1)
  mul_monotonic(step, n * right, s.grain)
  scaling_keeps_order(s.grain * left, s.bottom * (rise + 1) * under, n)
  scaling_keeps_order(s.grain * right, s.bottom * (rise - 1) * under, n)
  scaling_keeps_order(s.term(n - 1, divisor), s.bottom * (rise + 1), under)
  scaling_keeps_order(s.next().term(n - 1, divisor) + 1, s.bottom * (rise - 1), under)
}
