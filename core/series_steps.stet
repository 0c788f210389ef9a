// What the loops of core/series.stet keep true, and why.

part of series

// The range has this many units of 1 / grain in it.
spec fn holds_units(range: Interval, units: Int) -> Bool {
  range.least() * last_place(range.places) <= units <= range.most() * last_place(range.places)
}

// The term has at least halved each time, so there are no more terms than places.
spec fn has_shrunk(term: Interval, count: Int) -> Bool {
  0 <= count <= term.places
    and 0 <= term.least() <= term.most() <= big.power(2, term.places - count)
}

// `sum` holds `count` terms of the series, and `power` holds the power of s in the next one.
spec fn is_odd_sum(s: Point, sum: Interval, power: Interval, count: Int) -> Bool {
  power.places == sum.places
    and holds_units(sum, s.odd_series(count))
    and power.holds(s.top.power(2 * count + 1), s.bottom.power(2 * count + 1))
    and has_shrunk(power, count)
    and power.most() <= power.least() + 7
    and 0 <= sum.least() <= sum.most() <= sum.least() + 7 * count
}

spec fn is_square(s: Point, square: Interval) -> Bool {
  square.holds(s.top * s.top, s.bottom * s.bottom)
    and 0 <= square.least() <= square.most() <= square.least() + 2
    and 4 * square.most() <= square.one()
}

proof fn odd_sum_starts(s: Point, power: Interval, square: Interval) {
  require 3 * s.top <= s.bottom, power.places >= min_places, is_product(square, power, power)
  require is_floor(power.least(), s.top * power.one(), s.bottom)
  require is_ceiling(power.most(), s.top * power.one(), s.bottom)
  claim is_square(s, square) and power.holds(s.top.power(1), s.bottom.power(1))
  claim has_shrunk(power, 0) and power.most() <= power.least() + 1

  (low, high, one) = (power.least(), power.most(), power.one())
  big.power_of_two_is_monotonic(8, power.places)
  mul_nonnegative(s.top, one)
  scaling_keeps_order(low, high, s.bottom)
  scaling_keeps_order(high - 1, low + 1, s.bottom)
  scaling_keeps_order(3 * (high - 1), one, s.bottom)
  product_holds(square, power, s.top, s.bottom, power, s.top, s.bottom)
  product_grows(high, high, low + 1, low + 1)
  scaling_keeps_order(square.most(), square.least() + 3, one)
  scaling_keeps_order(25 * (square.most() - 1), 4 * one, one)
}

proof fn odd_sum_goes_on(s: Point, sum: Interval, power: Interval, square: Interval, n: Int) {
  require 0 < n < 1 << 62, n % 2 == 1, is_odd_sum(s, sum, power, n / 2), power.most() > 1
  require s.grain == grain(sum.places), square.places == sum.places, is_square(s, square)
  claim is_odd_sum(s, sum.add(power.div_int(n)), power.mul(square), n / 2 + 1)

  (term, next, one) = (power.div_int(n), power.mul(square), power.one())
  term_is_held(s, term, power, n)
  product_holds(
    next,
    power,
    s.top.power(n),
    s.bottom.power(n),
    square,
    s.top * s.top,
    s.bottom * s.bottom,
  )
  prove s.top.power(n + 2) == s.top.power(n) * s.top * s.top
  prove s.bottom.power(n + 2) == s.bottom.power(n) * s.bottom * s.bottom

  mul_monotonic(4 * square.most(), one, power.most())
  scaling_keeps_order(4 * (next.most() - 1), power.most(), one)
  prove has_shrunk(next, n / 2 + 1)

  big.power_of_two_is_monotonic(power.places - n / 2, power.places)
  mul_monotonic(power.most() - power.least(), 7, square.most())
  mul_monotonic(square.most() - square.least(), 2, power.least())
  scaling_keeps_order(next.most(), next.least() + 7, one)

  scaling_keeps_order(term.most(), term.least() + 8, n)
  scaling_keeps_order(term.least(), term.most(), n)
  scaling_keeps_order(0, term.least() + 1, n)
}

proof fn odd_sum_ends(a: Int, b: Int, sum: Interval, power: Interval, count: Int) {
  require 0 < b <= a <= 2 * b, a < 1 << 62

  spec s = Point { top: a - b, bottom: a + b, grain: grain(sum.places) }

  require is_odd_sum(s, sum, power, count)

  spec place = last_place(sum.places)

  claim 2 * sum.least() * place - slack(sum.places) <= ln_of(a, b, sum.places)
  claim ln_of(a, b, sum.places) <= 2 * (sum.most() + 2 * power.most()) * place + slack(sum.places)

  n = 2 * count + 1
  high_end_holds(s, n, n, power)
  taylor.odd_series_brackets(a, b, count, sum.one() << 200, s.grain)
  mul_monotonic((a - b) * (8 * count + 20), 1 << 122, sum.one())
}

spec fn low_point(u: Interval) -> Point {
  Point { top: max(u.least(), 0), bottom: u.one(), grain: grain(u.places) }
}

spec fn high_point(u: Interval) -> Point {
  Point { top: max(u.most(), 0), bottom: u.one(), grain: grain(u.places) }
}

// `sum` holds n terms of the series for each end of u, and `term` holds the next one.
spec fn is_exp_sum(u: Interval, sum: Interval, term: Interval, n: Int) -> Bool {
  under = u.one().power(n) * factorial(n)
  sum.places == u.places
    and term.places == u.places
    and 0 <= u.least() <= u.most() <= u.one()
    and sum.least() * last_place(u.places) <= low_point(u).exp_series(n)
    and high_point(u).exp_series(n) <= sum.most() * last_place(u.places)
    and term.least() * under <= u.least().power(n) * u.one()
    and u.most().power(n) * u.one() <= term.most() * under
    and has_shrunk(term, n - 1)
    and u.one() <= sum.least() <= sum.most() <= 3 * u.one() - 2 * big.power(2, u.places - n + 1)
    and (n > 1 or term.most() == u.most())
}

proof fn exp_sum_starts(u: Interval, sum: Interval) {
  require 0 <= u.least() <= u.most() <= u.one()
  require sum.places == u.places, sum.least() == u.one(), sum.most() == u.one()
  claim is_exp_sum(u, sum, u, 1)

  prove u.one().power(1) == u.one() and factorial(1) == 1
  prove u.least().power(1) == u.least() and u.most().power(1) == u.most()
}

proof fn exp_sum_goes_on(u: Interval, sum: Interval, term: Interval, n: Int) {
  require 0 < n < 1 << 62, is_exp_sum(u, sum, term, n), term.most() > 1
  claim is_exp_sum(u, sum.add(term), term.mul(u).div_int(n + 1), n + 1)

  (product, one, under) = (term.mul(u), u.one(), u.one().power(n) * factorial(n))
  next = product.div_int(n + 1)
  low_end_holds(low_point(u), n, factorial(n), term)
  high_end_holds(high_point(u), n, factorial(n), term)
  product_grows(1, 1, one.power(n), factorial(n))
  scaling_keeps_order(sum.add(term).most(), sum.most() + term.most(), last_place(u.places))
  prove high_point(u).exp_series(n + 1) <= sum.add(term).most() * last_place(u.places)
  prove sum.add(term).least() * last_place(u.places) <= low_point(u).exp_series(n + 1)
  prove one.power(n + 1) * factorial(n + 1) == under * one * (n + 1)

  prove next.least() * under * one * (n + 1) <= u.least().power(n + 1) * one by {
    mul_monotonic(next.least() * (n + 1), product.least(), one)
    mul_monotonic(next.least() * (n + 1) * one, term.least() * u.least(), under)
    mul_monotonic(term.least() * under, u.least().power(n) * one, u.least())
  }

  prove u.most().power(n + 1) * one <= next.most() * under * one * (n + 1) by {
    mul_monotonic(product.most(), next.most() * (n + 1), one)
    mul_monotonic(term.most() * u.most(), next.most() * (n + 1) * one, under)
    mul_monotonic(u.most().power(n) * one, term.most() * under, u.most())
  }

  prove has_shrunk(next, n) by {
    product_grows(term.least(), u.least(), term.most(), u.most())
    mul_monotonic(u.most(), one, term.most())
    scaling_keeps_order(product.least(), product.most(), one)
    scaling_keeps_order(product.most() - 1, term.most(), one)
    scaling_keeps_order(next.least(), next.most(), n + 1)
    scaling_keeps_order(0, next.most() - 1, n - 1)
  }
}

// No term is much wider than u, since each division takes off more than the product adds.
spec fn is_narrow_sum(u: Interval, sum: Interval, term: Interval, n: Int) -> Bool {
  term.width() <= u.width() + 6 and sum.width() <= (n - 1) * (u.width() + 6)
}

proof fn exp_sum_stays_narrow(u: Interval, sum: Interval, term: Interval, n: Int) {
  require 0 < n < 1 << 62, is_exp_sum(u, sum, term, n), is_narrow_sum(u, sum, term, n)
  claim is_narrow_sum(u, sum.add(term), term.mul(u).div_int(n + 1), n + 1)

  product = term.mul(u)
  next = product.div_int(n + 1)
  product_is_narrow(product, term, u)
  scaling_keeps_order(next.width() - 2, u.width() + 4, n + 1)
}

proof fn exp_sum_ends(u: Interval, sum: Interval, term: Interval, n: Int) {
  require is_exp_sum(u, sum, term, n), term.most() <= 1, u.places >= min_places

  spec (place, spare) = (last_place(u.places), slack(u.places))
  spec most = sum.most() + 2 * term.most()

  claim ln_of(sum.least(), u.one(), u.places) <= u.least() * place + spare
  claim ln_of(most, u.one(), u.places) >= u.most() * place - spare

  (low, high, one) = (low_point(u), high_point(u), u.one())
  big.power_of_two_is_monotonic(1, u.places)
  taylor.exp_series_brackets(low, n, 1 << 200)
  taylor.exp_series_brackets(high, n, 1 << 200)
  product_grows(u.least(), 2 * n + 16, one, 1 << 60)
  product_grows(u.most(), 2 * n + 16, one, 1 << 60)

  ln_grows(sum.least() * place, low.exp_series(n), low.grain)
  ln_of_ratio(sum.least() * place, low.grain, sum.least(), one, low.grain)

  high_end_holds(high, n, factorial(n), term)
  ln_grows(high.exp_series_and_tail(n), most * place, high.grain)
  ln_of_ratio(most * place, high.grain, most, one, high.grain)
}

proof fn term_is_held(s: Point, term: Interval, power: Interval, n: Int) {
  require n >= 1, s.grain == grain(term.places), power.places == term.places
  require power.holds(s.top.power(n), s.bottom.power(n))
  require is_floor(term.least(), power.least(), n), is_ceiling(term.most(), power.most(), n)
  claim holds_units(term, s.term(n, n))

  low_end_holds(s, n, n, term)
  high_end_holds(s, n, n, term)
}

proof fn low_end_holds(s: Point, n: Int, divisor: Int, term: Interval) {
  require divisor >= 1, s.grain == grain(term.places)
  require term.least() * s.bottom.power(n) * divisor <= s.top.power(n) * term.one()
  claim term.least() * last_place(term.places) <= s.term(n, divisor)

  (place, under) = (last_place(term.places), s.bottom.power(n) * divisor)
  taylor.term_is_floor(s, n, divisor)
  mul_monotonic(term.least() * under, s.top.power(n) * term.one(), place)
}

proof fn high_end_holds(s: Point, n: Int, divisor: Int, term: Interval) {
  require divisor >= 1, s.grain == grain(term.places)
  require s.top.power(n) * term.one() <= term.most() * s.bottom.power(n) * divisor
  claim s.term(n, divisor) <= term.most() * last_place(term.places)

  (place, under) = (last_place(term.places), s.bottom.power(n) * divisor)
  taylor.term_is_floor(s, n, divisor)
  mul_monotonic(s.top.power(n) * term.one(), term.most() * under, place)
}

pub proof fn product_holds(
  product: Interval,
  a: Interval,
  a_top: Int,
  a_bottom: Int,
  b: Interval,
  b_top: Int,
  b_bottom: Int,
) {
  require is_product(product, a, b), a.least() >= 0, b.least() >= 0
  require a.holds(a_top, a_bottom), b.holds(b_top, b_bottom)
  claim product.holds(a_top * b_top, a_bottom * b_bottom) and 0 <= product.least() <= product.most()

  (one, top, bottom) = (a.one(), a_top * b_top, a_bottom * b_bottom)
  product_grows(a.least() * a_bottom, b.least() * b_bottom, a_top * one, b_top * one)
  product_grows(a_top * one, b_top * one, a.most() * a_bottom, b.most() * b_bottom)
  mul_monotonic(product.least() * one, a.least() * b.least(), bottom)
  mul_monotonic(a.most() * b.most(), product.most() * one, bottom)
  scaling_keeps_order(product.least() * bottom, top * one, one)
  scaling_keeps_order(top * one, product.most() * bottom, one)
}

pub proof fn product_is_narrow(product: Interval, a: Interval, b: Interval) {
  require is_product(product, a, b), a.width() >= 0, b.width() >= 0
  require a.least() <= a.one(), b.most() <= a.one()
  claim product.width() <= a.width() + b.width() + 1

  // Before rounding, the width is a.width() * b.most() + a.least() * b.width().
  mul_monotonic(b.most(), a.one(), a.width())
  mul_monotonic(a.least(), a.one(), b.width())
}
