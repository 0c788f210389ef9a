// Lemmas about the true power. Its definition can be read without them.

part of true_power

// Every power has such a number, so a law about it always says something.
pub spec fn power_of(x: Int, y: Ratio) -> Int {
  opaque

  require x >= 1
  claim is_power(x, y, result)

  limit = x.power(y.top.abs()) * one().power(y.top.abs()) * one() + 1
  proof power_has_limits(x, y, one(), limit)
  prove compare_power(x, y, 0) > 0 by { unfold compare_power(x, y, 0) }
  prove compare_power(x, y, limit) < 0 by { unfold compare_power(x, y, limit) }
  floor = whole_part(x, y, limit)
  proof orders_agree(x, y, max(floor - 1, 0), floor)
  proof orders_agree(x, y, floor + 1, floor + 2)
  if compare_power(x, y, floor) == 0 or floor % 2 == 1 { floor } else { floor + 1 }
}

spec fn whole_part(x: Int, y: Ratio, limit: Int) -> Int {
  require limit >= 0, compare_power(x, y, 0) > 0, compare_power(x, y, limit) < 0
  decreases limit
  claim result >= 0 and compare_power(x, y, result) >= 0 and compare_power(x, y, result + 1) < 0

  if compare_power(x, y, limit - 1) >= 0 { limit - 1 } else { whole_part(x, y, limit - 1) }
}

proof fn power_has_limits(x: Int, y: Ratio, unit: Int, limit: Int) {
  require x >= 1, unit >= 1, limit == x.power(y.top.abs()) * unit.power(y.top.abs()) * unit + 1
  claim limit >= 1 and compare_root(x, y, 0, unit) > 0 and compare_root(x, y, limit, unit) < 0

  (a, b, scale) = (x.power(y.top.abs()), unit.power(y.top.abs()), unit.power(y.bottom))
  powers_keep_order(a * b * unit, limit, y.bottom)
  power_of_product(a * b, unit, y.bottom)
  mul_monotonic(a * b, (a * b).power(y.bottom), scale)
}

// The number is on the same side of each boundary as the power is.
pub proof fn same_side(x: Int, y: Ratio, number: Int, boundary: Int) {
  require x >= 1, is_power(x, y, number), boundary >= 0, boundary % 2 == 0
  claim (compare_power(x, y, boundary) > 0) == (number > boundary)
  claim (compare_power(x, y, boundary) < 0) == (number < boundary)

  orders_agree(x, y, number, boundary)
  orders_agree(x, y, number - 1, boundary)
  orders_agree(x, y, number + 1, boundary)
}

// Equal fractions have the same power.
pub proof fn equal_ratios_have_one_power(x: Int, a: Ratio, b: Ratio) {
  require x >= 1, a.top * b.bottom == b.top * a.bottom
  claim power_of(x, a) == power_of(x, b)

  (first, second) = (power_of(x, a), power_of(x, b))
  equal_ratios_agree(x, a, b, first - 1)
  equal_ratios_agree(x, a, b, first)
  equal_ratios_agree(x, a, b, first + 1)
  if first != second {
    (low, high) = (min(first, second), max(first, second))
    even = low + low % 2
    same_side(x, b, low, even)
    same_side(x, b, high, even)
  }
}

pub proof fn orders_agree(x: Int, y: Ratio, a: Int, b: Int) {
  require x >= 1, a >= 0, b >= 0
  claim if a < b { compare_power(x, y, a) > 0 or compare_power(x, y, b) < 0 }
  claim if b < a { compare_power(x, y, b) > 0 or compare_power(x, y, a) < 0 }

  if a < b { roots_agree(x, y, a, b, one()) }
  if b < a { roots_agree(x, y, b, a, one()) }
}

proof fn roots_agree(x: Int, y: Ratio, low: Int, high: Int, unit: Int) {
  require x >= 1, 0 <= low < high, unit >= 1
  claim compare_root(x, y, low, unit) > 0 or compare_root(x, y, high, unit) < 0

  powers_keep_order(low, high, y.bottom)
}

proof fn compare_first_power(x: Int, y: Ratio, number: Int, unit: Int) {
  require x >= 0, y.top == y.bottom, number >= 0, unit >= 1
  claim compare_root(x, y, number, unit) == order(x, number)

  if x != number { powers_keep_order(min(x, number), max(x, number), y.bottom) }
}

// This fraction of n, as a count of 2^-225 that's rounded down. It's exact for a float. The error
// bounds are in these terms, so that few of them have to multiply by a denominator.
pub spec fn Ratio.times(self, n: Int) -> Int {
  opaque

  claim result * @bottom <= (@top * n) << 225 < (result + 1) * @bottom

  ((@top * n) << 225).floor_div(@bottom)
}

pub spec fn Ratio.units(self) -> Int { @times(1) }

pub proof fn times_is_close(y: Ratio, a: Int, b: Int, most_y: Int, most_gap: Int) {
  require y.units().abs() <= most_y, (a - b).abs() <= most_gap
  claim (y.times(a) - y.times(b)).abs() <= (most_y + 1) * most_gap + 1

  product_is_bounded(y.top << 225, a - b, (most_y + 1) * y.bottom, most_gap)
  scaling_keeps_order(y.times(a) - y.times(b) - 1, (most_y + 1) * most_gap, y.bottom)
}

proof fn top_is_bounded(y: Ratio, most: Int) {
  require y.units().abs() <= most
  claim y.top.abs() << 225 <= (most + 1) * y.bottom
}

// If y ln x and the number's logarithm differ by more than their rounding, they give the order.
pub proof fn logarithms_give_order(x: Int, y: Ratio, number: Int, grain: Int) {
  require x >= 1, number >= 1, grain >= 1

  spec start = ln(one(), grain)
  spec gap = y.times(ln(x, grain) - start) - one() * (ln(number, grain) - start)

  claim if gap > y.units().abs() + 3 * one() { compare_power(x, y, number) > 0 }
  claim if -gap > y.units().abs() + 3 * one() { compare_power(x, y, number) < 0 }

  logarithms_order_roots(x, y, number, one(), grain)
}

// If they differ by little enough, the power is near the number.
pub proof fn logarithms_give_nearness(
  x: Int,
  y: Ratio,
  number: Int,
  limit: Int,
  parts: Int,
  grain: Int,
) {
  require x >= 1, number >= 1, parts >= 2, grain >= 1, limit * (parts + 1) <= grain

  spec start = ln(one(), grain)
  spec gap = y.times(ln(x, grain) - start) - one() * (ln(number, grain) - start)

  require gap.abs() + 2 * y.units().abs() + 7 * one() <= one() * limit

  claim is_within(x, y, number, parts)

  one_part_counts(limit, parts, grain)
  logarithms_order_share(x, y, number, parts - 1, parts, grain)
  logarithms_order_share(x, y, number, parts + 1, parts, grain)
}

proof fn one_part_counts(limit: Int, parts: Int, grain: Int) {
  require limit >= 1, parts >= 2, limit * (parts + 1) <= grain
  claim limit <= ln(parts, grain) - ln(parts - 1, grain) + 1
  claim limit <= ln(parts + 1, grain) - ln(parts, grain) + 1

  ln_slope(parts - 1, parts, grain)
  ln_slope(parts, parts + 1, grain)
}

// Compares x^y with number * share / parts.
proof fn logarithms_order_share(x: Int, y: Ratio, number: Int, share: Int, parts: Int, grain: Int) {
  require x >= 1, number >= 1, share >= 1, parts >= 1, grain >= 1

  spec start = ln(one(), grain)
  spec gap = y.times(ln(x, grain) - start)
    - one() * (ln(number, grain) - start + ln(share, grain) - ln(parts, grain))
  spec side = compare_root(x * parts, y, number * share, one() * parts)

  claim if gap > 2 * y.units().abs() + 5 * one() { side > 0 }
  claim if -gap > 2 * y.units().abs() + 5 * one() { side < 0 }

  fine_start = ln(one() * parts, grain)
  ln_x = ln(x * parts, grain) - fine_start
  fine_gap = y.times(ln_x) - one() * (ln(number * share, grain) - fine_start)
  prove (fine_gap - gap).abs() <= y.units().abs() + one() + 2 by {
    ln_of_product(one(), parts, grain)
    times_is_close(y, ln_x, ln(x, grain) - start, y.units().abs(), 1)
  }

  logarithms_order_roots(x * parts, y, number * share, one() * parts, grain)
}

proof fn logarithms_order_roots(x: Int, y: Ratio, number: Int, unit: Int, grain: Int) {
  require x >= 1, number >= 1, unit >= 1, grain >= 1

  spec start = ln(unit, grain)
  spec gap = y.times(ln(x, grain) - start) - one() * (ln(number, grain) - start)

  claim if gap > y.units().abs() + 3 * one() { compare_root(x, y, number, unit) > 0 }
  claim if -gap > y.units().abs() + 3 * one() { compare_root(x, y, number, unit) < 0 }

  gap_scales(y, ln(x, grain) - start, ln(number, grain) - start)
  if y.top >= 0 {
    products_have_order(x, unit, number, y.top, y.bottom, unit, grain)
  } else {
    products_have_order(unit, x, number, -y.top, y.bottom, unit, grain)
  }
}

proof fn gap_scales(y: Ratio, a: Int, b: Int) {
  spec (gap, least) = (y.times(a) - one() * b, y.units().abs() + 3 * one())

  claim if gap > least { y.top * a - y.bottom * b > y.top.abs() + y.bottom + 1 }
  claim if -gap > least { y.bottom * b - y.top * a > y.top.abs() + y.bottom + 1 }

  top_is_bounded(y, y.units().abs())
  scaling_keeps_order(least, gap, y.bottom)
}

proof fn products_have_order(
  over: Int,
  under: Int,
  number: Int,
  n: Int,
  q: Int,
  unit: Int,
  grain: Int,
) {
  require over >= 1, under >= 1, number >= 1, n >= 0, q >= 1, unit >= 1, grain >= 1

  spec (left, right) = (over.power(n) * unit.power(q), number.power(q) * under.power(n))
  spec gap = n * (ln(over, grain) - ln(under, grain)) - q * (ln(number, grain) - ln(unit, grain))

  claim if gap > n + q + 1 { left > right }
  claim if -gap > n + q + 1 { left < right }

  ln_of_power(over, n, grain)
  ln_of_product(over.power(n), unit.power(q), grain)
  ln_of_product(number.power(q), under.power(n), grain)
  ln_grows(min(left, right), max(left, right), grain)
}

// The logarithm of (digits / 2^places) * 2^exponent, as a count of 2^-225.
pub proof fn ln_of_units(digits: Int, places: Int, exponent: Int, grain: Int) {
  require digits >= 1, 0 <= places <= 225 + exponent, exponent <= 225, grain >= 1

  spec number = digits << (225 - places + exponent)
  spec sum = ln(digits, grain) - ln(1 << places, grain) + exponent * ln(2, grain)

  claim number >= 1 and (ln(number, grain) - ln(one(), grain) - sum).abs() <= 1000

  twos = 225 - places + exponent
  product_grows(1, 1, digits, 1 << twos)
  ln_of_product(digits, 1 << twos, grain)
  ln_of_twos(225, grain)
}

pub proof fn ln_of_twos(count: Int, grain: Int) {
  require count >= 0, grain >= 1
  claim 0 <= ln(1 << count, grain) - count * ln(2, grain) <= count

  shift_is_power(count)
  ln_of_power(2, count, grain)
}
