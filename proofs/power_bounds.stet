// What it means for x^y to be in a range, and how logarithms show that it is. The estimates' error
// bounds rest on these.

part of true_power

// x^y is from 2^-161 to 2^161, which goes well past both ends of the floats.
pub spec fn is_moderate(x: Int, y: Ratio) -> Bool {
  compare_power(x, y, 1 << (225 - 161)) >= 0 and compare_power(x, y, 1 << (225 + 161)) <= 0
}

// x^y is from number * (1 - 1/parts) to number * (1 + 1/parts). Those ends are whole counts of a
// unit that's `parts` times finer.
pub spec fn is_within(x: Int, y: Ratio, number: Int, parts: Int) -> Bool {
  opaque

  parts >= 1
    and compare_root(x * parts, y, number * (parts - 1), one() * parts) >= 0
    and compare_root(x * parts, y, number * (parts + 1), one() * parts) <= 0
}

// For example, with a y of 1 that's just a limit on how far x is from the number.
pub proof fn first_power_is_within(x: Int, number: Int, parts: Int) {
  require x >= 1, number >= 1, parts >= 1
  claim is_within(x, ratio_of(one()), number, parts) == ((x - number).abs() * parts <= number)

  compare_first_power(x * parts, ratio_of(one()), number * (parts - 1), one() * parts)
  compare_first_power(x * parts, ratio_of(one()), number * (parts + 1), one() * parts)
}

proof fn compare_first_power(x: Int, y: Ratio, number: Int, unit: Int) {
  require x >= 0, y.top == y.bottom, number >= 0, unit >= 1
  claim compare_root(x, y, number, unit) == order(x, number)

  if x != number { powers_keep_order(min(x, number), max(x, number), y.bottom) }
}

// This fraction of n, as a count of 2^-225 that's rounded down. It's exact for a float. The error
// bounds are in these terms, so that few of them have to multiply by a denominator.
pub spec fn Ratio.times(self, n: Int) -> Int {
  opaque

  claim result * @bottom <= (@top * n) << 225 < (result + 1) * @bottom

  ((@top * n) << 225).floor_div(@bottom)
}

pub spec fn Ratio.units(self) -> Int { @times(1) }

pub proof fn times_is_close(y: Ratio, a: Int, b: Int, most_y: Int, most_gap: Int) {
  require y.units().abs() <= most_y, (a - b).abs() <= most_gap
  claim (y.times(a) - y.times(b)).abs() <= (most_y + 1) * most_gap + 1

  product_is_bounded(y.top << 225, a - b, (most_y + 1) * y.bottom, most_gap)
  scaling_keeps_order(y.times(a) - y.times(b) - 1, (most_y + 1) * most_gap, y.bottom)
}

proof fn top_is_bounded(y: Ratio, most: Int) {
  require y.units().abs() <= most
  claim y.top.abs() << 225 <= (most + 1) * y.bottom
}

// If y ln x and the number's logarithm differ by more than their rounding, they give the order.
pub proof fn logarithms_give_order(x: Int, y: Ratio, number: Int, grain: Int) {
  require x >= 1, number >= 1, grain >= 1

  spec start = ln(one(), grain)
  spec gap = y.times(ln(x, grain) - start) - one() * (ln(number, grain) - start)

  claim if gap > y.units().abs() + 3 * one() { compare_power(x, y, number) > 0 }
  claim if -gap > y.units().abs() + 3 * one() { compare_power(x, y, number) < 0 }

  logarithms_order_roots(x, y, number, one(), grain)
}

// If they differ by little enough, the power is near the number.
pub proof fn logarithms_give_nearness(
  x: Int,
  y: Ratio,
  number: Int,
  limit: Int,
  parts: Int,
  grain: Int,
) {
  require x >= 1, number >= 1, parts >= 2, grain >= 1, limit * (parts + 1) <= grain

  spec start = ln(one(), grain)
  spec gap = y.times(ln(x, grain) - start) - one() * (ln(number, grain) - start)

  require gap.abs() + 2 * y.units().abs() + 7 * one() <= one() * limit

  claim is_within(x, y, number, parts)

  one_part_counts(limit, parts, grain)
  logarithms_order_share(x, y, number, parts - 1, parts, grain)
  logarithms_order_share(x, y, number, parts + 1, parts, grain)
}

proof fn one_part_counts(limit: Int, parts: Int, grain: Int) {
  require limit >= 1, parts >= 2, limit * (parts + 1) <= grain
  claim limit <= ln(parts, grain) - ln(parts - 1, grain) + 1
  claim limit <= ln(parts + 1, grain) - ln(parts, grain) + 1

  ln_slope(parts - 1, parts, grain)
  ln_slope(parts, parts + 1, grain)
}

// Compares x^y with number * share / parts.
proof fn logarithms_order_share(x: Int, y: Ratio, number: Int, share: Int, parts: Int, grain: Int) {
  require x >= 1, number >= 1, share >= 1, parts >= 1, grain >= 1

  spec start = ln(one(), grain)
  spec gap = y.times(ln(x, grain) - start)
    - one() * (ln(number, grain) - start + ln(share, grain) - ln(parts, grain))
  spec side = compare_root(x * parts, y, number * share, one() * parts)

  claim if gap > 2 * y.units().abs() + 5 * one() { side > 0 }
  claim if -gap > 2 * y.units().abs() + 5 * one() { side < 0 }

  fine_start = ln(one() * parts, grain)
  ln_x = ln(x * parts, grain) - fine_start
  fine_gap = y.times(ln_x) - one() * (ln(number * share, grain) - fine_start)
  prove (fine_gap - gap).abs() <= y.units().abs() + one() + 2 by {
    ln_of_product(one(), parts, grain)
    times_is_close(y, ln_x, ln(x, grain) - start, y.units().abs(), 1)
  }

  logarithms_order_roots(x * parts, y, number * share, one() * parts, grain)
}

proof fn logarithms_order_roots(x: Int, y: Ratio, number: Int, unit: Int, grain: Int) {
  require x >= 1, number >= 1, unit >= 1, grain >= 1

  spec start = ln(unit, grain)
  spec gap = y.times(ln(x, grain) - start) - one() * (ln(number, grain) - start)

  claim if gap > y.units().abs() + 3 * one() { compare_root(x, y, number, unit) > 0 }
  claim if -gap > y.units().abs() + 3 * one() { compare_root(x, y, number, unit) < 0 }

  gap_scales(y, ln(x, grain) - start, ln(number, grain) - start)
  if y.top >= 0 {
    products_have_order(x, unit, number, y.top, y.bottom, unit, grain)
  } else {
    products_have_order(unit, x, number, -y.top, y.bottom, unit, grain)
  }
}

proof fn gap_scales(y: Ratio, a: Int, b: Int) {
  spec (gap, least) = (y.times(a) - one() * b, y.units().abs() + 3 * one())

  claim if gap > least { y.top * a - y.bottom * b > y.top.abs() + y.bottom + 1 }
  claim if -gap > least { y.bottom * b - y.top * a > y.top.abs() + y.bottom + 1 }

  top_is_bounded(y, y.units().abs())
  scaling_keeps_order(least, gap, y.bottom)
}

proof fn products_have_order(
  over: Int,
  under: Int,
  number: Int,
  n: Int,
  q: Int,
  unit: Int,
  grain: Int,
) {
  require over >= 1, under >= 1, number >= 1, n >= 0, q >= 1, unit >= 1, grain >= 1

  spec (left, right) = (over.power(n) * unit.power(q), number.power(q) * under.power(n))
  spec gap = n * (ln(over, grain) - ln(under, grain)) - q * (ln(number, grain) - ln(unit, grain))

  claim if gap > n + q + 1 { left > right }
  claim if -gap > n + q + 1 { left < right }

  ln_of_power(over, n, grain)
  ln_of_product(over.power(n), unit.power(q), grain)
  ln_of_product(number.power(q), under.power(n), grain)
  ln_grows(min(left, right), max(left, right), grain)
}

// The logarithm of (digits / 2^places) * 2^exponent, as a count of 2^-225.
pub proof fn ln_of_units(digits: Int, places: Int, exponent: Int, grain: Int) {
  require digits >= 1, 0 <= places <= 225 + exponent, exponent <= 225, grain >= 1

  spec number = digits << (225 - places + exponent)
  spec sum = ln(digits, grain) - ln(1 << places, grain) + exponent * ln(2, grain)

  claim number >= 1 and (ln(number, grain) - ln(one(), grain) - sum).abs() <= 1000

  twos = 225 - places + exponent
  product_grows(1, 1, digits, 1 << twos)
  ln_of_product(digits, 1 << twos, grain)
  ln_of_twos(225, grain)
}

pub proof fn ln_of_twos(count: Int, grain: Int) {
  require count >= 0, grain >= 1
  claim 0 <= ln(1 << count, grain) - count * ln(2, grain) <= count

  shift_is_power(count)
  ln_of_power(2, count, grain)
}
