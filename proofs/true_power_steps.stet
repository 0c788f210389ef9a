// Lemmas about the true power, for any y. Its definition can be read without them.

part of true_power

// Finds the number for `power_of`, by counting down from a limit that no power reaches.
spec fn find_power(x: Int, y: Ratio) -> Int {
  opaque

  require x >= 1
  claim is_power(x, y, result)

  limit = x.power(y.top.abs()) * one().power(y.top.abs()) * one() + 1
  proof power_has_limits(x, y, one(), limit)
  prove compare_power(x, y, 0) > 0 by { unfold compare_power(x, y, 0) }
  prove compare_power(x, y, limit) < 0 by { unfold compare_power(x, y, limit) }
  floor = whole_part(x, y, limit)
  proof orders_agree(x, y, max(floor - 1, 0), floor)
  proof orders_agree(x, y, floor + 1, floor + 2)
  if compare_power(x, y, floor) == 0 or floor % 2 == 1 { floor } else { floor + 1 }
}

spec fn whole_part(x: Int, y: Ratio, limit: Int) -> Int {
  require limit >= 0, compare_power(x, y, 0) > 0, compare_power(x, y, limit) < 0
  decreases limit
  claim result >= 0 and compare_power(x, y, result) >= 0 and compare_power(x, y, result + 1) < 0

  if compare_power(x, y, limit - 1) >= 0 { limit - 1 } else { whole_part(x, y, limit - 1) }
}

proof fn power_has_limits(x: Int, y: Ratio, unit: Int, limit: Int) {
  require x >= 1, unit >= 1, limit == x.power(y.top.abs()) * unit.power(y.top.abs()) * unit + 1
  claim limit >= 1 and compare_root(x, y, 0, unit) > 0 and compare_root(x, y, limit, unit) < 0

  (a, b, scale) = (x.power(y.top.abs()), unit.power(y.top.abs()), unit.power(y.bottom))
  powers_keep_order(a * b * unit, limit, y.bottom)
  power_of_product(a * b, unit, y.bottom)
  mul_monotonic(a * b, (a * b).power(y.bottom), scale)
}

// The number is on the same side of each boundary as the power is.
pub proof fn same_side(x: Int, y: Ratio, number: Int, boundary: Int) {
  require x >= 1, is_power(x, y, number), boundary >= 0, boundary % 2 == 0
  claim (compare_power(x, y, boundary) > 0) == (number > boundary)
  claim (compare_power(x, y, boundary) < 0) == (number < boundary)

  orders_agree(x, y, number, boundary)
  orders_agree(x, y, number - 1, boundary)
  orders_agree(x, y, number + 1, boundary)
}

// A power that's a whole count is its own number.
pub proof fn exact_power(x: Int, y: Ratio, number: Int) {
  require x >= 1, number >= 0, compare_power(x, y, number) == 0
  claim power_of(x, y) == number

  orders_agree(x, y, power_of(x, y), number)
  orders_agree(x, y, power_of(x, y) - 1, number)
  orders_agree(x, y, power_of(x, y) + 1, number)
}

// Only a fraction's value matters.
pub proof fn equal_ratios_agree(x: Int, a: Ratio, b: Ratio, number: Int) {
  require x >= 1, number >= 0, a.top * b.bottom == b.top * a.bottom
  claim compare_power(x, a, number) == compare_power(x, b, number)

  compare_by_fraction(x, a, b.top.abs(), b.bottom, number, one())
}

// Equal fractions have the same power.
pub proof fn equal_ratios_have_one_power(x: Int, a: Ratio, b: Ratio) {
  require x >= 1, a.top * b.bottom == b.top * a.bottom
  claim power_of(x, a) == power_of(x, b)

  (first, second) = (power_of(x, a), power_of(x, b))
  equal_ratios_agree(x, a, b, first - 1)
  equal_ratios_agree(x, a, b, first)
  equal_ratios_agree(x, a, b, first + 1)
  if first != second {
    (low, high) = (min(first, second), max(first, second))
    even = low + low % 2
    same_side(x, b, low, even)
    same_side(x, b, high, even)
  }
}

pub proof fn orders_agree(x: Int, y: Ratio, a: Int, b: Int) {
  require x >= 1, a >= 0, b >= 0
  claim if a < b { compare_power(x, y, a) > 0 or compare_power(x, y, b) < 0 }
  claim if b < a { compare_power(x, y, b) > 0 or compare_power(x, y, a) < 0 }

  if a < b { roots_agree(x, y, a, b, one()) }
  if b < a { roots_agree(x, y, b, a, one()) }
}

proof fn roots_agree(x: Int, y: Ratio, low: Int, high: Int, unit: Int) {
  require x >= 1, 0 <= low < high, unit >= 1
  claim compare_root(x, y, low, unit) > 0 or compare_root(x, y, high, unit) < 0

  powers_keep_order(low, high, y.bottom)
}

// However small y is, x^y is on the side of 1 that x is, or the other if y is below zero.
pub proof fn side_of_one(x: Int, y: Ratio) {
  require x >= 1
  claim compare_power(x, y, one()) == order(x, one()) * order(y.top, 0)

  side_of_unit(x, y, one())
}

proof fn side_of_unit(x: Int, y: Ratio, unit: Int) {
  require x >= 1, unit >= 1
  claim compare_root(x, y, unit, unit) == order(x, unit) * order(y.top, 0)

  n = y.top.abs()
  if x != unit and n > 0 { powers_keep_order(min(x, unit), max(x, unit), n) }
}

// If x is root^k, x^y is root^(ky).
pub proof fn power_of_root(x: Int, root: Int, k: Int, y: Ratio, number: Int) {
  require x >= 1, root >= 1, k >= 1, root.power(k) * one() == x * one().power(k)
  claim compare_power(x, y, number) == compare_power(root, Ratio { ..y, top: k * y.top }, number)

  same_by_root(x, root, k, y, number, one())
}

proof fn same_by_root(x: Int, root: Int, k: Int, y: Ratio, number: Int, unit: Int) {
  spec multiple = Ratio { ..y, top: k * y.top }

  require x >= 1, root >= 1, k >= 1, unit >= 1, root.power(k) * unit == x * unit.power(k)

  claim compare_root(x, y, number, unit) == compare_root(root, multiple, number, unit)

  n = y.top.abs()
  power_of_power(root, k, n)
  power_of_product(root.power(k), unit, n)
  power_of_product(x, unit.power(k), n)
  (left, right) = (unit.power(y.bottom), number.power(y.bottom))
  if y.top >= 0 {
    equal_shares_agree(x.power(n), unit.power(n), root.power(k * n), unit.power(k * n), left, right)
  } else {
    equal_shares_agree(unit.power(n), x.power(n), unit.power(k * n), root.power(k * n), left, right)
  }
}
