// Compares x^y with a number directly, by writing y as ±n / q in terms of the caller's choosing.

part of true_power

// Compares (over / under)^n with (number / unit)^q.
spec fn order_of_powers(over: Int, under: Int, n: Int, number: Int, unit: Int, q: Int) -> Int {
  order(over.power(n) * unit.power(q), number.power(q) * under.power(n))
}

proof fn common_factor(over: Int, under: Int, n: Int, number: Int, unit: Int, q: Int, factor: Int) {
  require over >= 1, under >= 1, n >= 0, number >= 0, unit >= 1, q >= 0, factor >= 1
  claim order_of_powers(over, under, n * factor, number, unit, q * factor)
    == order_of_powers(over, under, n, number, unit, q)

  (left, right) = (over.power(n) * unit.power(q), number.power(q) * under.power(n))
  power_of_power(over, n, factor)
  power_of_product(over.power(n), unit.power(q), factor)
  power_of_product(number.power(q), under.power(n), factor)
  if left < right { powers_keep_order(left, right, factor) }
  if right < left { powers_keep_order(right, left, factor) }
}

// If y is ±n / q, the qth powers are enough to compare.
proof fn compare_by_fraction(x: Int, y: Ratio, n: Int, q: Int, number: Int, unit: Int) {
  require x >= 1, n >= 0, q >= 1, number >= 0, unit >= 1, y.top.abs() * q == n * y.bottom

  spec over = if y.top >= 0 { x } else { unit }
  spec under = if y.top >= 0 { unit } else { x }

  claim compare_root(x, y, number, unit) == order_of_powers(over, under, n, number, unit, q)

  common_factor(over, under, y.top.abs(), number, unit, y.bottom, q)
  common_factor(over, under, n, number, unit, q, y.bottom)
}

// The same for x = base * 2^twos and number = digits * 2^scale, with the twos gathered.
pub proof fn compare_by_digits(
  base: Int,
  twos: Int,
  y: Ratio,
  n: Int,
  q: Int,
  digits: Int,
  scale: Int,
) {
  require base >= 1, twos >= -225, digits >= 0, scale >= -225
  require n >= 0, q >= 1, y.top.abs() * q == n * y.bottom

  spec found = compare_power(base << (225 + twos), y, digits << (225 + scale))
  spec (x_twos, number_twos) = ((225 + twos) * n, (225 + scale) * q)

  claim x_twos >= 0
    and number_twos >= 0
    and found
      == if y.top >= 0 {
        order(base.power(n) << (x_twos + 225 * q), digits.power(q) << (number_twos + 225 * n))
      } else {
        order(1 << (225 * (n + q)), (digits.power(q) * base.power(n)) << (number_twos + x_twos))
      }

  (x, number) = (base << (225 + twos), digits << (225 + scale))
  compare_by_fraction(x, y, n, q, number, one())
  power_of_shift(digits, 225 + scale, q)
  power_of_shift(1, 225, n)
  power_of_shift(1, 225, q)
  shift_of_sum(x_twos, 225 * q)
  shift_of_sum(number_twos, 225 * n)
  shift_of_sum(225 * n, 225 * q)
  shift_of_sum(number_twos, x_twos)
  prove one().power(n) == 1 << (225 * n) and one().power(q) == 1 << (225 * q) by { power_of_one(n) }

  prove x.power(n) * one().power(q) == base.power(n) << (x_twos + 225 * q)
  prove number.power(q) * one().power(n) == digits.power(q) << (number_twos + 225 * n)
  prove number.power(q) * x.power(n) == (digits.power(q) * base.power(n)) << (number_twos + x_twos)
}
