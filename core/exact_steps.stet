// Why core/exact.stet finds every power that's a boundary, and no other.

part of exact

// An `every` over plain Ints would stop at 64 bits.
spec data Number { units: Int } where units >= 0

spec fn signed(y: ExponentY, size: Int) -> Int {
  if y.is_negative() { -size } else { size }
}

spec fn signed_ratio(y: ExponentY, size: Ratio) -> Ratio {
  Ratio { ..size, top: signed(y, size.top) }
}

// n * 2^twos
spec fn shifted(n: Int, twos: Int) -> Ratio { ratio_of(n << max(225 + twos, 0)) }

// x^y is (odd * 2^twos)^±size.
spec fn is_same_power(x: Unpacked, y: ExponentY, odd: Int, twos: Int, size: Ratio) -> Bool {
  0 < odd < 1 << 24 and odd % 2 == 1 and -200 <= twos <= 200 and every number: Number {
    compare_power(x.units(), y.ratio(), number.units)
      == compare_power(odd << (225 + twos), signed_ratio(y, size), number.units)
  }
}

// The power is x^y, and if there's none, x^y isn't a boundary.
spec fn is_whole_form(found: WholePower?, x: Unpacked, y: ExponentY) -> Bool {
  power = found else return is_no_boundary(x.units(), y.ratio())
  is_same_power(x, y, power.odd, power.twos, shifted(power.count, 0))
}

proof fn root_is_needed(
  x: Unpacked,
  y: ExponentY,
  odd: Int,
  twos: Int,
  n: Int,
  y_twos: Int,
  root: Int,
) {
  require is_same_power(x, y, odd, twos, shifted(n, y_twos)), n > 0, n % 2 == 1, -225 <= y_twos < 0
  require root >= 0, root * root <= odd < (root + 1) * (root + 1)
  claim if root * root == odd and twos % 2 == 0 {
    is_same_power(x, y, root, twos / 2, shifted(n, y_twos + 1))
  } else {
    is_no_boundary(x.units(), y.ratio())
  }

  y_units = signed(y, n << (225 + y_twos))
  if root * root == odd and twos % 2 == 0 {
    (square, side) = (odd << (225 + twos), root << (225 + twos / 2))
    scaling_keeps_order(1, root, root)
    shift_of_sum(225 + twos / 2, 225 + twos / 2)
    shift_of_sum(225 + twos, 225)
    prove side * side == square << 225
    prove every number: Number {
      compare_power(square, ratio_of(y_units), number.units)
        == compare_power(side, ratio_of(2 * y_units), number.units)
    } by {
      true_power.power_of_root(square, side, 2, ratio_of(y_units), number.units)
    }
  } else {
    prove every number: Truncated {
      not (number.is_boundary and number.is_of_power(x.units(), y.ratio()))
    } by {
      boundary_has_root(x, y, odd, twos, n, y_twos, root, number)
    }
  }
}

proof fn boundary_has_root(
  x: Unpacked,
  y: ExponentY,
  odd: Int,
  twos: Int,
  n: Int,
  y_twos: Int,
  root: Int,
  number: Truncated,
) {
  require is_same_power(x, y, odd, twos, shifted(n, y_twos)), n > 0, n % 2 == 1, -225 <= y_twos < 0
  require root >= 0, root * root <= odd < (root + 1) * (root + 1)
  require number.is_boundary, number.is_of_power(x.units(), y.ratio())
  claim root * root == odd and twos % 2 == 0

  half = 1 << (-y_twos - 1)
  shift_of_sum(225 + y_twos, -y_twos)
  factors_match(x, y, odd, twos, shifted(n, y_twos), n, 2 * half, number)

  // For a negative y, that has shown that `odd` is 1, which is its own root.
  if y.is_negative() { return }

  digits = odd_part(number.significand)
  power_of_sum(digits, half, half)
  power_of_sum(odd, n / 2, n / 2)
  prove odd.power(n) == odd * odd.power(n / 2) * odd.power(n / 2)
  root_is_whole(odd, root, digits.power(half), odd.power(n / 2))
}

proof fn root_fits(n: Int, n_width: Int, q: Int, width: Int) {
  require n >= 1, 1 <= n_width <= 24, n < 1 << n_width, q >= 1, width == (n_width - 1) / q + 1
  claim 1 <= width <= 24 and Int(1).power(q) <= n < (1 << width).power(q)

  power_of_one(q)
  prove width * q >= n_width
  shift_is_power(width)
  shift_is_power(n_width)
  power_of_power(2, width, q)
}

proof fn one_root_is_needed(x: Unpacked, y: Fraction, odd: Int, twos: Int, root: Int) {
  spec (n, q) = (y.numerator.abs(), y.denominator)

  require 0 < odd < 1 << 24, odd % 2 == 1, -200 <= twos <= 200, odd << (225 + twos) == x.units()
  require 1 <= root < 1 << 24, root.power(q) <= odd < (root + 1).power(q)

  claim if root.power(q) == odd and twos % q == 0 {
    is_same_power(x, :fraction(y), root, twos / q, shifted(n, 0))
  } else {
    is_no_boundary(x.units(), y.ratio())
  }

  if root.power(q) == odd and twos % q == 0 {
    prove root % 2 == 1
    prove twos / q * q == twos and -200 <= twos / q <= 200
    side = root << (225 + twos / q)
    whole = signed_ratio(:fraction(y), shifted(n, 0))
    is_exact_root(root, twos / q, q)
    prove every number: Number {
      compare_power(x.units(), y.ratio(), number.units) == compare_power(side, whole, number.units)
    } by {
      true_power.power_of_root(x.units(), side, q, y.ratio(), number.units)
      true_power.equal_ratios_agree(
        side,
        Ratio { top: q * y.numerator, bottom: q },
        whole,
        number.units,
      )
    }
  } else {
    prove every number: Truncated {
      not (number.is_boundary and number.is_of_power(x.units(), y.ratio()))
    } by {
      boundary_has_one_root(x, y, odd, twos, root, number)
    }
  }
}

proof fn is_exact_root(root: Int, twos: Int, q: Int) {
  require root >= 1, q >= 1, twos >= -225, twos * q >= -225
  claim root << (225 + twos) >= 1
  claim (root << (225 + twos)).power(q) << 225
    == (root.power(q) << (225 + twos * q)) * true_power.one().power(q)

  power_of_shift(1, 225, q)
  power_of_one(q)
  shift_of_sum((225 + twos) * q, 225)
  shift_of_sum(225 + twos * q, 225 * q)
}

proof fn boundary_has_one_root(
  x: Unpacked,
  y: Fraction,
  odd: Int,
  twos: Int,
  root: Int,
  number: Truncated,
) {
  spec (n, q) = (y.numerator.abs(), y.denominator)

  require 0 < odd < 1 << 24, odd % 2 == 1, -200 <= twos <= 200, odd << (225 + twos) == x.units()
  require root >= 1, root.power(q) <= odd < (root + 1).power(q)
  require number.is_boundary, number.is_of_power(x.units(), y.ratio())

  claim root.power(q) == odd and twos % q == 0

  factors_match(x, :fraction(y), odd, twos, Ratio { top: n, bottom: q }, n, q, number)
  scale = number.exponent - 24 + twos_in(number.significand)
  divisors.divides_other_factor(q, scale.abs(), n, twos.abs())
  whole = if y.numerator < 0 { 1 } else { common_root(odd, n, odd_part(number.significand), q) }
  if whole < root { powers_keep_order(whole, root, q) }
  if whole > root { power_grows_with_base(root + 1, whole, q) }
}

// If (odd * 2^twos)^(±n / q) is a boundary, both the odd parts and the twos have to match.
proof fn factors_match(
  x: Unpacked,
  y: ExponentY,
  odd: Int,
  twos: Int,
  size: Ratio,
  n: Int,
  q: Int,
  number: Truncated,
) {
  require is_same_power(x, y, odd, twos, size), size.top >= 1, n >= 1, q >= 1
  require size.top * q == n * size.bottom
  require number.is_boundary, number.is_of_power(x.units(), y.ratio())

  spec digits = odd_part(number.significand)
  spec scale = number.exponent - 24 + twos_in(number.significand)

  claim signed(y, twos * n) == scale * q
  claim if y.is_negative() { odd == 1 } else { odd.power(n) == digits.power(q) }

  shift_of_sum(twos_in(number.significand), 201 + number.exponent)
  same = Number { units: digits << (225 + scale) }
  prove same.units == number.significand << (201 + number.exponent)
  compare_by_digits(odd, twos, signed_ratio(y, size), n, q, digits, scale)
  power_is_odd(odd, n)
  (x_twos, number_twos) = ((225 + twos) * n, (225 + scale) * q)
  if y.is_negative() {
    factors_are_unique(1, 225 * (n + q), digits.power(q) * odd.power(n), number_twos + x_twos)
  } else {
    factors_are_unique(odd.power(n), x_twos + 225 * q, digits.power(q), number_twos + 225 * n)
  }
}

// x^y is digits * 2^scale.
spec fn is_exactly(x: Unpacked, y: ExponentY, digits: Int, scale: Int) -> Bool {
  scale >= -225 and compare_power(x.units(), y.ratio(), digits << (225 + scale)) == 0
}

proof fn whole_power(x: Unpacked, y: ExponentY, odd: Int, twos: Int, count: Int) {
  require is_moderate(x.units(), y.ratio()), is_same_power(x, y, odd, twos, shifted(count, 0))
  require count >= 1

  claim if (y.is_negative() and odd > 1) or odd.power(count) >= 1 << 25 {
    is_no_boundary(x.units(), y.ratio())
  } else {
    is_exactly(x, y, odd.power(count), signed(y, twos * count))
  }

  if (y.is_negative() and odd > 1) or odd.power(count) >= 1 << 25 {
    prove every number: Truncated {
      not (number.is_boundary and number.is_of_power(x.units(), y.ratio()))
    } by {
      boundary_is_short(x, y, odd, twos, count, number)
    }
  } else {
    short_power(odd, twos, signed(y, count << 225), count)
  }
}

proof fn boundary_is_short(
  x: Unpacked,
  y: ExponentY,
  odd: Int,
  twos: Int,
  count: Int,
  number: Truncated,
) {
  require is_same_power(x, y, odd, twos, shifted(count, 0)), count >= 1
  claim if number.is_boundary and number.is_of_power(x.units(), y.ratio()) {
    (odd == 1 or not y.is_negative()) and odd.power(count) < 1 << 25
  }

  if number.is_boundary and number.is_of_power(x.units(), y.ratio()) {
    factors_match(x, y, odd, twos, shifted(count, 0), count, 1, number)
    power_of_one(count)
  }
}

proof fn short_power(odd: Int, twos: Int, y: Int, count: Int) {
  spec (digits, scale) = (odd.power(count), if y < 0 { -twos * count } else { twos * count })

  require odd >= 1, twos >= -225, count >= 1, y.abs() == count << 225
  require y > 0 or odd == 1, digits < 1 << 25
  require compare_power(odd << (225 + twos), ratio_of(y), 1 << (225 - 161)) >= 0

  claim scale >= -225
    and compare_power(odd << (225 + twos), ratio_of(y), digits << (225 + scale)) == 0

  power_of_one(count)
  compare_by_digits(odd, twos, ratio_of(y), count, 1, 1, -161)
  x_twos = (225 + twos) * count
  if y > 0 { more_twos_win(digits, x_twos + 225, 64 + 225 * count) }

  compare_by_digits(odd, twos, ratio_of(y), count, 1, digits, scale)
}

proof fn more_twos_win(digits: Int, twos: Int, more: Int) {
  require digits < 1 << 25, twos >= 0
  claim if more >= twos + 25 { digits << twos < 1 << more }

  if more >= twos + 25 { shift_of_sum(25, more - twos - 25) }
}

proof fn digits_are_power(x: Unpacked, y: ExponentY, digits: Int, width: Int, scale: Int) {
  require is_moderate(x.units(), y.ratio()), is_exactly(x, y, digits, scale)
  require 1 <= width <= 25, 1 << (width - 1) <= digits < 1 << width

  spec (significand, exponent) = (digits << (25 - width), scale + width - 1)

  claim 1 << 24 <= significand < 1 << 25
    and -200 <= exponent <= 200
    and compare_power(x.units(), y.ratio(), significand << (201 + exponent)) == 0

  prove 1 << 24 <= significand < 1 << 25
  units = digits << (225 + scale)
  true_power.orders_agree(x.units(), y.ratio(), units, 1 << (225 - 161))
  true_power.orders_agree(x.units(), y.ratio(), units, 1 << (225 + 161))
  more_twos_win(digits, 225 + scale, 225 - 161)
  prove scale < 175 by {
    if scale >= 175 { shift_of_sum(400, scale - 175) }
  }

  shift_of_sum(25 - width, 201 + exponent)
}
