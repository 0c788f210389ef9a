// Why core/exact.stet finds every power that's a boundary, and no other.

part of exact

// An `every` over plain Ints would stop at 64 bits.
spec data Number { units: Int }

spec fn signed(y: FloatDegree, size: Int) -> Int {
  if y.is_negative { -size } else { size }
}

// x^y is (odd * 2^twos)^(±n * 2^y_twos).
spec fn is_same_power(
  x: Unpacked,
  y: FloatDegree,
  odd: Int,
  twos: Int,
  n: Int,
  y_twos: Int,
) -> Bool {
  0 < odd < 1 << 24
    and odd % 2 == 1
    and -200 <= twos <= 200
    and y_twos >= -225
    and every number: Number {
      compare_power(x.units(), y.ratio(), number.units) == compare_power(
        odd << (225 + twos),
        ratio_of(signed(y, n << (225 + y_twos))),
        number.units,
      )
    }
}

proof fn root_is_needed(
  x: Unpacked,
  y: FloatDegree,
  odd: Int,
  twos: Int,
  n: Int,
  y_twos: Int,
  root: Int,
) {
  require is_same_power(x, y, odd, twos, n, y_twos), n > 0, n % 2 == 1, y_twos < 0
  require root >= 0, root * root <= odd < (root + 1) * (root + 1)
  claim if root * root == odd and twos % 2 == 0 {
    is_same_power(x, y, root, twos / 2, n, y_twos + 1)
  } else {
    is_no_boundary(x.units(), y.ratio())
  }

  degree = signed(y, n << (225 + y_twos))
  if root * root == odd and twos % 2 == 0 {
    (square, side) = (odd << (225 + twos), root << (225 + twos / 2))
    scaling_keeps_order(1, root, root)
    product_grows(1, 1, odd, 1 << (225 + twos))
    shift_of_sum(225 + twos / 2, 225 + twos / 2)
    shift_of_sum(225 + twos, 225)
    prove every number: Number {
      compare_power(square, ratio_of(degree), number.units)
        == compare_power(side, ratio_of(2 * degree), number.units)
    } by {
      true_power.power_of_root(square, side, 2, ratio_of(degree), number.units)
    }
  } else {
    prove every number: Truncated {
      not (number.is_boundary and number.is_of_power(x.units(), y.ratio()))
    } by {
      boundary_has_root(x, y, odd, twos, n, y_twos, root, number)
    }
  }
}

proof fn boundary_has_root(
  x: Unpacked,
  y: FloatDegree,
  odd: Int,
  twos: Int,
  n: Int,
  y_twos: Int,
  root: Int,
  number: Truncated,
) {
  require is_same_power(x, y, odd, twos, n, y_twos), n > 0, n % 2 == 1, y_twos < 0
  require root >= 0, root * root <= odd < (root + 1) * (root + 1)
  require number.is_boundary, number.is_of_power(x.units(), y.ratio())
  claim root * root == odd and twos % 2 == 0

  half = 1 << (-y_twos - 1)
  shift_of_sum(225 + y_twos, -y_twos)
  factors_match(x, y, odd, twos, n, y_twos, n, 2 * half, number)
  digits = odd_part(number.significand)
  if y.is_negative {} else {
    power_of_sum(digits, half, half)
    power_of_sum(odd, n / 2, n / 2)
    prove odd.power(n) == odd * odd.power(n / 2) * odd.power(n / 2)
    root_is_whole(odd, root, digits.power(half), odd.power(n / 2))
  }
}

// If (odd * 2^twos)^(±n / q) is a boundary, both the odd parts and the twos have to match.
proof fn factors_match(
  x: Unpacked,
  y: FloatDegree,
  odd: Int,
  twos: Int,
  y_odd: Int,
  y_twos: Int,
  n: Int,
  q: Int,
  number: Truncated,
) {
  require is_same_power(x, y, odd, twos, y_odd, y_twos), y_odd >= 1, n >= 1, q >= 1
  require (y_odd << (225 + y_twos)) * q == n << 225
  require number.is_boundary, number.is_of_power(x.units(), y.ratio())

  spec digits = odd_part(number.significand)
  spec scale = number.exponent - 24 + twos_in(number.significand)

  claim signed(y, twos * n) == scale * q
  claim if y.is_negative { odd == 1 } else { odd.power(n) == digits.power(q) }

  degree = signed(y, y_odd << (225 + y_twos))
  shift_of_sum(twos_in(number.significand), 201 + number.exponent)
  same = Number { units: digits << (225 + scale) }
  prove same.units == number.significand << (201 + number.exponent)
  compare_by_digits(odd, twos, ratio_of(degree), n, q, digits, scale)
  power_is_odd(odd, n)
  (x_twos, number_twos) = ((225 + twos) * n, (225 + scale) * q)
  if y.is_negative {
    factors_are_unique(1, 225 * (n + q), digits.power(q) * odd.power(n), number_twos + x_twos)
  } else {
    factors_are_unique(odd.power(n), x_twos + 225 * q, digits.power(q), number_twos + 225 * n)
  }
}

// x^y is digits * 2^scale.
spec fn is_exactly(x: Unpacked, y: FloatDegree, digits: Int, scale: Int) -> Bool {
  scale >= -225 and compare_power(x.units(), y.ratio(), digits << (225 + scale)) == 0
}

proof fn whole_power(x: Unpacked, y: FloatDegree, odd: Int, twos: Int, y_odd: Int, y_twos: Int) {
  require is_moderate(x.units(), y.ratio()), is_same_power(x, y, odd, twos, y_odd, y_twos)
  require y_odd >= 1, y_twos >= 0

  spec count = y_odd << y_twos

  claim if (y.is_negative and odd > 1) or odd.power(count) >= 1 << 25 {
    is_no_boundary(x.units(), y.ratio())
  } else {
    is_exactly(x, y, odd.power(count), signed(y, twos * count))
  }

  shift_of_sum(225, y_twos)
  if (y.is_negative and odd > 1) or odd.power(count) >= 1 << 25 {
    prove every number: Truncated {
      not (number.is_boundary and number.is_of_power(x.units(), y.ratio()))
    } by {
      boundary_is_short(x, y, odd, twos, y_odd, y_twos, number)
    }
  } else {
    (degree, digits, scale) = (signed(y, count << 225), odd.power(count), signed(y, twos * count))
    prove degree == signed(y, y_odd << (225 + y_twos))
    short_power(odd, twos, degree, count)
  }
}

proof fn boundary_is_short(
  x: Unpacked,
  y: FloatDegree,
  odd: Int,
  twos: Int,
  y_odd: Int,
  y_twos: Int,
  number: Truncated,
) {
  require is_same_power(x, y, odd, twos, y_odd, y_twos), y_odd >= 1, y_twos >= 0
  claim if number.is_boundary and number.is_of_power(x.units(), y.ratio()) {
    (odd == 1 or not y.is_negative) and odd.power(y_odd << y_twos) < 1 << 25
  }

  if number.is_boundary and number.is_of_power(x.units(), y.ratio()) {
    shift_of_sum(225, y_twos)
    factors_match(x, y, odd, twos, y_odd, y_twos, y_odd << y_twos, 1, number)
    power_of_one(y_odd << y_twos)
  }
}

proof fn short_power(odd: Int, twos: Int, y: Int, count: Int) {
  spec (digits, scale) = (odd.power(count), if y < 0 { -twos * count } else { twos * count })

  require odd >= 1, twos >= -225, count >= 1, y.abs() == count << 225
  require y > 0 or odd == 1, digits < 1 << 25
  require compare_power(odd << (225 + twos), ratio_of(y), 1 << (225 - 161)) >= 0

  claim scale >= -225
    and compare_power(odd << (225 + twos), ratio_of(y), digits << (225 + scale)) == 0

  power_of_one(count)
  compare_by_digits(odd, twos, ratio_of(y), count, 1, 1, -161)
  x_twos = (225 + twos) * count
  if y > 0 { more_twos_win(digits, x_twos + 225, 64 + 225 * count) }

  compare_by_digits(odd, twos, ratio_of(y), count, 1, digits, scale)
}

proof fn more_twos_win(digits: Int, twos: Int, more: Int) {
  require digits < 1 << 25, twos >= 0
  claim if more >= twos + 25 { digits << twos < 1 << more }

  if more >= twos + 25 { shift_of_sum(25, more - twos - 25) }
}

proof fn digits_are_power(x: Unpacked, y: FloatDegree, digits: Int, width: Int, scale: Int) {
  require is_moderate(x.units(), y.ratio()), is_exactly(x, y, digits, scale)
  require 1 <= width <= 25, 1 << (width - 1) <= digits < 1 << width

  spec (significand, exponent) = (digits << (25 - width), scale + width - 1)

  claim 1 << 24 <= significand < 1 << 25
    and -200 <= exponent <= 200
    and compare_power(x.units(), y.ratio(), significand << (201 + exponent)) == 0

  prove 1 << 24 <= significand < 1 << 25
  units = digits << (225 + scale)
  true_power.orders_agree(x.units(), y.ratio(), units, 1 << (225 - 161))
  true_power.orders_agree(x.units(), y.ratio(), units, 1 << (225 + 161))
  more_twos_win(digits, 225 + scale, 225 - 161)
  prove scale < 175 by {
    if scale >= 175 { shift_of_sum(400, scale - 175) }
  }

  shift_of_sum(25 - width, 201 + exponent)
}
