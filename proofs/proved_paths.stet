// Joins each path's own claims to the true power. The laws in proved.stet can be read without this.

part of proved

proof fn careful_is_right(answer: Rounded, x: u32, y: u32, direction: Rounding) {
  require careful.is_answer(answer, x, y, direction)
  claim is_right(answer, x, y, direction)

  special_rules_are_listed(x, y)
  if special.power(x, y) is none {
    is_negative = special.is_negative(x, y)
    prove every number: Truncated {
      if number.stands_for_power(size_of(x), float_ratio(y)) {
        is_correct(
          number.round(is_negative, direction),
          true_size(x, float_ratio(y)),
          is_negative,
          direction,
        )
      }
    } by {
      first_bits_are_enough(number, x, float_ratio(y), is_negative, direction)
    }
  } else if listed_power(x, y) is none {
    minus_one_is_right(float_ratio(y), direction)
  }
}

proof fn minus_one_is_right(y: Ratio, direction: Rounding) {
  claim is_correct(Rounded { bits: 0x3f80_0000 }, true_size(0xbf80_0000, y), false, direction)
  claim is_correct(Rounded { bits: 0xbf80_0000 }, true_size(0xbf80_0000, y), true, direction)

  true_power.exact_power(1 << 225, y, 1 << 225)
}

proof fn first_bits_are_enough(
  first: Truncated,
  x: u32,
  y: Ratio,
  is_negative: Bool,
  direction: Rounding,
) {
  require size_of(x) >= 1, first.stands_for_power(size_of(x), y)
  claim is_correct(first.round(is_negative, direction), true_size(x, y), is_negative, direction)

  number = Number { units: true_size(x, y) }
  if first.is_of_power(size_of(x), y) {
    compare_boundary(x, y, first.significand, 201 + first.exponent)
    compare_boundary(x, y, first.significand + 1, 201 + first.exponent)
    rounds_once(first, number, is_negative, direction)
  } else if first.exponent >= 128 {
    compare_boundary(x, y, 1, 225 + 128)
    rounds_huge(first, number, is_negative, direction)
  } else {
    compare_boundary(x, y, 1, 225 - 150)
    choice_is_correct(first.round(is_negative, direction), 0, 1, number, is_negative, direction)
  }
}

proof fn compare_boundary(x: u32, y: Ratio, digits: Int, twos: Int) {
  require size_of(x) >= 1, digits >= 0, twos >= 1
  claim compare_power(size_of(x), y, digits << twos) == order(true_size(x, y), digits << twos)

  same_side(size_of(x), y, true_size(x, y), digits << twos)
}

proof fn rough_is_right(x: u32, y: u32, direction: Rounding) {
  claim if rough.power(x, y, direction) is some(bits) {
    listed_power(x, y) is none
      and is_correct(
        Rounded { bits, inexact: true },
        true_size(x, float_ratio(y)),
        false,
        direction,
      )
      and not has_minus(x)
  }

  if rough.power(x, y, direction) is none { return }
  if rough.log2_power(x, y) is some(t) {
    rough.float_log2_power_is_close(x, y, t)
    settled_is_right(x, float_ratio(y), t, direction)
  }
}

proof fn settled_is_right(x: u32, y: Ratio, t: Int, direction: Rounding) {
  require -(1 << 63) <= t < 1 << 63, rough.is_close_log2_power(t, x, y)
  claim if rough.settle(t, rough.excess(t), direction) is some(bits) {
    is_correct(Rounded { bits, inexact: true }, true_size(x, y), false, direction)
  }

  if rough.settle(t, rough.excess(t), direction) is none { return }
  rough.range_has_power(x, y, t)
  position_is_near(x, y, t, rough.excess(t), direction)
  rough_range_agrees(t, rough.excess(t), Number { units: true_size(x, y) }, direction)
}

// An accepted range has no power of two in it, so its positions count the same units as its digits.
proof fn position_is_near(x: u32, y: Ratio, t: Int, excess: Int, direction: Rounding) {
  spec (digits, twos) = (rough.digits_of(t, excess), 225 - 41 + (t >> 41))

  require -(1 << 63) <= t < 1 << 63, -(1 << 39) <= excess <= 1 << 39, size_of(x) >= 1
  require rough.settle(t, excess, direction) is not none, (1 << 41) - 61 <= digits <= (1 << 42) + 61
  require compare_power(size_of(x), y, (digits - rough.error) << twos) > 0
  require compare_power(size_of(x), y, (digits + rough.error) << twos) < 0

  claim is_near((127 << 41) + t + excess, true_size(x, y))

  position = (127 << 41) + t + excess
  prove rough.error <= position % (1 << 17) < (1 << 17) - rough.error
  compare_boundary(x, y, digits - rough.error, twos)
}

proof fn negative_is_right(x: u32, y: u32, direction: Rounding) {
  claim if signed.negative_power(x, y, direction) is some(bits) {
    is_right(Rounded { bits, inexact: true }, x, y, direction)
  }

  if signed.negative_power(x, y, direction) is none { return }
  size = x & 0x7fff_ffff
  special_rules_are_listed(x, y)
  prove every way: Rounding {
    if rough.power(size, y, way) is some(bits) {
      is_correct(Rounded { bits, inexact: true }, true_size(x, float_ratio(y)), false, way)
    }
  } by {
    rough_is_right(size, y, way)
  }

  negative_agrees(x, y, Number { units: true_size(x, float_ratio(y)) }, direction)
}

// If the rough estimate is right about |x|^y, it's right about the power of a negative x.
proof fn negative_agrees(x: u32, y: u32, number: Number, direction: Rounding) {
  require every way: Rounding {
    if rough.power(x & 0x7fff_ffff, y, way) is some(bits) {
      is_correct(Rounded { bits, inexact: true }, number.units, false, way)
    }
  }

  claim if signed.negative_power(x, y, direction) is some(bits) {
    is_correct(Rounded { bits, inexact: true }, number.units, special.is_negative(x, y), direction)
  }
}

proof fn whole_is_right(x: u32, y: u32, direction: Rounding) {
  claim if whole.power(x, y, direction) is some(answer) { is_right(answer, x, y, direction) }

  if whole.power(x, y, direction) is none { return }
  short_y_is_whole(x, y)

  // A power of 1 is a listed case, and the prover works those five out.
  if x == 0x3f80_0000 { return }
  if y == 0xbf80_0000 {
    reciprocal_is_right(x, direction)
  } else {
    product_is_right(x, y, direction)
  }
}

spec fn is_short(y: u32) -> Bool {
  y is 0x3f80_0000 | 0x4000_0000 | 0x4040_0000 | 0x4080_0000 | 0xbf80_0000
}

proof fn short_y_is_whole(x: u32, y: u32) {
  require is_short(y), -126 <= exponent_of(x) <= 127
  claim is_odd(y) == (y is 0x3f80_0000 | 0x4040_0000 | 0xbf80_0000)
  claim listed_power(x, y) == if x == 0x3f80_0000 { some(x) } else { none }

  prove is_odd(0x3f80_0000) and is_odd(0x4040_0000) and is_odd(0xbf80_0000)
  prove size_of(0x4000_0000) == 2 << 225 and size_of(0x4080_0000) == 4 << 225
}

proof fn reciprocal_is_right(x: u32, direction: Rounding) {
  require -126 <= exponent_of(x) <= 127
  claim if whole.power(x, 0xbf80_0000, direction) is some(answer) {
    is_correct(answer, true_size(x, float_ratio(0xbf80_0000)), has_minus(x), direction)
  }

  (m, twos, count) =
    (significand_of(x), exponent_of(x) - 23, true_size(x, float_ratio(0xbf80_0000)))
  compare_reciprocal(m, twos, count - 1)
  compare_reciprocal(m, twos, count)
  compare_reciprocal(m, twos, count + 1)
  reciprocal_is_correct(x, Number { units: count }, direction)
}

proof fn product_is_right(x: u32, y: u32, direction: Rounding) {
  require -126 <= exponent_of(x) <= 127, is_short(y), y != 0xbf80_0000
  claim if whole.power(x, y, direction) is some(answer) {
    is_correct(
      answer,
      true_size(x, float_ratio(y)),
      has_minus(x) and y is 0x3f80_0000 | 0x4040_0000,
      direction,
    )
  }

  if whole.power(x, y, direction) is none { return }
  m = significand_of(x)
  number = Number { units: true_size(x, float_ratio(y)) }
  if y == 0x3f80_0000 {
    product_is_power(x, 0x3f80_0000, 1, m)
  } else if y == 0x4000_0000 {
    product_is_power(x, 0x4000_0000, 2, m * m)
  } else if y == 0x4040_0000 {
    product_is_power(x, 0x4040_0000, 3, m * m * m)
  } else {
    product_is_power(x, 0x4080_0000, 4, m * m * m * m)
  }

  products_are_correct(x, y, number, direction)
}

proof fn product_is_power(x: u32, y: u32, n: Int, digits: Int) {
  spec (m, twos) = (significand_of(x), exponent_of(x) - 23)

  require -126 <= exponent_of(x) <= 127, signed_value(y) == n << 225
  require n >= 1, n * twos >= -225, digits == m.power(n)

  claim is_scaled(Number { units: true_size(x, float_ratio(y)) }, digits, n * twos)

  true_power.compare_by_digits(m, twos, ratio_of(n << 225), n, 1, digits, n * twos)
  true_power.exact_power(m << (225 + twos), ratio_of(n << 225), digits << (225 + n * twos))
}

proof fn compare_reciprocal(m: Int, twos: Int, count: Int) {
  require m >= 1, -225 <= twos <= 225, count >= 0
  claim compare_power(m << (225 + twos), ratio_of(-(1 << 225)), count)
    == order(1 << (225 - twos), count * m)

  true_power.compare_by_digits(m, twos, ratio_of(-(1 << 225)), 1, 1, count, -225)
  shifts_cancel(1, 450, count * m, 225 + twos, 225 + twos)
}

proof fn right_answers_agree(a: Rounded, b: Rounded, x: u32, y: u32, direction: Rounding) {
  claim if is_right(a, x, y, direction) and is_right(b, x, y, direction) { a == b }

  number = Number { units: true_size(x, float_ratio(y)) }
  correct_answers_agree(a, b, number, has_minus(x) and is_odd(y), direction)
}

proof fn correct_answers_agree(
  a: Rounded,
  b: Rounded,
  number: Number,
  is_negative: Bool,
  direction: Rounding,
) {
  require number.units >= 0
  claim if is_correct(a, number.units, is_negative, direction)
      and is_correct(b, number.units, is_negative, direction) {
    a == b
  }

  (low, high) = (Int(a.bits) % (1 << 31), Int(b.bits) % (1 << 31))
  if low != high {
    one_rounding(min(low, high), max(low, high), number, is_negative, direction)
  }
}

proof fn float_is_its_own_rounding(
  float: u32,
  answer: Rounded,
  is_negative: Bool,
  direction: Rounding,
) {
  require 0 < float < infinity, is_correct(answer, size_of(float), is_negative, direction)

  spec kept = Rounded { bits: if is_negative { float + 0x8000_0000 } else { float } }

  claim answer == kept

  number = Number { units: size_of(float) }
  choice_is_correct(kept, float, 0, number, is_negative, direction)
  correct_answers_agree(answer, kept, number, is_negative, direction)
}

proof fn zeros_are_twos(n: i32) {
  require n != 0
  claim n.trailing_zeros() == twos_in(Int(n).abs())

  zeros = n.trailing_zeros()
  prove zeros < 32 and Int(n).abs() % (1 << zeros) == 0 and Int(n).abs() % (1 << (zeros + 1)) != 0
  twos_divide(Int(n).abs(), zeros)
  twos_divide(Int(n).abs(), zeros + 1)
}

proof fn fraction_signs_are_right(x: u32, numerator: i32, denominator: i32) {
  require denominator != 0

  spec y = lowest_terms(numerator, denominator)

  claim (y.top == 0) == (numerator == 0)
  claim if numerator != 0 {
    (y.top > 0) == ((numerator < 0) == (denominator < 0))
      and special.takes_even_root(numerator, denominator) == (y.bottom % 2 == 0)
      and special.fraction_sign(x, numerator, denominator)
        == if has_minus(x) and has_odd_parts(y) { 0x8000_0000 } else { 0 }
  }

  divisors.lowest_keeps_sign(numerator, denominator)
  if numerator != 0 {
    zeros_are_twos(numerator)
    zeros_are_twos(denominator)
    divisors.twos_give_parities(numerator, denominator)
  }
}

// The special rules are the listed ones, and the powers of ±1.
proof fn fraction_rules_are_listed(x: u32, numerator: i32, denominator: i32) {
  require denominator != 0

  spec y = lowest_terms(numerator, denominator)

  claim special.fraction_power(x, numerator, denominator)
    == if listed_for_fraction(x, y) is none and x is 0x3f80_0000 | 0xbf80_0000 {
      some(Rounded { bits: if has_odd_parts(y) { x } else { 0x3f80_0000 } })
    } else {
      listed_for_fraction(x, y)
    }

  fraction_signs_are_right(x, numerator, denominator)
}

proof fn careful_fraction_is_right(
  answer: Rounded,
  x: u32,
  numerator: i32,
  denominator: i32,
  direction: Rounding,
) {
  require careful.is_fraction_answer(answer, x, numerator, denominator, direction)
  claim is_right_for_fraction(answer, x, numerator, denominator, direction)

  if denominator == 0 { return }
  fraction_signs_are_right(x, numerator, denominator)
  fraction_rules_are_listed(x, numerator, denominator)
  y = lowest_terms(numerator, denominator)
  if special.fraction_power(x, numerator, denominator) is none {
    is_negative = special.fraction_sign(x, numerator, denominator) != 0
    prove every number: Truncated {
      if number.stands_for_power(size_of(x), y) {
        is_correct(number.round(is_negative, direction), true_size(x, y), is_negative, direction)
      }
    } by {
      first_bits_are_enough(number, x, y, is_negative, direction)
    }
  } else if listed_for_fraction(x, y) is none {
    minus_one_is_right(y, direction)
  }
}

proof fn rough_fraction_is_right(x: u32, numerator: i32, denominator: i32, direction: Rounding) {
  claim if rough.fraction_power(x, numerator, denominator, direction) is some(bits) {
    numerator != 0
      and denominator != 0
      and 0 < x < infinity
      and is_correct(
        Rounded { bits, inexact: true },
        true_size(x, lowest_terms(numerator, denominator)),
        false,
        direction,
      )
  }

  if rough.log2_fraction_power(x, numerator, denominator) is some(t) {
    y = lowest_terms(numerator, denominator)
    prove if numerator == 0 { t == 0 }
    rough.log2_fraction_power_is_close(x, numerator, denominator, y, t)
    settled_is_right(x, y, t, direction)
  }
}

proof fn signed_fraction_is_right(x: u32, numerator: i32, denominator: i32, direction: Rounding) {
  claim if signed.fraction_power(x, numerator, denominator, direction) is some(bits) {
    is_right_for_fraction(Rounded { bits, inexact: true }, x, numerator, denominator, direction)
  }

  if signed.fraction_power(x, numerator, denominator, direction) is none { return }
  base = if special.takes_even_root(numerator, denominator) { x } else { x & 0x7fff_ffff }
  fraction_signs_are_right(x, numerator, denominator)
  y = lowest_terms(numerator, denominator)
  is_negative = special.fraction_sign(x, numerator, denominator) != 0
  way = if is_negative { signed.mirrored(direction) } else { direction }
  prove way
    == [direction, signed.mirrored(direction)][
      Int(special.fraction_sign(x, numerator, denominator) >> 31)
    ]
  rough_fraction_is_right(base, numerator, denominator, way)
  prove true_size(base, y) == true_size(x, y)
  if is_negative and rough.fraction_power(base, numerator, denominator, way) is some(size) {
    sign_mirrors_direction(size, Number { units: true_size(x, y) }, direction)
  }

  prove listed_for_fraction(x, y) is none
}

proof fn sign_mirrors_direction(bits: u32, number: Number, direction: Rounding) {
  require is_correct(
    Rounded { bits, inexact: true },
    number.units,
    false,
    signed.mirrored(direction),
  )
  claim is_correct(
    Rounded { bits: bits | 0x8000_0000, inexact: true },
    number.units,
    true,
    direction,
  )
}

proof fn float_fraction_agrees(
  answer: Rounded,
  x: u32,
  numerator: i32,
  denominator: i32,
  y: u32,
  direction: Rounding,
) {
  require denominator != 0, is_finite(y), signed_value(y) * denominator == Int(numerator) << 225
  claim is_right_for_fraction(answer, x, numerator, denominator, direction)
    == is_right(answer, x, y, direction)

  lowest = lowest_terms(numerator, denominator)
  divisors.equal_values_agree(signed_value(y), 1 << 225, numerator, denominator, lowest)
  true_power.equal_ratios_have_one_power(max(size_of(x), 1), lowest, float_ratio(y))
  float_has_same_rules(x, y, lowest)
  if x == 0x3f80_0000 {
    minus_one_is_right(lowest, direction)
    correct_answers_agree(
      answer,
      Rounded { bits: x },
      Number { units: true_size(x, lowest) },
      false,
      direction,
    )
  }
}

// A power of 1 is listed only for a float.
proof fn float_has_same_rules(x: u32, y: u32, lowest: Ratio) {
  require is_finite(y), gcd(lowest.top.abs(), lowest.bottom) == 1
  require signed_value(y) * lowest.bottom == lowest.top << 225
  claim has_odd_parts(lowest) == is_odd(y)
  claim listed_answer(x, y)
    == if x == 0x3f80_0000 { some(Rounded { bits: x }) } else { listed_for_fraction(x, lowest) }

  scaling_keeps_order(size_of(y), 0, lowest.bottom)
  divisors.odd_denominator_is_one(size_of(y), lowest.top.abs(), lowest.bottom)
  prove (lowest.bottom % 2 == 0) == (size_of(y) % (1 << 225) != 0)
}
