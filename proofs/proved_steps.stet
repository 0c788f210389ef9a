// The lemmas behind the laws in proved.stet. The laws can be read without them.

part of proved

proof fn rounds_huge(truncated: Truncated, number: Number, is_negative: Bool, direction: Rounding) {
  require stands_for(truncated, number.units) or number.units >= 1 << (225 + 128)
  require truncated.exponent > 127
  claim is_correct(truncated.round(is_negative, direction), number.units, is_negative, direction)

  shift_of_sum(225 - 24 + 128, truncated.exponent - 128)
  half = 1 << (225 - 24 + truncated.exponent)
  mul_monotonic(1 << 24, truncated.significand, half)
  prove number.units >= 1 << (225 + 128)
  prove value_of(infinity) == 1 << (225 + 128)
  next_float(infinity - 1)
}

proof fn rounds_normal(
  truncated: Truncated,
  number: Number,
  is_negative: Bool,
  direction: Rounding,
) {
  require stands_for(truncated, number.units), -126 <= truncated.exponent <= 127
  claim is_correct(truncated.round(is_negative, direction), number.units, is_negative, direction)

  floor = ((truncated.exponent + 126) << 23) + truncated.significand / 2
  quarters = 2 * (truncated.significand % 2) + Int(not truncated.is_boundary)
  shift_of_sum(225 - 24 - 126, truncated.exponent + 126)
  answer = truncated.round(is_negative, direction)
  choice_is_correct(answer, floor, quarters, number, is_negative, direction)
}

proof fn rounds_tiny(truncated: Truncated, number: Number, is_negative: Bool, direction: Rounding) {
  require stands_for(truncated, number.units), truncated.exponent < -126
  claim is_correct(truncated.round(is_negative, direction), number.units, is_negative, direction)

  digits = 2 * truncated.significand + Int(not truncated.is_boundary)
  count = min(-124 - truncated.exponent, 27)
  (floor, twice_rest) = (digits >> count, 2 * (digits % (1 << count)))
  quarters = Int(twice_rest > 0) + Int(twice_rest >= 1 << count) + Int(twice_rest > 1 << count)
  prove 0 <= floor < 1 << 23
  prove value_of(floor) == floor << 76 and value_of(floor + 1) == (floor + 1) << 76
  prove if truncated.exponent <= -151 { 0 < number.units < 1 << 75 }
  prove is_between(number.units, floor, quarters) by { cases count }
  answer = truncated.round(is_negative, direction)

  // The prover can do without this, but it's why those facts are enough.
  choice_is_correct(answer, floor, quarters, number, is_negative, direction)
}

// The number is on the float `floor` if `quarters` is 0, and halfway to the next if it's 2.
// For 1 and 3, it's somewhere before or after that point.
spec fn is_between(number: Int, floor: Int, quarters: Int) -> Bool {
  (below, above) = (value_of(floor), value_of(floor + 1))
  (quarters == 0 and number == below)
    or (quarters == 1 and below < number and 2 * number < below + above)
    or (quarters == 2 and 2 * number == below + above)
    or (quarters == 3 and below + above < 2 * number and number < above)
}

// The answer is `floor` or the next float, whichever the direction picks for such a number.
spec fn is_choice(
  answer: Rounded,
  floor: Int,
  quarters: Int,
  is_negative: Bool,
  direction: Rounding,
) -> Bool {
  goes_up = match direction {
    :nearest_even => quarters + floor % 2 > 2
    :nearest_away => quarters >= 2
    :toward_zero => false
    :upward => quarters > 0 and not is_negative
    :downward => quarters > 0 and is_negative
  }

  magnitude = floor + Int(goes_up)
  Int(answer.bits) == magnitude + (Int(is_negative) << 31)
    and answer.inexact == (quarters > 0)
    and answer.overflow == (magnitude == infinity)
    and answer.underflow == (quarters > 0 and floor < 1 << 23)
    and not answer.invalid
    and not answer.divide_by_zero
}

proof fn choice_is_correct(
  answer: Rounded,
  floor: Int,
  quarters: Int,
  number: Number,
  is_negative: Bool,
  direction: Rounding,
) {
  require 0 <= floor < infinity, is_between(number.units, floor, quarters)
  require is_choice(answer, floor, quarters, is_negative, direction)
  claim is_correct(answer, number.units, is_negative, direction)

  next_float(floor)
  floats_grow(floor + 1, infinity)
  if floor < 1 << 23 { floats_grow(floor + 1, 1 << 23) } else { floats_grow(1 << 23, floor) }
}

proof fn next_float(magnitude: Int) {
  require magnitude >= 0
  claim value_of(magnitude + 1) == value_of(magnitude) + (1 << (75 + max(magnitude / (1 << 23), 1)))
}

proof fn floats_grow(low: Int, high: Int) {
  require 0 <= low <= high
  decreases high - low
  claim value_of(low) <= value_of(high)

  if low < high { floats_grow(low + 1, high) }
}

// A rough estimate's range that has no boundary in it lies between two that are next to each other.
proof fn range_stands_for(position: Int, truncated: Truncated, number: Number) {
  require 1 << 41 <= position < 255 << 41, is_near(position, number.units)
  require rough.error <= position % (1 << 17) < (1 << 17) - rough.error
  require truncated.significand == (1 << 24) + (position >> 17) % (1 << 24)
  require truncated.exponent == (position >> 41) - 127, not truncated.is_boundary
  claim stands_for(truncated, number.units)

  (digits, scale) = ((1 << 41) + position % (1 << 41), 1 << (225 - 41 + truncated.exponent))
  prove value_at(position + rough.error) == (digits + rough.error) * scale
  mul_monotonic(truncated.significand << 17, digits - rough.error, scale)
  mul_monotonic(digits + rough.error, (truncated.significand + 1) << 17, scale)
}

// Any answer that core/whole.stet gives for x, x^2, x^3 or x^4 is the true power, rounded once.
proof fn products_are_correct(x: u32, y: u32, number: Number, direction: Rounding) {
  spec (m, twos) = (significand_of(x), exponent_of(x) - 23)

  require -126 <= exponent_of(x) <= 127
  require (y == 0x3f80_0000 and is_scaled(number, m, twos))
    or (y == 0x4000_0000 and is_scaled(number, m * m, 2 * twos))
    or (y == 0x4040_0000 and is_scaled(number, m * m * m, 3 * twos))
    or (y == 0x4080_0000 and is_scaled(number, m * m * m * m, 4 * twos))

  claim if whole.power(x, y, direction) is some(answer) {
    is_correct(answer, number.units, x >= 1 << 31 and y is 0x3f80_0000 | 0x4040_0000, direction)
  }

  (exponent, sign) = (exponent_of(x), x & 0x8000_0000)
  prove m == Int(x & 0x7f_ffff) | (1 << 23) and exponent == (Int(x >> 23) & 0xff) - 127
  if whole.power(x, y, direction) is none { return }
  if y == 0x3f80_0000 {
    shift_of_sum(69, 133 + exponent)
    product_rounds(m << 28, Number { units: m << 69 }, exponent, sign, number, direction)
  } else if y == 0x4000_0000 {
    product_rounds(
      (m * m) << 5,
      Number { units: (m * m) << 46 },
      2 * exponent,
      0,
      number,
      direction,
    )
  } else if y == 0x4040_0000 {
    shift_of_sum(23, 133 + 3 * exponent)
    cube_is_cut_short(m)
    product_rounds(
      whole.cube(m),
      Number { units: (m * m * m) << 23 },
      3 * exponent,
      sign,
      number,
      direction,
    )
  } else {
    fourth_power_is_cut_short(m)
    product_rounds(
      whole.fourth_power(m),
      Number { units: m * m * m * m },
      4 * exponent,
      0,
      number,
      direction,
    )
  }
}

// So is any that it gives for 1 / x. If that isn't a whole count, the nearest odd one stands in
// for it, since no boundary lies between them.
proof fn reciprocal_is_correct(x: u32, number: Number, direction: Rounding) {
  spec (m, count) = (significand_of(x), number.units)

  require -126 <= exponent_of(x) <= 127

  spec dividend = 1 << (225 + 23 - exponent_of(x))

  require count * m == dividend or (count % 2 == 1 and (count - 1) * m < dividend < (count + 1) * m)

  claim if whole.power(x, 0xbf80_0000, direction) is some(answer) {
    is_correct(answer, count, x >= 1 << 31, direction)
  }

  (exponent, sign) = (exponent_of(x), x & 0x8000_0000)
  if whole.reciprocal(m, exponent) is some(position) {
    quotient_stands_for(m, exponent, position, number)
    position_rounds(position, sign, number, direction)
  }
}

// A normal float's size is significand_of(x) * 2^(exponent_of(x) - 23).
spec fn significand_of(x: u32) -> Int { (1 << 23) + Int(x) % (1 << 23) }

spec fn exponent_of(x: u32) -> Int { Int(x) / (1 << 23) % 256 - 127 }

spec fn is_scaled(number: Number, digits: Int, twos: Int) -> Bool {
  twos >= -225 and number.units == digits << (225 + twos)
}

// The first 25 bits of the number at one of core/whole.stet's positions.
spec fn truncation(position: whole.Position) -> Truncated {
  Truncated {
    significand: (1 << 24) + (position >> 31) % (1 << 24),
    exponent: (position >> 55) - 127,
    is_boundary: position % (1 << 31) == 0,
  }
}

proof fn position_rounds(position: whole.Position, sign: u32, number: Number, direction: Rounding) {
  require position >= 1 << 55, position % 2 == 0, sign is 0 | 0x8000_0000
  require stands_for(truncation(position), number.units)
  claim is_correct(whole.round(position, sign, direction), number.units, sign != 0, direction)

  prove whole.round(position, sign, direction) == truncation(position).round(sign != 0, direction)

  rounds_once(truncation(position), number, sign != 0, direction)
}

// The product has the first 44 bits of `exact`, which has 92 places, and shows whether any follow.
spec fn is_cut_short(product: Int, exact: Int) -> Bool {
  product / (1 << 11) == exact / (1 << 52)
    and (product % (1 << 11) == 0) == (exact % (1 << 52) == 0)
}

proof fn product_rounds(
  product: whole.Product,
  exact: Number,
  twos: Int,
  sign: u32,
  number: Number,
  direction: Rounding,
) {
  require is_cut_short(product, exact.units), -126 <= twos <= 123, sign is 0 | 0x8000_0000
  require number.units == exact.units << (225 - 92 + twos)
  claim if whole.scale(product, twos) is some(position) {
    is_correct(whole.round(position, sign, direction), number.units, sign != 0, direction)
  }

  if whole.scale(product, twos) is some(position) {
    extra = Int(product >= 2 << 51) + Int(product >= 4 << 51) + Int(product >= 8 << 51)
    truncated = truncation(position)
    prove truncated.exponent == twos + extra
    (below, above) =
      (truncated.significand << (68 + extra), (truncated.significand + 1) << (68 + extra))
    prove below <= exact.units < above and truncated.is_boundary == (exact.units == below)

    scale = 1 << (225 - 92 + twos)
    shift_of_sum(68 + extra, 225 - 92 + twos)
    prove truncated.significand << (225 - 24 + truncated.exponent) == below * scale
    prove (truncated.significand + 1) << (225 - 24 + truncated.exponent) == above * scale
    position_rounds(position, sign, number, direction)
  }
}

proof fn cube_is_cut_short(m: whole.Significand) {
  claim is_cut_short(whole.cube(m), (m * m * m) << 23)

  twos_add(m, m)
  twos_add(m * m, m)
  twos_divide(m, 6)
  twos_divide(m * m * m, 18)
}

proof fn fourth_power_is_cut_short(m: whole.Significand) {
  claim is_cut_short(whole.fourth_power(m), m * m * m * m)

  twos_add(m, m)
  twos_add(m * m, m * m)
  twos_divide(m, 11)
  twos_divide(m * m * m * m, 41)
  prove (m % 2048 == 0) == (m * m * m * m % (1 << 41) == 0)
}

proof fn quotient_stands_for(
  m: whole.Significand,
  exponent: Int,
  position: whole.Position,
  number: Number,
) {
  spec count = number.units

  require -126 <= exponent <= 125, whole.reciprocal(m, exponent) == position

  spec dividend = 1 << (225 + 23 - exponent)

  require count * m == dividend or (count % 2 == 1 and (count - 1) * m < dividend < (count + 1) * m)

  claim position >= 1 << 55 and position % 2 == 0 and stands_for(truncation(position), count)

  (quotient, scale) = ((1 << 54) / m, 1 << (194 - exponent))
  shift_of_sum(6, 194 - exponent)
  shift_of_sum(1, 193 - exponent)
  truncated = truncation(position)
  if m != 1 << 23 {
    prove 1 << 30 < quotient < 1 << 31
    twos_add(quotient, m)
    twos_divide(quotient, 30)
    twos_divide(m, 23)
    twos_divide(quotient * m, 54)
    prove quotient * m < 1 << 54 < (quotient + 1) * m
    scaling_keeps_order(quotient * m, 1 << 54, scale)
    (low, high) = (quotient * scale, (quotient + 1) * scale)
    prove low == 2 * (quotient << (193 - exponent))
      and high == 2 * ((quotient + 1) << (193 - exponent))
    prove low < count < high
    prove truncated
      == Truncated { significand: quotient / 64, exponent: -exponent - 1, is_boundary: false }
    mul_monotonic(64 * (quotient / 64), quotient, scale)
  }
}

proof fn parity_is_right(magnitude: u32) {
  spec (found, value) = (special.parity(magnitude), value_of(magnitude))

  claim if magnitude < infinity {
    (found is :fractional) == (value % (1 << 225) != 0)
      and (found is :odd) == (value % (2 << 225) == 1 << 225)
  } else {
    found is :even
  }

  if 0 < magnitude < infinity {
    (odd, twos) = binary32.unpack(magnitude).factor_twos()
    twos_give_parity(odd, twos)
  }
}

proof fn twos_give_parity(odd: Int, twos: Int) {
  require odd % 2 == 1, twos >= -225

  spec value = odd << (225 + twos)

  claim (twos < 0) == (value % (1 << 225) != 0) and (twos == 0) == (value % (2 << 225) == 1 << 225)

  if twos > 0 {
    shift_of_sum(226, twos - 1)
  } else if twos < 0 {
    shifts_cancel(odd, 225 + twos, value >> 225, 225, 225 + twos)
  }
}

proof fn one_rounding(low: Int, high: Int, number: Number, is_negative: Bool, direction: Rounding) {
  require 0 <= low < high, number.units >= 0
  claim not (is_rounding(low, number.units, is_negative, direction)
    and is_rounding(high, number.units, is_negative, direction))

  next_float(low)
  if low + 1 < high { floats_grow(low + 1, high - 1) }
}
