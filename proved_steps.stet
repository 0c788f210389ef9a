// The lemmas behind the laws in proved.stet. The laws can be read without them.

part of proved

proof fn rounds_huge(truncated: Truncated, number: Number, is_negative: Bool, direction: Rounding) {
  require stands_for(truncated, number.units), truncated.exponent > 127
  claim is_correct(truncated.round(is_negative, direction), number.units, is_negative, direction)

  shift_of_sum(225 - 24 + 128, truncated.exponent - 128)
  half = 1 << (225 - 24 + truncated.exponent)
  mul_monotonic(1, 1 << (truncated.exponent - 128), 1 << (225 - 24 + 128))
  prove half >= 1 << (225 - 24 + 128)
  mul_monotonic(1 << 24, truncated.significand, half)
  prove number.units >= truncated.significand * half
  prove number.units >= 1 << (225 + 128)
  prove value_of(infinity) == 1 << (225 + 128)
  next_float(infinity - 1)
}

proof fn rounds_normal(
  truncated: Truncated,
  number: Number,
  is_negative: Bool,
  direction: Rounding,
) {
  require stands_for(truncated, number.units), -126 <= truncated.exponent <= 127
  claim is_correct(truncated.round(is_negative, direction), number.units, is_negative, direction)

  floor = ((truncated.exponent + 126) << 23) + truncated.significand / 2
  quarters = 2 * (truncated.significand % 2) + Int(not truncated.is_boundary)
  half = 1 << (225 - 24 + truncated.exponent)
  shift_of_sum(1, 225 - 24 + truncated.exponent)
  shift_of_sum(225 - 24 - 126, truncated.exponent + 126)
  next_float(floor)
  prove floor / (1 << 23) == truncated.exponent + 127
  prove floor % (1 << 23) == truncated.significand / 2 - (1 << 23)
  prove value_of(floor) == 2 * (truncated.significand / 2) * half
  prove value_of(floor + 1) == value_of(floor) + 2 * half
  prove truncated.significand * half
    == value_of(floor) + (if truncated.significand % 2 == 1 { half } else { 0 })
  prove is_between(number.units, floor, quarters)
  prove number.units >= 1 << (225 - 126)
  answer = truncated.round(is_negative, direction)
  prove is_choice(answer, floor, quarters, is_negative, direction)
  choice_is_correct(answer, floor, quarters, number, is_negative, direction)
}

proof fn rounds_tiny(truncated: Truncated, number: Number, is_negative: Bool, direction: Rounding) {
  require stands_for(truncated, number.units), truncated.exponent < -126
  claim is_correct(truncated.round(is_negative, direction), number.units, is_negative, direction)

  digits = 2 * truncated.significand + Int(not truncated.is_boundary)
  count = min(-124 - truncated.exponent, 27)
  (floor, twice_rest) = (digits >> count, 2 * (digits % (1 << count)))
  quarters = Int(twice_rest > 0) + Int(twice_rest >= 1 << count) + Int(twice_rest > 1 << count)
  prove 0 <= floor < 1 << 23
  prove value_of(floor) == floor << 76 and value_of(floor + 1) == (floor + 1) << 76
  if truncated.exponent <= -151 {
    shift_of_sum(225 - 24 + truncated.exponent, -151 - truncated.exponent)
    prove 0 < number.units < 1 << 75
    prove is_between(number.units, floor, quarters)
  } else {
    prove is_between(number.units, floor, quarters) by { cases count }
  }

  answer = truncated.round(is_negative, direction)
  prove is_choice(answer, floor, quarters, is_negative, direction) by { cases count }
  choice_is_correct(answer, floor, quarters, number, is_negative, direction)
}

// The number is on the float `floor` if `quarters` is 0, and halfway to the next if it's 2.
// For 1 and 3, it's somewhere before or after that point.
spec fn is_between(number: Int, floor: Int, quarters: Int) -> Bool {
  (below, above) = (value_of(floor), value_of(floor + 1))
  (quarters == 0 and number == below)
    or (quarters == 1 and below < number and 2 * number < below + above)
    or (quarters == 2 and 2 * number == below + above)
    or (quarters == 3 and below + above < 2 * number and number < above)
}

// The answer is `floor` or the next float, whichever the direction picks for such a number.
spec fn is_choice(
  answer: Rounded,
  floor: Int,
  quarters: Int,
  is_negative: Bool,
  direction: Rounding,
) -> Bool {
  goes_up = match direction {
    :nearest_even => quarters + floor % 2 > 2
    :nearest_away => quarters >= 2
    :toward_zero => false
    :upward => quarters > 0 and not is_negative
    :downward => quarters > 0 and is_negative
  }

  magnitude = floor + Int(goes_up)
  Int(answer.bits) == magnitude + (Int(is_negative) << 31)
    and answer.inexact == (quarters > 0)
    and answer.overflow == (magnitude == infinity)
    and answer.underflow == (quarters > 0 and floor < 1 << 23)
}

proof fn choice_is_correct(
  answer: Rounded,
  floor: Int,
  quarters: Int,
  number: Number,
  is_negative: Bool,
  direction: Rounding,
) {
  require 0 <= floor < infinity, is_between(number.units, floor, quarters)
  require is_choice(answer, floor, quarters, is_negative, direction)
  claim is_correct(answer, number.units, is_negative, direction)

  next_float(floor)
  next_float(floor + 1)
  floats_grow(floor + 1, infinity)
  if floor < 1 << 23 { floats_grow(floor + 1, 1 << 23) } else { floats_grow(1 << 23, floor) }
  prove value_of(infinity) == 1 << (225 + 128) and value_of(1 << 23) == 1 << (225 - 126)
  prove value_of(floor) < value_of(floor + 1) < value_of(floor + 2)
}

proof fn next_float(magnitude: Int) {
  require magnitude >= 0
  claim value_of(magnitude + 1) == value_of(magnitude) + (1 << (75 + max(magnitude / (1 << 23), 1)))

  shift_of_sum(1, 75 + magnitude / (1 << 23))
}

proof fn floats_grow(low: Int, high: Int) {
  require 0 <= low <= high
  decreases high - low
  claim value_of(low) <= value_of(high)

  if low < high {
    next_float(low)
    floats_grow(low + 1, high)
  }
}
