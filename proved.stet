// The package's laws, which lead up to crpow.stet's claim that every answer `is_right`. This file
// is only here for its proofs, and users can't import it.
//
// A number here is a whole count of 2^-225. That's fine enough for every boundary to be one, with
// at least one more between each boundary and the next.

part proved_fractions, proved_paths, proved_steps

import ./core/binary32
import ./core/careful
import ./core/estimate { Estimate }
import ./core/rough
import ./core/rounding { Rounded, Rounding, Truncated }
import ./core/signed
import ./core/special
import ./core/whole
import ./proofs/arithmetic { order, shifts_cancel }
import ./proofs/divisors
import ./proofs/factors { twos_add, twos_divide, twos_in }
import ./right_answer {
  float_ratio, has_minus, has_odd_parts, infinity, is_correct, is_finite, is_nan, is_odd, is_right,
  is_right_for_fraction, is_rounding, is_signaling, listed_answer, listed_for_fraction,
  listed_power, true_size,
}
import ./true_power {
  Ratio, compare_power, gcd, lowest_terms, ratio_of, same_side, signed_value, size_of, value_of,
}

// A law takes one of these and not a plain Int, which the prover may limit to 64 bits.
pub spec data Number { units: Int }

spec fn stands_for(truncated: Truncated, number: Int) -> Bool {
  below = truncated.significand << (225 - 24 + truncated.exponent)
  above = (truncated.significand + 1) << (225 - 24 + truncated.exponent)
  if truncated.is_boundary { number == below } else { below < number < above }
}

// Every way that `pow` has gives the right answer, or none.
pub proof fn every_path_is_right(x: u32, y: u32, direction: Rounding) {
  claim if whole.power(x, y, direction) is some(answer) { is_right(answer, x, y, direction) }
  claim if rough.power(x, y, direction) is some(bits) {
    is_right(Rounded { bits, inexact: true }, x, y, direction)
  }

  claim if signed.negative_power(x, y, direction) is some(bits) {
    is_right(Rounded { bits, inexact: true }, x, y, direction)
  }

  claim if careful.power(x, y, direction) returns answer { is_right(answer, x, y, direction) }

  whole_is_right(x, y, direction)
  rough_is_right(x, y, direction)
  negative_is_right(x, y, direction)
  if careful.power(x, y, direction) returns answer { careful_is_right(answer, x, y, direction) }
}

// There's only one right answer, so every path gives the same one, on any machine.
pub proof fn only_one_answer(x: u32, y: u32, direction: Rounding) {
  claim every a: Rounded {
    every b: Rounded {
      if is_right(a, x, y, direction) and is_right(b, x, y, direction) { a == b }
    }
  } by {
    right_answers_agree(a, b, x, y, direction)
  }
}

// `invalid` and `divide_by_zero` never come with another flag, or with a finite result.
pub proof fn error_flags_come_alone(answer: Rounded, x: u32, y: u32, direction: Rounding) {
  require is_right(answer, x, y, direction)
  claim if answer.invalid {
    answer == Rounded { bits: answer.bits, invalid: true } and is_nan(answer.bits)
  }

  claim if answer.divide_by_zero {
    answer == Rounded { bits: answer.bits, divide_by_zero: true }
      and answer.bits is 0x7f80_0000 | 0xff80_0000
  }
}

// A NaN never comes back unflagged, unless a quiet one went in. A signaling one is never hidden.
pub proof fn no_nan_goes_unnoticed(answer: Rounded, x: u32, y: u32, direction: Rounding) {
  require is_right(answer, x, y, direction)
  claim if is_nan(answer.bits) and not is_nan(x) and not is_nan(y) { answer.invalid }
  claim if is_signaling(x) or is_signaling(y) { is_nan(answer.bits) and answer.invalid }
}

// A NaN's mark is never lost or changed, and none is made up. If both operands have one, x's wins.
pub proof fn marks_are_kept(answer: Rounded, x: u32, y: u32, direction: Rounding) {
  require is_right(answer, x, y, direction), is_nan(answer.bits)
  claim if is_nan(x) { answer.bits == x }
  claim if is_nan(y) and not is_nan(x) { answer.bits == y }
  claim if not is_nan(x) and not is_nan(y) { answer.bits == 0x7fc0_0000 }
}

// A quiet NaN isn't an error. It stays a NaN, unless the power is 1 whatever number it stands for.
pub proof fn missing_points_stay_missing(answer: Rounded, x: u32, y: u32, direction: Rounding) {
  require is_right(answer, x, y, direction)
  require is_nan(x) or is_nan(y), not is_signaling(x), not is_signaling(y)
  claim answer == Rounded { bits: answer.bits }
  claim if x == 0x3f80_0000 or y is 0 | 0x8000_0000 {
    answer.bits == 0x3f80_0000
  } else {
    is_nan(answer.bits)
  }
}

// A power that's exactly some float comes back as that float, with no flags.
pub proof fn exact_powers_are_kept(
  x: u32,
  y: u32,
  float: u32,
  answer: Rounded,
  direction: Rounding,
) {
  require 0 < x < infinity, 0 < float < infinity, listed_power(x, y) is none
  require compare_power(size_of(x), float_ratio(y), size_of(float)) == 0
  claim is_right(answer, x, y, direction) == (answer == Rounded { bits: float })

  true_power.exact_power(size_of(x), float_ratio(y), size_of(float))
  number = Number { units: true_size(x, float_ratio(y)) }
  choice_is_correct(Rounded { bits: float }, float, 0, number, false, direction)
  right_answers_agree(answer, Rounded { bits: float }, x, y, direction)
}

// For example, 9^0.5 is 3. This is worked out from the definitions, without the package's code.
pub proof fn root_of_nine_is_three(answer: Rounded, direction: Rounding) {
  spec (nine, half, three) = (0x4110_0000, 0x3f00_0000, 0x4040_0000)

  claim is_right(answer, nine, half, direction) == (answer == Rounded { bits: three })

  true_power.compare_by_digits(9, 0, ratio_of(1 << 224), 1, 2, 3, 0)
  exact_powers_are_kept(nine, half, three, answer, direction)
}

// The special rules are those cases, and the powers of -1. They give every power its right sign.
pub proof fn special_rules_are_listed(x: u32, y: u32) {
  claim special.is_negative(x, y) == (has_minus(x) and is_odd(y))
  claim special.power(x, y)
    == if listed_power(x, y) is none and x == 0xbf80_0000 {
      some(Rounded { bits: if is_odd(y) { x } else { 0x3f80_0000 } })
    } else {
      listed_answer(x, y)
    }

  parity_is_right(y & 0x7fff_ffff)
}

// Rounding a number's first 25 bits gives the bits and flags that rounding the number itself would.
pub proof fn rounds_once(
  truncated: Truncated,
  number: Number,
  is_negative: Bool,
  direction: Rounding,
) {
  require stands_for(truncated, number.units)
  claim is_correct(truncated.round(is_negative, direction), number.units, is_negative, direction)

  if truncated.exponent > 127 {
    rounds_huge(truncated, number, is_negative, direction)
  } else if truncated.exponent >= -126 {
    rounds_normal(truncated, number, is_negative, direction)
  } else {
    rounds_tiny(truncated, number, is_negative, direction)
  }
}

// When an estimate is accepted, its one answer is right for every number in its error range.
pub proof fn whole_range_agrees(
  range: Estimate,
  number: Number,
  is_negative: Bool,
  direction: Rounding,
) {
  require is_inside(range, number.units)

  claim if range.settle() is some(truncated) {
    is_correct(truncated.round(is_negative, direction), number.units, is_negative, direction)
  }

  if range.settle() is some(truncated) {
    // This isn't needed, but it makes the proof several times quicker.
    shift_of_sum(24, 225 - 24 + range.exponent)
    rounds_once(truncated, number, is_negative, direction)
  }
}

spec fn is_inside(range: Estimate, number: Int) -> Bool {
  (range.low << (225 + range.exponent)) < (number << 61) < (range.high << (225 + range.exponent))
}

// The same goes for the rough estimate, which does its own rounding.
pub proof fn rough_range_agrees(t: Int, excess: Int, number: Number, direction: Rounding) {
  require -(1 << 63) <= t < 1 << 63, -(1 << 39) <= excess <= 1 << 39

  spec position = (127 << 41) + t + excess

  claim if rough.settle(t, excess, direction) is some(bits) and is_near(position, number.units) {
    is_correct(Rounded { bits, inexact: true }, number.units, false, direction)
  }

  if rough.settle(t, excess, direction) is some(bits) and is_near(position, number.units) {
    truncated = Truncated {
      significand: (1 << 24) + (position >> 17) % (1 << 24),
      exponent: (position >> 41) - 127,
      is_boundary: false,
    }

    prove truncated.round(false, direction) == Rounded { bits, inexact: true }
    range_stands_for(position, truncated, number)
    rounds_once(truncated, number, false, direction)
  }
}

spec fn is_near(position: Int, number: Int) -> Bool {
  value_at(position - rough.error) < number < value_at(position + rough.error)
}

// The value of a position, which is a float's bits with 18 more on the end.
spec fn value_at(position: Int) -> Int {
  (field, fraction) = (position >> 41, position % (1 << 41))
  if field <= 0 {
    position << (225 - 149 - 18)
  } else {
    ((1 << 41) + fraction) << (225 - 150 - 18 + field)
  }
}

// If the rough estimate is right about |x|^y, it's right about the power of a negative x.
pub proof fn negative_agrees(x: u32, y: u32, number: Number, direction: Rounding) {
  require every way: Rounding {
    if rough.power(x & 0x7fff_ffff, y, way) is some(bits) {
      is_correct(Rounded { bits, inexact: true }, number.units, false, way)
    }
  }

  claim if signed.negative_power(x, y, direction) is some(bits) {
    is_correct(Rounded { bits, inexact: true }, number.units, special.is_negative(x, y), direction)
  }
}

// Any answer that core/whole.stet gives for x, x^2, x^3 or x^4 is the true power, rounded once.
pub proof fn products_are_correct(x: u32, y: u32, number: Number, direction: Rounding) {
  spec (m, twos) = (significand_of(x), exponent_of(x) - 23)

  require -126 <= exponent_of(x) <= 127
  require (y == 0x3f80_0000 and is_scaled(number, m, twos))
    or (y == 0x4000_0000 and is_scaled(number, m * m, 2 * twos))
    or (y == 0x4040_0000 and is_scaled(number, m * m * m, 3 * twos))
    or (y == 0x4080_0000 and is_scaled(number, m * m * m * m, 4 * twos))

  claim if whole.power(x, y, direction) is some(answer) {
    is_correct(answer, number.units, x >= 1 << 31 and y is 0x3f80_0000 | 0x4040_0000, direction)
  }

  (exponent, sign) = (exponent_of(x), x & 0x8000_0000)
  prove m == Int(x & 0x7f_ffff) | (1 << 23) and exponent == (Int(x >> 23) & 0xff) - 127
  if whole.power(x, y, direction) is none { return }
  if y == 0x3f80_0000 {
    shift_of_sum(69, 133 + exponent)
    product_rounds(m << 28, Number { units: m << 69 }, exponent, sign, number, direction)
  } else if y == 0x4000_0000 {
    product_rounds(
      (m * m) << 5,
      Number { units: (m * m) << 46 },
      2 * exponent,
      0,
      number,
      direction,
    )
  } else if y == 0x4040_0000 {
    shift_of_sum(23, 133 + 3 * exponent)
    cube_is_cut_short(m)
    product_rounds(
      whole.cube(m),
      Number { units: (m * m * m) << 23 },
      3 * exponent,
      sign,
      number,
      direction,
    )
  } else {
    fourth_power_is_cut_short(m)
    product_rounds(
      whole.fourth_power(m),
      Number { units: m * m * m * m },
      4 * exponent,
      0,
      number,
      direction,
    )
  }
}

// So is any that it gives for 1 / x. If that isn't a whole count, the nearest odd one stands in
// for it, since no boundary lies between them.
pub proof fn reciprocal_is_correct(x: u32, number: Number, direction: Rounding) {
  spec (m, count) = (significand_of(x), number.units)

  require -126 <= exponent_of(x) <= 127

  spec dividend = 1 << (225 + 23 - exponent_of(x))

  require count * m == dividend or (count % 2 == 1 and (count - 1) * m < dividend < (count + 1) * m)

  claim if whole.power(x, 0xbf80_0000, direction) is some(answer) {
    is_correct(answer, count, x >= 1 << 31, direction)
  }

  (exponent, sign) = (exponent_of(x), x & 0x8000_0000)
  if whole.reciprocal(m, exponent) is some(position) {
    quotient_stands_for(m, exponent, position, number)
    position_rounds(position, sign, number, direction)
  }
}

// A normal float's size is significand_of(x) * 2^(exponent_of(x) - 23).
spec fn significand_of(x: u32) -> Int { (1 << 23) + Int(x) % (1 << 23) }
spec fn exponent_of(x: u32) -> Int { Int(x) / (1 << 23) % 256 - 127 }

spec fn is_scaled(number: Number, digits: Int, twos: Int) -> Bool {
  twos >= -225 and number.units == digits << (225 + twos)
}
