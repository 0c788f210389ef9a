// The package's laws, in the terms of right_answer.stet. They lead up to crpow.stet's claim that
// every answer `is_right`, and say what follows from that. Users can't import this file.
//
// The laws about whole calls with a float y come first, and then those about single steps of a
// call. proved_fractions.stet has the laws for a fraction. To judge a law, read its `require` and
// `claim` lines. What's below them is only its proof, and the lemmas for that are in proofs/.

part proved_fractions, proofs/proved_paths, proofs/proved_steps

import ./core/binary32
import ./core/careful
import ./core/estimate { Estimate }
import ./core/rough
import ./core/rounding { Rounded, Rounding, Truncated }
import ./core/signed
import ./core/special
import ./core/whole
import ./proofs/arithmetic { order, shifts_cancel }
import ./proofs/divisors
import ./proofs/factors { twos_add, twos_divide, twos_in }
import ./right_answer {
  float_ratio, has_minus, has_odd_parts, infinity, is_correct, is_finite, is_nan, is_odd, is_right,
  is_right_for_fraction, is_rounding, is_signaling, listed_answer, listed_for_fraction,
  listed_power, true_size,
}
import ./true_power {
  Ratio, compare_power, gcd, lowest_terms, ratio_of, same_side, signed_value, size_of, value_of,
}

// Every way that `pow` has gives the right answer, or none.
pub proof fn every_path_is_right(x: u32, y: u32, direction: Rounding) {
  claim if whole.power(x, y, direction) is some(answer) { is_right(answer, x, y, direction) }
  claim if rough.power(x, y, direction) is some(bits) {
    is_right(Rounded { bits, inexact: true }, x, y, direction)
  }

  claim if signed.negative_power(x, y, direction) is some(bits) {
    is_right(Rounded { bits, inexact: true }, x, y, direction)
  }

  claim if careful.power(x, y, direction) returns answer { is_right(answer, x, y, direction) }

  whole_is_right(x, y, direction)
  rough_is_right(x, y, direction)
  negative_is_right(x, y, direction)
  if careful.power(x, y, direction) returns answer { careful_is_right(answer, x, y, direction) }
}

// There's only one right answer, so every path gives the same one, on any machine.
pub proof fn only_one_answer(x: u32, y: u32, direction: Rounding) {
  claim every a: Rounded {
    every b: Rounded {
      if is_right(a, x, y, direction) and is_right(b, x, y, direction) { a == b }
    }
  } by {
    right_answers_agree(a, b, x, y, direction)
  }
}

// `invalid` and `divide_by_zero` never come with another flag, or with a finite result.
pub proof fn error_flags_come_alone(answer: Rounded, x: u32, y: u32, direction: Rounding) {
  require is_right(answer, x, y, direction)
  claim if answer.invalid {
    answer == Rounded { bits: answer.bits, invalid: true } and is_nan(answer.bits)
  }

  claim if answer.divide_by_zero {
    answer == Rounded { bits: answer.bits, divide_by_zero: true }
      and answer.bits is 0x7f80_0000 | 0xff80_0000
  }
}

// A NaN never comes back unflagged, unless a quiet one went in. A signaling one is never hidden.
pub proof fn no_nan_goes_unnoticed(answer: Rounded, x: u32, y: u32, direction: Rounding) {
  require is_right(answer, x, y, direction)
  claim if is_nan(answer.bits) and not is_nan(x) and not is_nan(y) { answer.invalid }
  claim if is_signaling(x) or is_signaling(y) { is_nan(answer.bits) and answer.invalid }
}

// A NaN's mark is never lost or changed, and none is made up. If both operands have one, x's wins.
pub proof fn marks_are_kept(answer: Rounded, x: u32, y: u32, direction: Rounding) {
  require is_right(answer, x, y, direction), is_nan(answer.bits)
  claim if is_nan(x) { answer.bits == x }
  claim if is_nan(y) and not is_nan(x) { answer.bits == y }
  claim if not is_nan(x) and not is_nan(y) { answer.bits == 0x7fc0_0000 }
}

// A quiet NaN isn't an error. It stays a NaN, unless the power is 1 whatever number it stands for.
pub proof fn missing_points_stay_missing(answer: Rounded, x: u32, y: u32, direction: Rounding) {
  require is_right(answer, x, y, direction)
  require is_nan(x) or is_nan(y), not is_signaling(x), not is_signaling(y)
  claim answer == Rounded { bits: answer.bits }
  claim if x == 0x3f80_0000 or y is 0 | 0x8000_0000 {
    answer.bits == 0x3f80_0000
  } else {
    is_nan(answer.bits)
  }
}

// A power that's exactly some float comes back as that float, with no flags.
pub proof fn exact_powers_are_kept(
  x: u32,
  y: u32,
  float: u32,
  answer: Rounded,
  direction: Rounding,
) {
  require 0 < x < infinity, 0 < float < infinity, listed_power(x, y) is none
  require compare_power(size_of(x), float_ratio(y), size_of(float)) == 0
  claim is_right(answer, x, y, direction) == (answer == Rounded { bits: float })

  true_power.exact_power(size_of(x), float_ratio(y), size_of(float))
  number = Number { units: true_size(x, float_ratio(y)) }
  choice_is_correct(Rounded { bits: float }, float, 0, number, false, direction)
  right_answers_agree(answer, Rounded { bits: float }, x, y, direction)
}

// For example, 9^0.5 is 3. This is worked out from the definitions, without the package's code.
pub proof fn root_of_nine_is_three(answer: Rounded, direction: Rounding) {
  spec (nine, half, three) = (0x4110_0000, 0x3f00_0000, 0x4040_0000)

  claim is_right(answer, nine, half, direction) == (answer == Rounded { bits: three })

  true_power.compare_by_digits(9, 0, ratio_of(1 << 224), 1, 2, 3, 0)
  exact_powers_are_kept(nine, half, three, answer, direction)
}

// The special rules are the listed cases, and the powers of -1. They give every power its right
// sign.
pub proof fn special_rules_are_listed(x: u32, y: u32) {
  claim special.is_negative(x, y) == (has_minus(x) and is_odd(y))
  claim special.power(x, y)
    == if listed_power(x, y) is none and x == 0xbf80_0000 {
      some(Rounded { bits: if is_odd(y) { x } else { 0x3f80_0000 } })
    } else {
      listed_answer(x, y)
    }

  parity_is_right(y & 0x7fff_ffff)
}

// A count of 2^-225. A law takes one of these and not a plain Int, which the prover may limit to 64
// bits.
pub spec data Number { units: Int }

// These are the first 25 bits of the number.
spec fn stands_for(truncated: Truncated, number: Int) -> Bool {
  below = truncated.significand << (225 - 24 + truncated.exponent)
  above = (truncated.significand + 1) << (225 - 24 + truncated.exponent)
  if truncated.is_boundary { number == below } else { below < number < above }
}

// Rounding a number's first 25 bits gives the bits and flags that rounding the number itself would.
pub proof fn rounds_once(
  truncated: Truncated,
  number: Number,
  is_negative: Bool,
  direction: Rounding,
) {
  require stands_for(truncated, number.units)
  claim is_correct(truncated.round(is_negative, direction), number.units, is_negative, direction)

  if truncated.exponent > 127 {
    rounds_huge(truncated, number, is_negative, direction)
  } else if truncated.exponent >= -126 {
    rounds_normal(truncated, number, is_negative, direction)
  } else {
    rounds_tiny(truncated, number, is_negative, direction)
  }
}

// When an estimate is accepted, its one answer is right for every number in its error range.
pub proof fn whole_range_agrees(
  range: Estimate,
  number: Number,
  is_negative: Bool,
  direction: Rounding,
) {
  require is_inside(range, number.units)

  claim if range.settle() is some(truncated) {
    is_correct(truncated.round(is_negative, direction), number.units, is_negative, direction)
  }

  if range.settle() is some(truncated) {
    // This isn't needed, but it makes the proof several times quicker.
    shift_of_sum(24, 225 - 24 + range.exponent)
    rounds_once(truncated, number, is_negative, direction)
  }
}

spec fn is_inside(range: Estimate, number: Int) -> Bool {
  (range.low << (225 + range.exponent)) < (number << 61) < (range.high << (225 + range.exponent))
}

// The same goes for the rough estimate, which does its own rounding.
pub proof fn rough_range_agrees(t: Int, excess: Int, number: Number, direction: Rounding) {
  require -(1 << 63) <= t < 1 << 63, -(1 << 39) <= excess <= 1 << 39

  spec position = (127 << 41) + t + excess

  claim if rough.settle(t, excess, direction) is some(bits) and is_near(position, number.units) {
    is_correct(Rounded { bits, inexact: true }, number.units, false, direction)
  }

  if rough.settle(t, excess, direction) is some(bits) and is_near(position, number.units) {
    truncated = Truncated {
      significand: (1 << 24) + (position >> 17) % (1 << 24),
      exponent: (position >> 41) - 127,
      is_boundary: false,
    }

    prove truncated.round(false, direction) == Rounded { bits, inexact: true }
    range_stands_for(position, truncated, number)
    rounds_once(truncated, number, false, direction)
  }
}

spec fn is_near(position: Int, number: Int) -> Bool {
  value_at(position - rough.error) < number < value_at(position + rough.error)
}

// The value of a position, which is a float's bits with 18 more on the end.
spec fn value_at(position: Int) -> Int {
  (field, fraction) = (position >> 41, position % (1 << 41))
  if field <= 0 {
    position << (225 - 149 - 18)
  } else {
    ((1 << 41) + fraction) << (225 - 150 - 18 + field)
  }
}
