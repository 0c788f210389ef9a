// The laws for a y that's a fraction.

part of proved

// Both ways that `pow_fraction` has of its own give the right answer, or none.
pub proof fn fraction_paths_are_right(
  x: u32,
  numerator: i32,
  denominator: i32,
  direction: Rounding,
) {
  claim if signed.fraction_power(x, numerator, denominator, direction) is some(bits) {
    is_right_for_fraction(Rounded { bits, inexact: true }, x, numerator, denominator, direction)
  }

  claim if careful.fraction_power(x, numerator, denominator, direction) returns answer {
    is_right_for_fraction(answer, x, numerator, denominator, direction)
  }

  signed_fraction_is_right(x, numerator, denominator, direction)
  if careful.fraction_power(x, numerator, denominator, direction) returns answer {
    careful_fraction_is_right(answer, x, numerator, denominator, direction)
  }
}

// A fraction whose value is a float has the answer that's right for that float.
pub proof fn fractions_agree_with_floats(
  x: u32,
  numerator: i32,
  denominator: i32,
  y: u32,
  direction: Rounding,
) {
  require denominator != 0, is_finite(y), signed_value(y) * denominator == Int(numerator) << 225
  claim every answer: Rounded {
    is_right_for_fraction(answer, x, numerator, denominator, direction)
      == is_right(answer, x, y, direction)
  } by {
    float_fraction_agrees(answer, x, numerator, denominator, y, direction)
  }
}

// Equal fractions have the same answer. So no fraction has two.
pub proof fn equal_fractions_agree(
  x: u32,
  first: (i32, i32),
  second: (i32, i32),
  direction: Rounding,
) {
  require first.1 != 0, second.1 != 0, Int(first.0) * second.1 == Int(second.0) * first.1
  claim every a: Rounded {
    every b: Rounded {
      if is_right_for_fraction(a, x, first.0, first.1, direction)
          and is_right_for_fraction(b, x, second.0, second.1, direction) {
        a == b
      }
    }
  } by {
    divisors.lowest_terms_are_unique(first.0, first.1, second.0, second.1)
    y = lowest_terms(first.0, first.1)
    correct_answers_agree(
      a,
      b,
      Number { units: true_size(x, y) },
      has_minus(x) and has_odd_parts(y),
      direction,
    )
  }
}

// `invalid` and `divide_by_zero` never come with another flag, and no NaN goes unnoticed. An odd
// denominator never makes a NaN, and a minus sign only ever comes from x.
pub proof fn fractions_hide_no_error(
  answer: Rounded,
  x: u32,
  numerator: i32,
  denominator: i32,
  direction: Rounding,
) {
  require is_right_for_fraction(answer, x, numerator, denominator, direction)
  claim if answer.invalid {
    answer == Rounded { bits: answer.bits, invalid: true } and is_nan(answer.bits)
  }

  claim if answer.divide_by_zero {
    answer == Rounded { bits: answer.bits, divide_by_zero: true }
      and answer.bits is 0x7f80_0000 | 0xff80_0000
  }

  claim if is_nan(answer.bits) and not is_nan(x) { answer.invalid }
  claim if is_signaling(x) or denominator == 0 { answer.invalid }
  claim if not is_nan(x) and denominator % 2 != 0 { not is_nan(answer.bits) }
  claim if has_minus(answer.bits) { has_minus(x) }
}

// A NaN's mark is never lost or changed, even by a denominator of zero, and none is made up.
pub proof fn fractions_keep_marks(
  answer: Rounded,
  x: u32,
  numerator: i32,
  denominator: i32,
  direction: Rounding,
) {
  require is_right_for_fraction(answer, x, numerator, denominator, direction), is_nan(answer.bits)
  claim answer.bits == if is_nan(x) { x } else { 0x7fc0_0000 }
}

// A quiet NaN isn't an error. It stays as it is, unless the fraction is zero.
pub proof fn fractions_keep_points_missing(
  answer: Rounded,
  x: u32,
  numerator: i32,
  denominator: i32,
  direction: Rounding,
) {
  require is_right_for_fraction(answer, x, numerator, denominator, direction)
  require is_nan(x), not is_signaling(x), denominator != 0
  claim answer == Rounded { bits: if numerator == 0 { 0x3f80_0000 } else { x } }
}

// A power that's exactly some float comes back as that float, with no flags, in whatever terms the
// fraction is given.
pub proof fn exact_fraction_powers_are_kept(
  x: u32,
  numerator: i32,
  denominator: i32,
  float: u32,
  answer: Rounded,
  direction: Rounding,
) {
  require 0 < size_of(x), is_finite(x), 0 < float < infinity, numerator != 0, denominator > 0
  require compare_power(size_of(x), Ratio { top: numerator, bottom: denominator }, size_of(float))
    == 0
  require is_right_for_fraction(answer, x, numerator, denominator, direction)
  claim if not has_minus(x) { answer == Rounded { bits: float } }
  claim if has_minus(x) and denominator % 2 == 1 {
    answer == Rounded { bits: if numerator % 2 == 0 { float } else { float + 0x8000_0000 } }
  }

  y = lowest_terms(numerator, denominator)
  true_power.equal_ratios_agree(
    size_of(x),
    y,
    Ratio { top: numerator, bottom: denominator },
    size_of(float),
  )
  true_power.exact_power(size_of(x), y, size_of(float))
  divisors.twos_give_parities(numerator, denominator)
  if listed_for_fraction(x, y) is none {
    float_is_its_own_rounding(float, answer, has_minus(x) and has_odd_parts(y), direction)
  }
}

// For example, (-125)^(1/3) is -5. This is worked out from the definitions, without the package's
// code.
pub proof fn cube_root_of_minus_125(answer: Rounded, direction: Rounding) {
  require is_right_for_fraction(answer, 0xc2fa_0000, 1, 3, direction)
  claim answer == Rounded { bits: 0xc0a0_0000 }

  // 5^3 is 125.
  true_power.compare_by_digits(125, 0, Ratio { top: 1, bottom: 3 }, 1, 3, 5, 0)
  exact_fraction_powers_are_kept(0xc2fa_0000, 1, 3, 0x40a0_0000, answer, direction)
}
