// What `pow_fraction` owes, and the laws that follow from that.

part of proved

// The answer that `pow_fraction` owes: a listed one, or else the true power, rounded once.
pub spec fn is_right_for_fraction(
  answer: Rounded,
  x: u32,
  numerator: i32,
  denominator: i32,
  direction: Rounding,
) -> Bool {
  opaque

  if denominator == 0 {
    return answer == Rounded { bits: 0x7fc0_0000, invalid: true }
  }

  y = lowest_terms(numerator, denominator)
  if listed_for_fraction(x, y) is some(listed) { return answer == listed }
  is_correct(answer, true_size(x, y), has_minus(x) and has_odd_parts(y), direction)
}

// The special cases of a y that's in lowest terms. It's none for the rest, where x is finite,
// neither is zero, and x^y is a real number.
spec fn listed_for_fraction(x: u32, y: Ratio) -> Rounded? {
  (size, nan) = (Int(x) % (1 << 31), u32(0x7fc0_0000))
  zero: u32 = if has_minus(x) and has_odd_parts(y) { 1 << 31 } else { 0 }
  infinite = zero + u32(infinity)
  if is_signaling(x) { return Rounded { bits: nan, invalid: true } }
  if y.top == 0 { return Rounded { bits: 0x3f80_0000 } }
  if is_nan(x) { return Rounded { bits: nan } }
  if size == 0 {
    return if y.top > 0 {
      Rounded { bits: zero }
    } else {
      Rounded { bits: infinite, divide_by_zero: true }
    }
  }

  if size == infinity {
    return Rounded { bits: if y.top > 0 { infinite } else { zero } }
  }

  if has_minus(x) and y.bottom % 2 == 0 { return Rounded { bits: nan, invalid: true } }
  none
}

spec fn has_odd_parts(y: Ratio) -> Bool { y.top % 2 != 0 and y.bottom % 2 != 0 }

// Both ways that `pow_fraction` has of its own give the right answer, or none.
pub proof fn fraction_paths_are_right(
  x: u32,
  numerator: i32,
  denominator: i32,
  direction: Rounding,
) {
  claim if negative.fraction_power(x, numerator, denominator, direction) is some(bits) {
    is_right_for_fraction(Rounded { bits, inexact: true }, x, numerator, denominator, direction)
  }

  claim if careful.fraction_power(x, numerator, denominator, direction) returns answer {
    is_right_for_fraction(answer, x, numerator, denominator, direction)
  }

  signed_fraction_is_right(x, numerator, denominator, direction)
  if careful.fraction_power(x, numerator, denominator, direction) returns answer {
    careful_fraction_is_right(answer, x, numerator, denominator, direction)
  }
}

// A fraction whose value is a float has the answer that's right for that float.
pub proof fn fractions_agree_with_floats(
  x: u32,
  numerator: i32,
  denominator: i32,
  y: u32,
  direction: Rounding,
) {
  require denominator != 0, is_finite(y), signed_value(y) * denominator == Int(numerator) << 225
  claim every answer: Rounded {
    is_right_for_fraction(answer, x, numerator, denominator, direction)
      == is_right(answer, x, y, direction)
  } by {
    float_fraction_agrees(answer, x, numerator, denominator, y, direction)
  }
}
