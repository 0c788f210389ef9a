// What it means for an answer to be right. This file and true_power.stet are the whole definition,
// and they call none of the code that it judges. proved.stet has the laws that are built on it.
//
// A number here is a whole count of 2^-225. That's fine enough for every boundary to be one, with
// at least one more between each boundary and the next. A "magnitude" is a float's bits without the
// sign.

import ./core/rounding { Rounded, Rounding }
import ./true_power { Ratio, lowest_terms, power_of, ratio_of, signed_value, size_of, value_of }

pub const infinity = 0x7f80_0000

// The answer that `pow` owes: the listed one, or else the true power, rounded once.
pub spec fn is_right(answer: Rounded, x: u32, y: u32, direction: Rounding) -> Bool {
  opaque

  if listed_answer(x, y) is some(listed) { return answer == listed }
  is_correct(answer, true_size(x, float_ratio(y)), has_minus(x) and is_odd(y), direction)
}

// The answer that `pow_fraction` owes: a listed one, or else the true power, rounded once.
pub spec fn is_right_for_fraction(
  answer: Rounded,
  x: u32,
  numerator: i32,
  denominator: i32,
  direction: Rounding,
) -> Bool {
  opaque

  if denominator == 0 {
    return answer == Rounded { bits: if is_nan(x) { x } else { 0x7fc0_0000 }, invalid: true }
  }

  y = lowest_terms(numerator, denominator)
  if listed_for_fraction(x, y) is some(listed) { return answer == listed }
  is_correct(answer, true_size(x, y), has_minus(x) and has_odd_parts(y), direction)
}

// |x|^y, for an x that isn't zero.
pub spec fn true_size(x: u32, y: Ratio) -> Int { power_of(max(size_of(x), 1), y) }

pub spec fn float_ratio(y: u32) -> Ratio { ratio_of(signed_value(y)) }

// The answer is a number of that size and sign, rounded once, with all five flags right.
pub spec fn is_correct(
  answer: Rounded,
  number: Int,
  is_negative: Bool,
  direction: Rounding,
) -> Bool {
  magnitude = Int(answer.bits) % (1 << 31)
  (answer.bits >= 1 << 31) == is_negative
    and is_rounding(magnitude, number, is_negative, direction)
    and answer.inexact == (magnitude == infinity or value_of(magnitude) != number)
    and answer.overflow == (magnitude == infinity or number >= 1 << (225 + 128))
    and answer.underflow == (answer.inexact and number < 1 << (225 - 126))
    and not answer.invalid
    and not answer.divide_by_zero
}

// IEEE 754's definition of rounding, in terms of the floats on either side of the answer.
pub spec fn is_rounding(
  magnitude: Int,
  number: Int,
  is_negative: Bool,
  direction: Rounding,
) -> Bool {
  value = value_of(magnitude)
  is_outward = direction == (if is_negative { Rounding.downward } else { Rounding.upward })
  if magnitude > infinity { return false }
  if value > number {
    before = value_of(magnitude - 1)
    match direction {
      :nearest_even => value - number < number - before
        or (value - number == number - before and magnitude % 2 == 0)
      :nearest_away => value - number <= number - before
      else => is_outward and before < number
    }
  } else if magnitude == infinity {
    is_outward or direction is :nearest_even | :nearest_away
  } else {
    after = value_of(magnitude + 1)
    match direction {
      :nearest_even =>
        number - value < after - number or (number - value == after - number and magnitude % 2 == 0)
      :nearest_away => number - value < after - number
      else => if is_outward { number == value } else { number < after or magnitude + 1 == infinity }
    }
  }
}

// A listed power, with its flags.
pub spec fn listed_answer(x: u32, y: u32) -> Rounded? {
  bits = try listed_power(x, y)
  Rounded { bits, invalid: is_invalid(x, y), divide_by_zero: divides_by_zero(x, y) }
}

// The cases of `pow` that IEEE 754 lists (section 9.2.1, and 6.2 for a signaling NaN, though here
// that isn't made quiet). It's none for the rest, where x and y are finite and aren't zero, and x^y
// is a real number.
pub spec fn listed_power(x: u32, y: u32) -> u32? {
  (x_size, y_size) = (Int(x) % (1 << 31), Int(y) % (1 << 31))
  (zero, one, infinite) = (u32(0), u32(0x3f80_0000), u32(infinity))
  nan: u32 = if is_nan(x) { x } else if is_nan(y) { y } else { 0x7fc0_0000 }
  sign: u32 = if has_minus(x) and is_odd(y) { 1 << 31 } else { 0 }
  if is_signaling(x) or is_signaling(y) { return nan }
  if y_size == 0 or x == one { return one }
  if x_size > infinity or y_size > infinity { return nan }
  if x_size == 0 {
    return sign + if has_minus(y) { infinite } else { zero }
  }

  if y_size == infinity {
    if x_size == one { return one }
    return if (x_size < one) == has_minus(y) { infinite } else { zero }
  }

  if x_size == infinity {
    return sign + if has_minus(y) { zero } else { infinite }
  }

  if has_minus(x) and size_of(y) % (1 << 225) != 0 { return nan }
  none
}

spec fn is_invalid(x: u32, y: u32) -> Bool {
  if is_signaling(x) or is_signaling(y) { return true }
  is_finite(x) and signed_value(x) < 0 and is_finite(y) and size_of(y) % (1 << 225) != 0
}

spec fn divides_by_zero(x: u32, y: u32) -> Bool {
  size_of(x) == 0 and is_finite(y) and signed_value(y) < 0
}

// The special cases of a y that's in lowest terms. It's none for the rest, where x is finite,
// neither is zero, and x^y is a real number.
pub spec fn listed_for_fraction(x: u32, y: Ratio) -> Rounded? {
  (size, nan) = (Int(x) % (1 << 31), u32(0x7fc0_0000))
  zero: u32 = if has_minus(x) and has_odd_parts(y) { 1 << 31 } else { 0 }
  infinite = zero + u32(infinity)
  if is_signaling(x) { return Rounded { bits: x, invalid: true } }
  if y.top == 0 { return Rounded { bits: 0x3f80_0000 } }
  if is_nan(x) { return Rounded { bits: x } }
  if size == 0 {
    return if y.top > 0 {
      Rounded { bits: zero }
    } else {
      Rounded { bits: infinite, divide_by_zero: true }
    }
  }

  if size == infinity {
    return Rounded { bits: if y.top > 0 { infinite } else { zero } }
  }

  if has_minus(x) and y.bottom % 2 == 0 { return Rounded { bits: nan, invalid: true } }
  none
}

pub spec fn has_minus(bits: u32) -> Bool { bits >= 1 << 31 }

pub spec fn is_finite(bits: u32) -> Bool { Int(bits) % (1 << 31) < infinity }

pub spec fn is_odd(bits: u32) -> Bool { is_finite(bits) and size_of(bits) % (2 << 225) == 1 << 225 }

pub spec fn has_odd_parts(y: Ratio) -> Bool { y.top % 2 != 0 and y.bottom % 2 != 0 }

pub spec fn is_nan(bits: u32) -> Bool { Int(bits) % (1 << 31) > infinity }

pub spec fn is_signaling(bits: u32) -> Bool { is_nan(bits) and Int(bits) % (1 << 23) < 1 << 22 }
