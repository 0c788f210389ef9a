// The way to a power that works for every pair of operands: special rules, then an estimate to
// about 2^-52, then the test for exactness, and then more words.

import ../proofs/base_two { is_over_one, true_log2 }
import ../true_power { is_moderate, lowest_terms, ratio_of, signed_value, size_of }
import ./binary32 { Unpacked, infinity, one, sign_bit }
import ./exact
import ./exponent_y { ExponentY, FloatY, Fraction, huge_y_exponent }
import ./quick
import ./refine
import ./rounding { Rounded, Rounding, Truncated }
import ./special

// The answer is a special rule's, or else it's the true power's first 25 bits, rounded.
pub spec fn is_answer(answer: Rounded, x: u32, y: u32, direction: Rounding) -> Bool {
  if special.power(x, y) is some(ruled) { return answer == ruled }
  any number: Truncated {
    number.stands_for_power(size_of(x), ratio_of(signed_value(y)))
      and answer == number.round(special.is_negative(x, y), direction)
  }
}

pub fn power(x: u32, y: u32, direction: Rounding) -> Rounded {
  claim never panics except [refine.out_of_words, "deep recursion"]
  claim is_answer(result, x, y, direction)

  // This shortcut still pays, since the fast paths leave many ordinary operands. Without it, a
  // power that's out of range or next to 1 takes about 30% more instructions, and an exact root 10%
  // more. Those are the rows "any floats" and "exact" of bench/main.stet.
  if not special.is_ordinary(x, y) { return any_power(x, y, direction) }
  truncated_power(x, y).round(false, direction)
}

// The same as `power`, without its shortcut.
fn any_power(x: u32, y: u32, direction: Rounding) -> Rounded {
  claim is_answer(result, x, y, direction)

  if special.power(x, y) is some(ruled) { return ruled }
  truncated_power(x, y).round(special.is_negative(x, y), direction)
}

// Returns |x|^y, for operands that no special rule covers.
inline fn truncated_power(x: u32, y: u32) -> Truncated {
  proved require 0 < (x & ~sign_bit) < infinity and (x & ~sign_bit) != one
  proved require 0 < (y & ~sign_bit) < infinity
  claim result.stands_for_power(size_of(x), ratio_of(signed_value(y)))

  // The claims below this are about unpacked floats.
  proof binary32.unpack_keeps_value(x & ~sign_bit)
  proof binary32.unpack_keeps_value(y & ~sign_bit)

  size = binary32.unpack(y & ~sign_bit)

  // |log2 x| is over 2^-24, so with such a y the power is above 2^256 or below 2^-256.
  if size.exponent >= huge_y_exponent {
    proof huge_y_is_out_of_range(binary32.unpack(x & ~sign_bit), size, y >= sign_bit)
    return if special.grows(x, y) { quick.huge } else { quick.tiny }
  }

  first_bits(binary32.unpack(x & ~sign_bit), :float(FloatY { size, is_negative: y >= sign_bit }))
}

// The same as `is_answer`, for a fraction.
pub spec fn is_fraction_answer(
  answer: Rounded,
  x: u32,
  numerator: i32,
  denominator: i32,
  direction: Rounding,
) -> Bool {
  if special.fraction_power(x, numerator, denominator) is some(ruled) { return answer == ruled }
  any number: Truncated {
    number.stands_for_power(size_of(x), lowest_terms(numerator, denominator))
      and answer == number.round(special.fraction_sign(x, numerator, denominator) != 0, direction)
  }
}

pub fn fraction_power(x: u32, numerator: i32, denominator: i32, direction: Rounding) -> Rounded {
  claim never panics except [refine.out_of_words, "deep recursion"]
  claim is_fraction_answer(result, x, numerator, denominator, direction)

  if special.fraction_power(x, numerator, denominator) is some(ruled) { return ruled }

  proof binary32.unpack_keeps_value(x & ~sign_bit)
  size = first_bits(binary32.unpack(x & ~sign_bit), :fraction(Fraction(numerator, denominator)))
  size.round(special.fraction_sign(x, numerator, denominator) != 0, direction)
}

inline fn first_bits(x: Unpacked, y: ExponentY) -> Truncated {
  proved require is_over_one(x) or x.exponent < 0
  claim result.stands_for_power(x.units(), y.ratio())

  quick.truncated_power(x, y) else near_boundary(x, y)
}

fn near_boundary(x: Unpacked, y: ExponentY) -> Truncated {
  proved require is_moderate(x.units(), y.ratio())
  claim result.is_of_power(x.units(), y.ratio())

  exact.boundary_power(x, y) else refine.truncated_power(x, y)
}

proof fn huge_y_is_out_of_range(x: Unpacked, size: Unpacked, is_negative: Bool) {
  require is_over_one(x) or x.exponent < 0, size.exponent >= huge_y_exponent

  spec y = ratio_of(if is_negative { -size.units() } else { size.units() })

  claim if is_over_one(x) != is_negative {
    quick.huge.stands_for_power(x.units(), y)
  } else {
    quick.tiny.stands_for_power(x.units(), y)
  }

  shift_of_sum(234, size.exponent - huge_y_exponent)
  prove y.units() == y.top and y.times(true_log2(x)) == y.top * true_log2(x)
  base_two.log2_is_not_small(x)
  mul_monotonic(1 << 376, true_log2(x).abs(), size.units())
  base_two.log2_gives_order(x, y, 1, 0, 128)
  base_two.log2_gives_order(x, y, 1, 0, -150)
}
