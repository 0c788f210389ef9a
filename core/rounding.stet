// Rounds a power of any size, and sets its flags.

import ../true_power { Ratio, compare_power }
import ./binary32 { fraction_bits, max_exponent, min_exponent }

// IEEE 754's five rounding directions. The first two differ only in where they send a tie.
pub type Rounding = nearest_even | nearest_away | toward_zero | upward | downward

// A float, and what happened on the way to it.
pub data Rounded {
  bits: u32,
  // The float isn't the true result.
  inexact: Bool = false,
  // The true result would round to 2^128 or beyond, if floats went on that far.
  overflow: Bool = false,
  // The float is inexact, and the true result is nearer to zero than 2^-126.
  underflow: Bool = false,
  // The float is a NaN, because the power isn't a real number or an operand is a signaling NaN.
  invalid: Bool = false,
  // The operands are finite, and the true result is infinite.
  divide_by_zero: Bool = false,
}

// Returns the float that has these bits. An F32 has just one NaN, so only `bits` tells NaNs apart.
pub fn Rounded.value(self) -> F32 {
  claim if (@bits & ~binary32.sign_bit) > binary32.infinity {
    result.is_nan()
  } else {
    result.bits() == @bits
  }

  F32.from_bits(@bits)
}

// All that rounding needs to know about a positive number: its first 25 bits, and whether any
// follow. That's one more than a float has, so the numbers of 25 bits include every float and every
// point halfway between two. They are called "boundaries", as rounding can't change between them.
pub data Truncated {
  // The number is at least significand * 2^(exponent - 24), and less than the next boundary.
  significand: Int where 1 << 24 <= it < 1 << 25,
  // This range goes well past both ends of the floats.
  exponent: Int where -200 <= it <= 200,
  is_boundary: Bool,
}

// These are the first 25 bits of x^y, where x counts units of 2^-225.
pub spec fn Truncated.is_of_power(self, x: Int, y: Ratio) -> Bool {
  twos = 225 - 24 + @exponent
  if @is_boundary {
    compare_power(x, y, @significand << twos) == 0
  } else {
    compare_power(x, y, @significand << twos) > 0
      and compare_power(x, y, (@significand + 1) << twos) < 0
  }
}

// This number rounds as x^y does. It has its first 25 bits, or both are past one end of the floats.
pub spec fn Truncated.stands_for_power(self, x: Int, y: Ratio) -> Bool {
  @is_of_power(x, y)
    or (@exponent >= 128 and compare_power(x, y, 1 << (225 + 128)) > 0)
    or (@exponent < -150 and compare_power(x, y, 1 << (225 - 150)) < 0)
}

// Rounds the number, or its negative.
pub inline fn Truncated.round(self, is_negative: Bool, rounding: Rounding) -> Rounded {
  claim never panics

  sign: u32 = if is_negative { binary32.sign_bit } else { 0 }
  if @exponent > max_exponent {
    stops_short = bias(rounding, is_negative, 4, false) == 0
    magnitude = if stops_short { binary32.largest } else { binary32.infinity }
    return Rounded { bits: sign | magnitude, inexact: true, overflow: true }
  }

  // A 26th bit stands for all the bits that were cut off.
  digits = 2 * @significand + Int(not @is_boundary)
  if @exponent < min_exponent {
    // Once 27 bits are dropped, the number is under half a unit, however many more go.
    dropped = min(2 + min_exponent - @exponent, 27)
    (kept, inexact) = drop_bits(digits, dropped, is_negative, rounding)
    return Rounded { bits: sign | u32(kept), inexact, underflow: inexact }
  }

  // The leading bit adds 1 to the exponent's field, or 2 if rounding carried out of it.
  (kept, inexact) = drop_bits(digits, 2, is_negative, rounding)
  magnitude = u32(((@exponent - min_exponent) << fraction_bits) + kept)
  Rounded { bits: sign | magnitude, inexact, overflow: magnitude == binary32.infinity }
}

// Rounds off the last `count` bits, and says whether any of them was set.
inline fn drop_bits(digits: Int, count: Int, is_negative: Bool, rounding: Rounding) -> (Int, Bool) {
  require 0 <= digits < 1 << 26, 2 <= count <= 27

  unit = 1 << count
  is_odd = (digits & unit) != 0
  ((digits + bias(rounding, is_negative, unit, is_odd)) >> count, (digits & (unit - 1)) != 0)
}

// Returns what to add to a magnitude, so that cutting it down to a multiple of `unit` rounds it.
// `is_odd` is about the multiple at or below the magnitude.
inline fn bias(rounding: Rounding, is_negative: Bool, unit: Int, is_odd: Bool) -> Int {
  require 4 <= unit <= 1 << 27

  match rounding {
    :nearest_even => unit / 2 - 1 + Int(is_odd)
    :nearest_away => unit / 2
    :toward_zero => 0
    :upward => if is_negative { 0 } else { unit - 1 }
    :downward => if is_negative { unit - 1 } else { 0 }
  }
}
