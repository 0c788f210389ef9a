// The package's laws. This file is only here for its proofs, and users can't import it.
//
// A number here is a whole count of 2^-225. That's fine enough for every boundary to be one, with
// at least one more between each boundary and the next.

part proved_steps

import ./core/estimate { Estimate }
import ./core/negative
import ./core/rough
import ./core/rounding { Rounded, Rounding, Truncated }
import ./core/special

const infinity = 0x7f80_0000

// A law takes one of these and not a plain Int, which the prover may limit to 64 bits.
pub spec data Number { units: Int }

// The value of a float's bits without the sign, where infinity counts as 2^128.
spec fn value_of(magnitude: Int) -> Int {
  (field, fraction) = (magnitude / (1 << 23), magnitude % (1 << 23))
  if field <= 0 { fraction << (225 - 149) } else { ((1 << 23) + fraction) << (225 - 150 + field) }
}

spec fn stands_for(truncated: Truncated, number: Int) -> Bool {
  below = truncated.significand << (225 - 24 + truncated.exponent)
  above = (truncated.significand + 1) << (225 - 24 + truncated.exponent)
  if truncated.is_boundary { number == below } else { below < number < above }
}

// IEEE 754's definition of rounding, in terms of the floats on either side of the answer.
spec fn is_rounding(magnitude: Int, number: Int, is_negative: Bool, direction: Rounding) -> Bool {
  value = value_of(magnitude)
  is_outward = direction == (if is_negative { Rounding.downward } else { Rounding.upward })
  if magnitude > infinity { return false }
  if value > number {
    before = value_of(magnitude - 1)
    match direction {
      :nearest_even => value - number < number - before
        or (value - number == number - before and magnitude % 2 == 0)
      :nearest_away => value - number <= number - before
      else => is_outward and before < number
    }
  } else if magnitude == infinity {
    is_outward or direction is :nearest_even | :nearest_away
  } else {
    after = value_of(magnitude + 1)
    match direction {
      :nearest_even =>
        number - value < after - number or (number - value == after - number and magnitude % 2 == 0)
      :nearest_away => number - value < after - number
      else => if is_outward { number == value } else { number < after or magnitude + 1 == infinity }
    }
  }
}

spec fn is_correct(answer: Rounded, number: Int, is_negative: Bool, direction: Rounding) -> Bool {
  magnitude = Int(answer.bits) % (1 << 31)
  (answer.bits >= 1 << 31) == is_negative
    and is_rounding(magnitude, number, is_negative, direction)
    and answer.inexact == (magnitude == infinity or value_of(magnitude) != number)
    and answer.overflow == (magnitude == infinity or number >= 1 << (225 + 128))
    and answer.underflow == (answer.inexact and number < 1 << (225 - 126))
}

// Rounding a number's first 25 bits gives the bits and flags that rounding the number itself would.
pub proof fn rounds_once(
  truncated: Truncated,
  number: Number,
  is_negative: Bool,
  direction: Rounding,
) {
  require stands_for(truncated, number.units)
  claim is_correct(truncated.round(is_negative, direction), number.units, is_negative, direction)

  if truncated.exponent > 127 {
    rounds_huge(truncated, number, is_negative, direction)
  } else if truncated.exponent >= -126 {
    rounds_normal(truncated, number, is_negative, direction)
  } else {
    rounds_tiny(truncated, number, is_negative, direction)
  }
}

// When an estimate is accepted, its one answer is right for every number in its error range.
pub proof fn whole_range_agrees(
  range: Estimate,
  number: Number,
  is_negative: Bool,
  direction: Rounding,
) {
  require is_inside(range, number.units)

  claim if range.settle() is some(truncated) {
    is_correct(truncated.round(is_negative, direction), number.units, is_negative, direction)
  }

  if range.settle() is some(truncated) {
    // This isn't needed, but it makes the proof several times quicker.
    shift_of_sum(24, 225 - 24 + range.exponent)
    rounds_once(truncated, number, is_negative, direction)
  }
}

spec fn is_inside(range: Estimate, number: Int) -> Bool {
  (range.low << (225 + range.exponent)) < (number << 61) < (range.high << (225 + range.exponent))
}

// The same goes for the rough estimate, which does its own rounding.
pub proof fn rough_range_agrees(t: Int, excess: Int, number: Number, direction: Rounding) {
  require -(1 << 63) <= t < 1 << 63, -(1 << 39) <= excess <= 1 << 39

  spec position = (127 << 41) + t + excess

  claim if rough.settle(t, excess, direction) is some(bits) and is_near(position, number.units) {
    is_correct(Rounded { bits, inexact: true }, number.units, false, direction)
  }

  if rough.settle(t, excess, direction) is some(bits) and is_near(position, number.units) {
    truncated = Truncated {
      significand: (1 << 24) + (position >> 17) % (1 << 24),
      exponent: (position >> 41) - 127,
      is_boundary: false,
    }

    prove truncated.round(false, direction) == Rounded { bits, inexact: true }
    prove (position - rough.error) >> 17 == position >> 17
    prove (position + rough.error) >> 17 == position >> 17
    prove (position - rough.error) >> 41 == position >> 41
    prove (position + rough.error) >> 41 == position >> 41
    shift_of_sum(17, 225 - 41 + truncated.exponent)
    prove stands_for(truncated, number.units)
    rounds_once(truncated, number, false, direction)
  }
}

spec fn is_near(position: Int, number: Int) -> Bool {
  value_at(position - rough.error) < number < value_at(position + rough.error)
}

// The value of a position, which is a float's bits with 18 more on the end.
spec fn value_at(position: Int) -> Int {
  (field, fraction) = (position >> 41, position % (1 << 41))
  if field <= 0 {
    position << (225 - 149 - 18)
  } else {
    ((1 << 41) + fraction) << (225 - 150 - 18 + field)
  }
}

// If the rough estimate is right about |x|^y, it's right about the power of a negative x.
pub proof fn negative_agrees(x: u32, y: u32, number: Number, direction: Rounding) {
  require every way: Rounding {
    if rough.power(x & 0x7fff_ffff, y, way) is some(bits) {
      is_correct(Rounded { bits, inexact: true }, number.units, false, way)
    }
  }

  claim if negative.power(x, y, direction) is some(bits) {
    is_correct(Rounded { bits, inexact: true }, number.units, special.is_negative(x, y), direction)
  }
}
