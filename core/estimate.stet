// The one test that every estimate of a power has to pass, whether it's quick or refined.

import ./rounding { Truncated }

// The binary places of an estimate's ends.
pub const places = 61

// A number that lies strictly between low * 2^(exponent - 61) and high * 2^(exponent - 61).
// Its maker picks the exponent that puts the ends at about 2^61 to 2^62.
pub data Estimate { low: Int, high: Int, exponent: Int where -200 <= it <= 200 } where low < high

// Returns the number's first 25 bits, if the whole range agrees on them. It's none if the range has
// a boundary in it, or lies outside 2^61 to 2^62.
pub inline fn Estimate.settle(self) -> Truncated? {
  spec gap = 1 << 37

  claim if result is some(number) {
    number.significand * gap <= @low
      and @high <= (number.significand + 1) * gap
      and number.exponent == @exponent
      and not number.is_boundary
  }

  claim if result is none {
    not (1 << 61 <= @low < 1 << 62) or (@low / gap + 1) * gap < @high
  }

  significand = @low >> (places - 24)
  if significand != (@high - 1) >> (places - 24) or not (1 << 24 <= significand < 1 << 25) {
    return none
  }

  Truncated { significand, exponent: @exponent, is_boundary: false }
}
