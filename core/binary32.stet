// The layout of an IEEE 754 single-precision float. A float's "magnitude" is its bits without the
// sign. Magnitudes are in the same order as the numbers that they stand for.

import ../true_power { signed_value, value_of }

pub const sign_bit: u32 = 0x8000_0000
pub const smallest_normal: u32 = 0x0080_0000
pub const one: u32 = 0x3f80_0000
pub const largest: u32 = 0x7f7f_ffff
pub const infinity: u32 = 0x7f80_0000
pub const nan: u32 = 0x7fc0_0000

pub const fraction_bits = 23

// The exponents of the smallest and the largest normal floats.
pub const min_exponent = -126
pub const max_exponent = 127

// A NaN is signaling if the top bit of its fraction is clear, and `nan` is the first that has it
// set.
pub inline fn is_signaling(magnitude: u32) -> Bool { infinity < magnitude < nan }

// The positive number significand * 2^(exponent - 23). Subnormal floats get a leading bit too.
pub data Unpacked {
  significand: Int where 1 << 23 <= it < 1 << 24,
  exponent: Int where -149 <= it <= max_exponent,
}

// The number as a count of 2^-225, which is how true_power.stet takes it.
pub spec fn Unpacked.units(self) -> Int {
  claim result >= 1

  @significand << (225 - fraction_bits + @exponent)
}

pub inline fn unpack(magnitude: u32) -> Unpacked {
  require 0 < magnitude < infinity

  field = Int(magnitude >> fraction_bits)
  fraction = Int(magnitude & 0x7f_ffff)
  if field == 0 {
    shift = 24 - fraction.bit_width()
    return Unpacked { significand: fraction << shift, exponent: min_exponent - shift }
  }

  Unpacked { significand: fraction + (1 << fraction_bits), exponent: field - 127 }
}

pub proof fn unpack_keeps_value(magnitude: u32) {
  require 0 < magnitude < infinity
  claim unpack(magnitude).units() == value_of(magnitude)
}

// Returns the bits of the float that's exactly n.
pub fn of_whole(n: Int) -> u32 {
  require 0 < n.abs() < 1 << 24
  claim never panics
  claim (result & ~sign_bit) < infinity and signed_value(result) == n << 225

  // The leading bit adds 1 to the exponent's field.
  width = n.abs().bit_width()
  prove 1 << 23 <= n.abs() << (24 - width) < 1 << 24
  proof shift_of_sum(24 - width, 201 + width)
  u32((Int(n < 0) << 31) + ((125 + width) << fraction_bits) + (n.abs() << (24 - width)))
}

// Returns `(odd, twos)`, where the number is odd * 2^twos.
pub inline fn Unpacked.factor_twos(self) -> (Int, Int) {
  claim 0 < result.0 < 1 << 24 and result.0 % 2 == 1
  claim @exponent - fraction_bits <= result.1 <= @exponent
  claim result.0 << (result.1 - @exponent + fraction_bits) == @significand
  claim result.0 << (225 + result.1) == @units()

  zeros = @significand.trailing_zeros()
  proof shift_of_sum(zeros, 225 - fraction_bits + @exponent)
  (@significand >> zeros, @exponent - fraction_bits + zeros)
}
