// The layout of an IEEE 754 single-precision float. A float's "magnitude" is its bits without the
// sign. Magnitudes are in the same order as the numbers that they stand for.

pub const sign_bit: u32 = 0x8000_0000
pub const one: u32 = 0x3f80_0000
pub const largest: u32 = 0x7f7f_ffff
pub const infinity: u32 = 0x7f80_0000
pub const nan: u32 = 0x7fc0_0000

pub const fraction_bits = 23

// The exponents of the smallest and the largest normal floats.
pub const min_exponent = -126
pub const max_exponent = 127
