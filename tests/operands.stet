// Operands for the tests of several modules, and for slow/against_careful.stet.

import random { Rng }
import /core/binary32 { Unpacked }
import /core/exponent_y { ExponentY, FloatY, Fraction }

// The bits of 0, 1, infinity, a signaling NaN and a quiet NaN, which all have special rules.
pub const special_sizes: List<u32> = [0, 0x3f80_0000, 0x7f80_0000, 0x7fa0_0000, 0x7fc0_0000]

pub fn base(x: F32) -> Unpacked { binary32.unpack(x.bits()) }

pub fn float_y(y: F32) -> ExponentY { :float(FloatY { size: base(y.abs()), is_negative: y < 0.0 }) }

pub fn fraction(numerator: i32, denominator: i32) -> ExponentY {
  :fraction(Fraction(numerator, denominator))
}

// A positive x that isn't 1. It's any float, or one near 1, or one between two rows of the tables.
pub fn random_base(edit rng: Rng) -> F32 {
  bits = match rng.below(4) {
    0 => binary32.one + rng.between(1, 2 << rng.below(24))
    1 => binary32.one - rng.between(1, 2 << rng.below(24))
    2 => 0x3f00_4000 + rng.below(512) * 0x8000 - rng.below(2)
    else => 1 + rng.below(binary32.largest)
  }

  F32.from_bits(u32(bits))
}

// An x and a y whose power is anywhere among the floats, or a little past either end.
pub fn random_pair(edit rng: Rng) -> (F32, F32) {
  x = random_base(edit rng)
  size = (1.0 - rng.float()) * if rng.chance(0.5) { 155.0 } else { 2.0 }
  y = F32(size / F64(x).log2())
  (x, if rng.chance(0.5) { y } else { -y })
}

// An x, a numerator and a denominator of any sizes, whose power is among the floats or a little
// past either end. Neither part is zero.
pub fn random_fraction(edit rng: Rng) -> (F32, i32, i32) {
  loop {
    (x, numerator, denominator) =
      (random_base(edit rng), random_part(edit rng), random_part(edit rng))
    if (F64(x).log2() * F64(numerator) / F64(denominator)).abs() <= 155.0 {
      return (x, numerator, denominator)
    }
  }
}

fn random_part(edit rng: Rng) -> i32 {
  size = rng.between(1, (2 << rng.below(31)) - 1)
  i32(if rng.chance(0.5) { size } else { -size })
}
