// Compares whole calls with core/careful.stet, which takes none of the fast paths. It's much
// quicker than the model, so these tests can try many more operands.

import crpow { Rounding }
import random
import /core/careful
import ./operands { random_fraction, random_pair, special_sizes }

fn expect_as_careful(x: u32, y: u32) {
  for direction in Rounding.all {
    // The operands are repeated on both sides so that a failure shows them.
    expect (x, y, direction, crpow.pow_bits(x, y, direction))
      == (x, y, direction, careful.power(x, y, direction))
  }
}

test "any bits" (x: u32, y: u32) { expect_as_careful(x, y) }

test "powers all through the range of floats" {
  var rng = random.new(6)
  for _ in 0..20_000 {
    (x, y) = random_pair(edit rng)
    expect_as_careful(x.bits(), y.bits())
  }
}

test "a y of every size, with an x that keeps the power near the range of floats" {
  var rng = random.new(9)
  for _ in 0..20_000 {
    y = (64.0 * rng.float() - 32.0).exp2() * F64(2 * rng.below(2) - 1)
    x = ((140.0 * rng.float() / y.abs()).clamp(0.0, 127.0) * F64(2 * rng.below(2) - 1)).exp2()
    expect_as_careful(F32(x).bits(), F32(y).bits())
  }
}

test "a negative x with a whole y" {
  var rng = random.new(11)
  for _ in 0..20_000 {
    (x, y) = random_pair(edit rng)
    expect_as_careful((-x).bits(), y.round().bits())
  }
}

test "every sign and exponent of x and of y" {
  var rng = random.new(7)
  for x_top in 0..512 {
    for y_top in 0..512 {
      x = u32((x_top << 23) + rng.below(1 << 23))
      y = u32((y_top << 23) + rng.below(1 << 23))
      expect (x, y, crpow.pow_bits(x, y)) == (x, y, careful.power(x, y, :nearest_even))
    }
  }
}

test "zeros, ones, infinities and NaNs, with every power of two" {
  special: u32 = each(special_sizes) | each(0, 0x8000_0000)
  for top in 0..512 {
    expect_as_careful(special, u32(top << 23))
    expect_as_careful(u32(top << 23), special)
  }
}

fn expect_fraction_as_careful(x: u32, numerator: i32, denominator: i32) {
  for direction in Rounding.all {
    found = crpow.pow_fraction_bits(x, numerator, denominator, direction)
    expected = careful.fraction_power(x, numerator, denominator, direction)
    expect (x, numerator, denominator, direction, found)
      == (x, numerator, denominator, direction, expected)
  }
}

test "powers of a fraction all through the range of floats, with an x of either sign" {
  var rng = random.new(17)
  for _ in 0..20_000 {
    (x, numerator, denominator) = random_fraction(edit rng)
    expect_fraction_as_careful(x.bits() | u32(rng.below(2) << 31), numerator, denominator)
  }
}

test "every sign and exponent of x, with fractions at the limits of the fast path" {
  (numerator, denominator) = (
    i32(each(-8192, -8191, 0, 1, 63, 64, 8191, 8192)),
    i32(each(-128, -1, 0, 127, 8191, 2_147_483_647)),
  )
  var rng = random.new(18)
  for top in 0..512 {
    expect_fraction_as_careful(u32((top << 23) + rng.below(1 << 23)), numerator, denominator)
  }
}

test "whole fractions, on both sides of the largest that's always a float" {
  x: u32 =
    each(0, 0x3f7f_ffff, 0x3f80_0001, 0x4040_0000, 0x7f80_0000, 0x7fa0_0000) | each(0, 0x8000_0000)
  denominator = each(1, -3)
  for whole in [1, 2, 365, (1 << 24) - 1, 1 << 24, (1 << 24) + 1] {
    expect_fraction_as_careful(x, i32(whole * denominator.abs()), i32(denominator))
  }
}
