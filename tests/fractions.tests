// Examples of powers of a fraction, as a user of the package sees them.

import crpow { Rounded, Rounding, pow_fraction, pow_fraction_bits }
import random
import ./operands { random_base }

const most: i32 = 2_147_483_647
const least: i32 = -2_147_483_648
const invalid = Rounded { bits: 0x7fc0_0000, invalid: true }

fn bits_of(x: F32) -> u32 { x.bits() }

fn two_to(twos: Int) -> u32 { F32(1).ldexp(twos).bits() }

fn expect_power(x: u32, numerator: i32, denominator: i32, power: Rounded) {
  for direction in Rounding.all {
    expect pow_fraction_bits(x, numerator, denominator, direction) == power
  }
}

fn expect_exact(x: u32, numerator: i32, denominator: i32, bits: u32) {
  expect_power(x, numerator, denominator, Rounded { bits })
}

// The power is `usual`, except that it has the other bits in these directions.
fn expect_rounded(
  x: u32,
  numerator: i32,
  denominator: i32,
  usual: Rounded,
  directions: [Rounding],
  other: u32,
) {
  for direction in Rounding.all {
    power = if directions.has(direction) { Rounded { ..usual, bits: other } } else { usual }
    expect pow_fraction_bits(x, numerator, denominator, direction) == power
    expect pow_fraction(F32.from_bits(x), numerator, denominator, direction) == power
  }
}

fn inexact(bits: u32) -> Rounded { Rounded { bits, inexact: true } }

test "exact results have no flags" {
  expect_exact(bits_of(125.0), 1, 3, 0x40a0_0000)
  expect_exact(bits_of(1_000_000.0), 1, 3, 0x42c8_0000)
  expect_exact(bits_of(1000.0), 2, 3, 0x42c8_0000)
  expect_exact(bits_of(8.0), -2, 3, 0x3e80_0000)
  expect_exact(1, 1, 149, 0x3f00_0000)
  expect_exact(two_to(-87), 5, 3, 0x0000_0010)
}

test "an irrational power is rounded in the direction asked for" {
  expect_rounded(bits_of(2.0), 1, 3, inexact(0x3fa1_4518), [:toward_zero, :downward], 0x3fa1_4517)
  expect_rounded(bits_of(-2.0), 1, 3, inexact(0xbfa1_4518), [:toward_zero, :upward], 0xbfa1_4517)
  expect_rounded(bits_of(10.0), 2, 7, inexact(0x3ff7_211a), [:upward], 0x3ff7_211b)
}

test "a negative x has a power if the denominator is odd in lowest terms" {
  x = bits_of(-8.0)
  expect_exact(x, 1, 3, 0xc000_0000)
  expect_exact(x, 2, 6, 0xc000_0000)
  expect_exact(x, -1, -3, 0xc000_0000)
  expect_exact(x, 2, 3, 0x4080_0000)
  expect_exact(x, 1, -3, 0xbf00_0000)
  expect_exact(x, 2, 2, 0xc100_0000)
  expect_power(x, 1, 2, invalid)
  expect_power(x, 2, 4, invalid)
  expect_power(x, 1, 6, invalid)
  expect_power(bits_of(-1.0), 1, least, invalid)
}

test "a halfway power is a tie" {
  expect_rounded(
    bits_of(274_625.0),
    4,
    3,
    inexact(0x4b88_3080),
    [:nearest_away, :upward],
    0x4b88_3081,
  )
}

test "the nearest known power to a tie is just under it" {
  expect_rounded(0x3f7f_ffff, 67_108_861, 134_217_724, inexact(0x3f7f_ffff), [:upward], 0x3f80_0000)
}

test "both functions round to nearest even unless they're told otherwise" {
  // 65^4 is a tie that goes down, and 259^3 is one that goes up. No other direction does both.
  expect pow_fraction(274_625.0, 4, 3).value() == 17_850_624.0
  expect pow_fraction_bits(bits_of(274_625.0), 4, 3).value() == 17_850_624.0
  expect pow_fraction(67_081.0, 3, 2).value() == 17_373_980.0
  expect pow_fraction_bits(bits_of(67_081.0), 3, 2).value() == 17_373_980.0
}

test "powers past the ends of the floats are flagged" {
  tiny = Rounded { bits: 0x8000_0000, inexact: true, underflow: true }
  expect_rounded(0x9280_0000, 5, 3, tiny, [:nearest_away, :downward], 0x8000_0001)

  huge = Rounded { bits: 0x7f80_0000, inexact: true, overflow: true }
  expect_rounded(two_to(96), 4, 3, huge, [:toward_zero, :downward], 0x7f7f_ffff)
}

test "large numerators and denominators are taken exactly" {
  expect_exact(bits_of(-1.0), 16_777_217, 1, 0xbf80_0000)
  expect_exact(bits_of(-1.0), least, -1, 0x3f80_0000)
  expect_exact(bits_of(-2.0), least, least, 0xc000_0000)
  expect_rounded(
    0xbf80_0001,
    16_777_217,
    1,
    inexact(0xc0ec_7326),
    [:toward_zero, :upward],
    0xc0ec_7325,
  )
  expect_rounded(0x3f80_0001, most, most - 1, inexact(0x3f80_0001), [:upward], 0x3f80_0002)
  expect_rounded(bits_of(2.0), 1, most, inexact(0x3f80_0000), [:upward], 0x3f80_0001)
}

test "zeros and infinities keep their sign only if both parts are odd" {
  (zero, infinity) = (u32(0x8000_0000), u32(0xff80_0000))
  expect_exact(zero, 1, 3, 0x8000_0000)
  expect_exact(zero, 2, 3, 0)
  expect_exact(zero, 1, 2, 0)
  expect_power(zero, -1, 3, Rounded { bits: 0xff80_0000, divide_by_zero: true })
  expect_power(zero, -2, 3, Rounded { bits: 0x7f80_0000, divide_by_zero: true })
  expect_exact(infinity, 1, 3, 0xff80_0000)
  expect_exact(infinity, -1, 3, 0x8000_0000)
  expect_exact(infinity, 1, 2, 0x7f80_0000)
}

test "a quiet NaN sets no flag, and its power 0 is 1" {
  quiet: u32 = each(0x7fc0_0000, 0xffc0_0001)
  expect_exact(quiet, 0, 5, 0x3f80_0000)
  expect_exact(quiet, 1, each(2, 3), quiet)
}

test "a signaling NaN or a denominator of zero is invalid" {
  expect_power(0x7fa0_0000, 0, 5, Rounded { bits: 0x7fa0_0000, invalid: true })
  expect_power(0x7fc0_0000, 1, 0, invalid)
  expect_power(bits_of(1.0), 1, 0, invalid)
  expect_power(bits_of(2.0), 0, 0, invalid)
  expect_power(0, -1, 0, invalid)
}

// An x of either sign, which is now and then a zero, a one, an infinity or a NaN.
fn any_base(edit rng: random.Rng) -> u32 {
  specials: List<u32> = [0, 0x3f80_0000, 0x7f80_0000, 0x7fa0_0000, 0x7fc0_0000]
  size = if rng.chance(0.2) { specials[rng.below(5)] } else { random_base(edit rng).bits() }
  size | u32(rng.below(2) << 31)
}

test "equal fractions give the same bits and flags" {
  var rng = random.new(14)
  for _ in 0..20_000 {
    (x, p, q) = (any_base(edit rng), i32(rng.between(-15, 15)), i32(rng.between(-15, 15)))
    factor = i32(rng.between(1, 1 << rng.below(28)) * (2 * rng.below(2) - 1))
    direction = Rounding.all[rng.below(5)]
    expect pow_fraction_bits(x, p * factor, q * factor, direction)
      == pow_fraction_bits(x, p, q, direction)
  }
}

test "a fraction that's a float gives what that float does" {
  var rng = random.new(15)
  for _ in 0..20_000 {
    (x, limit) = (any_base(edit rng), 1 << rng.below(25))
    (p, q) = (rng.between(-limit, limit), 1 << rng.below(rng.between(1, 31)))
    direction = Rounding.all[rng.below(5)]
    expect pow_fraction_bits(x, i32(p), i32(q), direction)
      == crpow.pow_bits(x, (F32(p) / F32(q)).bits(), direction)
  }
}
