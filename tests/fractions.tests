// Examples of a number to the power of a fraction, and tests that only a fraction's value matters.
// An example that has a NaN as an operand or as its result goes in tests/nans.tests.

import crpow { Rounding, pow_fraction, pow_fraction_bits }
import random
import ./helpers {
  divide_by_zero, exact, expect_pow_fraction, inexact, inf, overflow, underflow, unflagged,
}
import ./operands { random_base, special_sizes }

const most: i32 = 2_147_483_647
const least: i32 = -2_147_483_648

fn two_to(twos: Int) -> F32 { F32(1).ldexp(twos) }

test "exact results have no flags" {
  expect_pow_fraction(125.0, 1, 3, exact(5.0))
  expect_pow_fraction(1_000_000.0, 1, 3, exact(100.0))
  expect_pow_fraction(1000.0, 2, 3, exact(100.0))
  expect_pow_fraction(8.0, -2, 3, exact(0.25))
  expect_pow_fraction(F32.from_bits(1), 1, 149, exact(0.5))
  expect_pow_fraction(two_to(-87), 5, 3, unflagged(0x0000_0010))
}

test "an irrational power is rounded in the direction asked for" {
  positive = inexact(0x3fa1_4518).except([:toward_zero, :downward], inexact(0x3fa1_4517))
  negative = inexact(0xbfa1_4518).except([:toward_zero, :upward], inexact(0xbfa1_4517))
  expect_pow_fraction(2.0, 1, 3, positive)
  expect_pow_fraction(-2.0, 1, 3, negative)
  expect_pow_fraction(10.0, 2, 7, inexact(0x3ff7_211a).except([:upward], inexact(0x3ff7_211b)))
}

test "a negative x has a power if the denominator is odd in lowest terms" {
  expect_pow_fraction(-8.0, 1, 3, exact(-2.0))
  expect_pow_fraction(-8.0, 2, 6, exact(-2.0))
  expect_pow_fraction(-8.0, -1, -3, exact(-2.0))
  expect_pow_fraction(-8.0, 2, 3, exact(4.0))
  expect_pow_fraction(-8.0, 1, -3, exact(-0.5))
  expect_pow_fraction(-8.0, 2, 2, exact(-8.0))
}

test "a halfway power is a tie" {
  answers = inexact(0x4b88_3080).except([:nearest_away, :upward], inexact(0x4b88_3081))
  expect_pow_fraction(274_625.0, 4, 3, answers)
}

test "the nearest known power to a tie is just under it" {
  answers = inexact(0x3f7f_ffff).except([:upward], inexact(0x3f80_0000))
  expect_pow_fraction(F32.from_bits(0x3f7f_ffff), 67_108_861, 134_217_724, answers)
}

test "both functions round to nearest even unless they're told otherwise" {
  // 65^4 is a tie that goes down, and 259^3 is one that goes up. No other direction does both.
  expect pow_fraction(274_625.0, 4, 3).value() == 17_850_624.0
  expect pow_fraction_bits(F32(274_625).bits(), 4, 3).value() == 17_850_624.0
  expect pow_fraction(67_081.0, 3, 2).value() == 17_373_980.0
  expect pow_fraction_bits(F32(67_081).bits(), 3, 2).value() == 17_373_980.0
}

test "powers past the ends of the floats are flagged" {
  tiny = underflow(0x8000_0000).except([:nearest_away, :downward], underflow(0x8000_0001))
  expect_pow_fraction(F32.from_bits(0x9280_0000), 5, 3, tiny)

  huge = overflow(0x7f80_0000).except([:toward_zero, :downward], overflow(0x7f7f_ffff))
  expect_pow_fraction(two_to(96), 4, 3, huge)
}

test "a power just nearer to zero than -2^-126 underflows, even if it rounds to that" {
  answers = underflow(0x8080_0000).except([:toward_zero, :upward], underflow(0x807f_ffff))
  expect_pow_fraction(F32.from_bits(0x8bf0_5dc6), 11, 9, answers)
}

test "a negative subnormal can have an exact root" {
  x = F32.from_bits(0x8000_0004)
  expect_pow_fraction(x, 1, 3, unflagged(0xa700_0000))
  expect_pow_fraction(x, -2, 6, unflagged(0xd800_0000))
}

test "large numerators and denominators are taken exactly" {
  expect_pow_fraction(-1.0, 16_777_217, 1, exact(-1.0))
  expect_pow_fraction(-1.0, least, -1, exact(1.0))
  expect_pow_fraction(-2.0, least, least, exact(-2.0))
  expect_pow_fraction(2.0, 1, most, inexact(0x3f80_0000).except([:upward], inexact(0x3f80_0001)))

  x = F32.from_bits(0x3f80_0001)
  compounded = inexact(0xc0ec_7326).except([:toward_zero, :upward], inexact(0xc0ec_7325))
  just_over_x = inexact(0x3f80_0001).except([:upward], inexact(0x3f80_0002))
  expect_pow_fraction(-x, 16_777_217, 1, compounded)
  expect_pow_fraction(x, most, most - 1, just_over_x)
}

test "the least i32 is an even numerator, so a negative x has a positive power" {
  answers = inexact(0x3f00_0000).except([:toward_zero, :downward], inexact(0x3eff_ffff))
  expect_pow_fraction(-2.0, least, most, answers)
}

test "zeros and infinities keep their sign only if both parts are odd" {
  expect_pow_fraction(-0.0, 1, 3, unflagged(0x8000_0000))
  expect_pow_fraction(-0.0, 2, 3, exact(0.0))
  expect_pow_fraction(-0.0, 1, 2, exact(0.0))
  expect_pow_fraction(-0.0, -1, 3, divide_by_zero(-inf))
  expect_pow_fraction(-0.0, -2, 3, divide_by_zero(inf))
  expect_pow_fraction(-inf, 1, 3, exact(-inf))
  expect_pow_fraction(-inf, -1, 3, unflagged(0x8000_0000))
  expect_pow_fraction(-inf, 1, 2, exact(inf))
}

// An x of either sign, which is now and then a zero, a one, an infinity or a NaN.
fn any_base(edit rng: random.Rng) -> u32 {
  size = if rng.chance(0.2) {
    special_sizes[rng.below(special_sizes.size)]
  } else {
    random_base(edit rng).bits()
  }

  size | u32(rng.below(2) << 31)
}

test "equal fractions give the same bits and flags" {
  var rng = random.new(14)
  for _ in 0..20_000 {
    (x, p, q) = (any_base(edit rng), i32(rng.between(-15, 15)), i32(rng.between(-15, 15)))
    factor = i32(rng.between(1, 1 << rng.below(28)) * (2 * rng.below(2) - 1))
    direction = Rounding.all[rng.below(5)]
    expect pow_fraction_bits(x, p * factor, q * factor, direction)
      == pow_fraction_bits(x, p, q, direction)
  }
}

test "a fraction that's a float gives what that float does" {
  var rng = random.new(15)
  for _ in 0..20_000 {
    (x, limit) = (any_base(edit rng), 1 << rng.below(25))
    (p, q) = (rng.between(-limit, limit), 1 << rng.below(rng.between(1, 31)))
    direction = Rounding.all[rng.below(5)]
    expect pow_fraction_bits(x, i32(p), i32(q), direction)
      == crpow.pow_bits(x, (F32(p) / F32(q)).bits(), direction)
  }
}
