// Examples of a number to the power of a float. Those for a fraction are in tests/fractions.tests,
// and any that has a NaN as an operand or as its result goes in tests/nans.tests.

import /tests/helpers { divide_by_zero, exact, expect_pow, inexact, inf, overflow, underflow }

test "exact results have no flags" {
  expect_pow(9.0, 0.5, exact(3.0))
  expect_pow(10.0, 10.0, exact(1.0e10))
  expect_pow(-3.0, 15.0, exact(-14_348_907.0))
  expect_pow(-0.5, -4.0, exact(16.0))
  expect_pow(2.0, -149.0, exact(F32.from_bits(1)))
  expect_pow(F32.max_value(), 1.0, exact(F32.max_value()))
}

test "an irrational power is rounded in the direction asked for" {
  expect pow(2.0, 0.5) == Rounded { bits: 0x3fb5_04f3, inexact: true }
  expect pow(2.0, 0.5, :upward) == Rounded { bits: 0x3fb5_04f4, inexact: true }
}

test "a halfway power is a tie" {
  // 257^3 is 16,974,593.
  expect pow(-257.0, 3.0, each(Rounding.nearest_even, :toward_zero, :upward)).value()
    == -16_974_592.0
  expect pow(-257.0, 3.0, each(Rounding.nearest_away, :downward)).value() == -16_974_594.0
  expect pow(2.0, -150.0) == Rounded { bits: 0, inexact: true, underflow: true }
  expect pow(2.0, -150.0, :nearest_away) == Rounded { bits: 1, inexact: true, underflow: true }
}

test "both functions round to nearest even unless they're told otherwise" {
  // 257^3 is a tie that goes down, and 259^3 is one that goes up. No other direction does both.
  (x, even) = each((F32(257), F32(16_974_592)), (F32(259), F32(17_373_980)))
  expect pow(x, 3.0).value() == even
  expect pow_bits(x.bits(), F32(3).bits()).value() == even
}

test "powers past the ends of the floats are flagged" {
  y: F32 = each(200.0, 4_294_967_040.0, 4_294_967_296.0, F32.max_value())
  expect pow(-2.0, y) == Rounded { bits: inf.bits(), inexact: true, overflow: true }
  expect pow(0.5, -y, :downward) == Rounded { bits: 0x7f7f_ffff, inexact: true, overflow: true }
  expect pow(0.5, y) == Rounded { bits: 0, inexact: true, underflow: true }
  expect pow(2.0, -y, :upward) == Rounded { bits: 1, inexact: true, underflow: true }
}

test "a power just above the largest float overflows only upward" {
  answers = inexact(0x7f7f_ffff).except([:upward], overflow(0x7f80_0000))
  expect_pow(46.0, F32.from_bits(0x41b9_633b), answers)
}

test "a power just under 2^128 doesn't overflow if it's rounded down" {
  answers = overflow(0x7f80_0000).except([:toward_zero, :downward], inexact(0x7f7f_ffff))
  expect_pow(131.0, F32.from_bits(0x4191_972f), answers)
}

test "a power just under 2^-126 underflows, even if it rounds up to that" {
  answers = underflow(0x0080_0000).except([:toward_zero, :downward], underflow(0x007f_ffff))
  expect_pow(F32.from_bits(0x4040_0095), F32.from_bits(0xc29e_fe1a), answers)
}

test "x^0 and 1^y are 1" {
  other: F32 = each(inf, -inf, 0.0, -0.0, -2.5)
  expect_pow(other, each(0.0, -0.0), exact(1.0))
  expect_pow(1.0, other, exact(1.0))
}

test "a whole y, minus zero and infinities aren't invalid" {
  expect_pow(-1.0, 8_388_609.0, exact(-1.0))
  expect_pow(-0.0, 0.5, exact(0.0))
  expect_pow(-inf, 0.5, exact(inf))
  expect_pow(-2.0, inf, exact(inf))
}

test "zero to a finite negative power divides by zero, and keeps its sign for an odd y only" {
  odd: F32 = each(1.0, 3.0, 16_777_215.0)
  other: F32 = each(F32.from_bits(1), 0.5, 2.0, 16_777_216.0, F32.max_value())
  zero: F32 = each(0.0, -0.0)
  expect_pow(zero, -odd, divide_by_zero(inf.copysign(zero)))
  expect_pow(zero, -other, divide_by_zero(inf))
}

test "neither a y of minus infinity nor an overflow divides by zero" {
  expect_pow(each(0.0, -0.0), -inf, exact(inf))

  answers = overflow(0x7f80_0000).except([:toward_zero, :downward], overflow(0x7f7f_ffff))
  expect_pow(F32.from_bits(1), -1.0, answers)
}

test "zeros and infinities keep their sign for an odd y only" {
  odd: F32 = each(1.0, 16_777_215.0)
  other: F32 = each(0.5, 2.0, 16_777_216.0, inf)
  x: F32 = each(0.0, -0.0, inf, -inf)
  expect_pow(x, odd, exact(x))
  expect_pow(x, other, exact(x.abs()))
  expect_pow(inf.copysign(x), -odd, exact(F32(0).copysign(x)))
  expect_pow(inf.copysign(x), -other, exact(0.0))
}

test "an infinite y goes by whether |x| is over 1" {
  sign: F32 = each(1.0, -1.0)
  expect_pow(sign * 2.0, inf, exact(inf))
  expect_pow(sign * 2.0, -inf, exact(0.0))
  expect_pow(sign * 0.5, inf, exact(0.0))
  expect_pow(sign * 0.5, -inf, exact(inf))
  expect_pow(-1.0, sign * inf, exact(1.0))
}

test "the powers of -1 alternate" {
  expect_pow(-1.0, each(3.0, -16_777_215.0), exact(-1.0))
  expect_pow(-1.0, each(-2.0, 1.0e30), exact(1.0))
}

test "a negative power is rounded by its value, and not by its size" {
  // (-3)^17 is -129140163, and floats of that size are 8 apart.
  expect pow(-3.0, 17.0, :upward).value() == -129140160.0
  expect pow(-3.0, 17.0, :downward).value() == -129140168.0
}
