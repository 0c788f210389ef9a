const inf: F32 = F32.infinity()

fn nan() -> F32 { F32.from_bits(0x7fc0_0000) }

fn expect_exact(x: F32, y: F32, power: F32) {
  for direction in Rounding.all {
    expect pow(x, y, direction) == Rounded { bits: power.bits() }
    expect pow(x, y, direction).value().bits() == power.bits()
  }
}

test "exact results have no flags" {
  expect_exact(9.0, 0.5, 3.0)
  expect_exact(10.0, 10.0, 1.0e10)
  expect_exact(-3.0, 15.0, -14_348_907.0)
  expect_exact(-0.5, -4.0, 16.0)
  expect_exact(2.0, -149.0, F32.from_bits(1))
  expect_exact(F32.max_value(), 1.0, F32.max_value())
}

test "an irrational power is rounded in the direction asked for" {
  expect pow(2.0, 0.5) == Rounded { bits: 0x3fb5_04f3, inexact: true }
  expect pow(2.0, 0.5, :upward) == Rounded { bits: 0x3fb5_04f4, inexact: true }
}

test "a halfway power is a tie" {
  // 257^3 is 16,974,593.
  expect pow(-257.0, 3.0, each(Rounding.nearest_even, :toward_zero, :upward)).value()
    == -16_974_592.0
  expect pow(-257.0, 3.0, each(Rounding.nearest_away, :downward)).value() == -16_974_594.0
  expect pow(2.0, -150.0) == Rounded { bits: 0, inexact: true, underflow: true }
  expect pow(2.0, -150.0, :nearest_away) == Rounded { bits: 1, inexact: true, underflow: true }
}

test "both functions round to nearest even unless they're told otherwise" {
  // 257^3 is a tie that goes down, and 259^3 is one that goes up. No other direction does both.
  (x, even) = each((F32(257), F32(16_974_592)), (F32(259), F32(17_373_980)))
  expect pow(x, 3.0).value() == even
  expect pow_bits(x.bits(), F32(3).bits()).value() == even
}

test "powers past the ends of the floats are flagged" {
  y: F32 = each(200.0, 4_294_967_040.0, 4_294_967_296.0, F32.max_value())
  expect pow(-2.0, y) == Rounded { bits: inf.bits(), inexact: true, overflow: true }
  expect pow(0.5, -y, :downward) == Rounded { bits: 0x7f7f_ffff, inexact: true, overflow: true }
  expect pow(0.5, y) == Rounded { bits: 0, inexact: true, underflow: true }
  expect pow(2.0, -y, :upward) == Rounded { bits: 1, inexact: true, underflow: true }
}

test "x^0 and 1^y are 1, even for a NaN" {
  other: F32 = each(nan(), F32.from_bits(0x7f80_0001), inf, -inf, 0.0, -0.0, -2.5)
  expect_exact(other, each(0.0, -0.0), 1.0)
  expect_exact(1.0, other, 1.0)
}

test "every other NaN, and a negative x with a fractional y, give the same NaN" {
  odd_nan = F32.from_bits(each(0x7f80_0001, 0xffc1_2345))
  expect_exact(odd_nan, 3.0, nan())
  expect_exact(each(-1.0, 0.0, 2.0, inf), odd_nan, nan())
  expect_exact(each(-1.0, -4.0), each(0.5, -8_388_607.5), nan())
}

test "zeros and infinities keep their sign for an odd y only" {
  odd: F32 = each(1.0, 16_777_215.0)
  other: F32 = each(0.5, 2.0, 16_777_216.0, inf)
  x: F32 = each(0.0, -0.0, inf, -inf)
  expect_exact(x, odd, x)
  expect_exact(x, -odd, 1.0 / x)
  expect_exact(x, other, x.abs())
  expect_exact(x, -other, 1.0 / x.abs())
}

test "an infinite y goes by whether |x| is over 1" {
  sign: F32 = each(1.0, -1.0)
  expect_exact(sign * 2.0, inf, inf)
  expect_exact(sign * 2.0, -inf, 0.0)
  expect_exact(sign * 0.5, inf, 0.0)
  expect_exact(sign * 0.5, -inf, inf)
  expect_exact(-1.0, sign * inf, 1.0)
}

test "the powers of -1 alternate" {
  expect_exact(-1.0, each(3.0, -16_777_215.0), -1.0)
  expect_exact(-1.0, each(-2.0, 1.0e30), 1.0)
}

test "a negative power is rounded by its value, and not by its size" {
  // (-3)^17 is -129140163, and floats of that size are 8 apart.
  expect pow(-3.0, 17.0, :upward).value() == -129140160.0
  expect pow(-3.0, 17.0, :downward).value() == -129140168.0
}
