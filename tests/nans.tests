// Every example that has a NaN as an operand or as its result, for floats and for fractions.
// A missing point is stored as a NaN whose bits, its "mark", say why.

import ./helpers {
  exact, expect_pow, expect_pow_bits, expect_pow_fraction, expect_pow_fraction_bits, inf, invalid,
  plain_nan, unflagged,
}

const land: u32 = 0x7fc0_0001
const cloud: u32 = 0x7fc0_0002

const signaling_nans: List<u32> = [
  0x7f80_0001, 0x7f80_0002, 0x7fa0_0000, 0x7fbf_ffff, 0xff80_0001, 0xffa0_0000, 0xffbf_ffff,
]

test "a finite negative x with a fractional y is invalid, and its NaN has no mark" {
  least = F32.from_bits(1)
  x: F32 = each(-least, -1.0, -2.0, -4.0, -8.0, -F32.max_value())
  expect_pow(x, each(least, 0.5, 8_388_607.5, -8_388_607.5), invalid(plain_nan))
}

test "so is a negative x with a denominator that's even in lowest terms" {
  expect_pow_fraction(-8.0, 1, 2, invalid(plain_nan))
  expect_pow_fraction(-8.0, 2, 4, invalid(plain_nan))
  expect_pow_fraction(-8.0, 1, 6, invalid(plain_nan))
  expect_pow_fraction(-1.0, 1, i32.min_value(), invalid(plain_nan))
  expect_pow_fraction(-2.0, i32.max_value(), i32.min_value(), invalid(plain_nan))
}

test "so is any number with a denominator of zero" {
  expect_pow_fraction(1.0, 1, 0, invalid(plain_nan))
  expect_pow_fraction(2.0, 0, 0, invalid(plain_nan))
  expect_pow_fraction(0.0, -1, 0, invalid(plain_nan))
}

test "a quiet NaN sets no flag, and only x^0 and 1^y make a number of it" {
  quiet: u32 = each(plain_nan, land, cloud, 0x7fff_ffff, 0xffc0_0000, 0xffc0_0001)
  expect_pow_bits(quiet, 0, exact(1.0))
  expect_pow_bits(F32(1).bits(), quiet, exact(1.0))
  expect_pow_fraction_bits(quiet, 0, 5, exact(1.0))

  expect_pow_bits(quiet, F32(0.5).bits(), unflagged(quiet))
  expect_pow_bits(0, quiet, unflagged(quiet))
  expect_pow_fraction_bits(quiet, 1, each(2, 3), unflagged(quiet))
}

test "the mark on x is passed on" {
  y: F32 = each(1.5, 2.0, -1.0, inf)
  expect_pow_bits(land, y.bits(), unflagged(land))
  expect_pow_bits(0x7fff_ffff, F32(1).bits(), unflagged(0x7fff_ffff))
}

test "a mark keeps its sign, even for an even power" {
  y: F32 = each(2.0, 3.0, 0.5)
  expect_pow_bits(0xffc0_07a2, y.bits(), unflagged(0xffc0_07a2))
  expect_pow_bits(0xffc0_0000, F32(2).bits(), unflagged(0xffc0_0000))
}

test "the mark on y is passed on" {
  x: F32 = each(2.0, -8.0, -1.0, 0.0, -inf)
  expect_pow_bits(x.bits(), 0xffc0_0002, unflagged(0xffc0_0002))
}

test "of two marks, the one on x is passed on" {
  expect_pow_bits(land, cloud, unflagged(land))
  expect_pow_bits(cloud, land, unflagged(cloud))
  expect_pow_bits(plain_nan, 0xffc0_0002, unflagged(plain_nan))
}

test "a fraction passes the mark on, with its sign" {
  expect_pow_fraction_bits(land, 1, 3, unflagged(land))
  expect_pow_fraction_bits(land, 3, 2, unflagged(land))
  expect_pow_fraction_bits(land, -2_147_483_648, -1, unflagged(land))
  expect_pow_fraction_bits(0xffc0_07a2, 1, 2, unflagged(0xffc0_07a2))
  expect_pow_fraction_bits(0xffc0_07a2, 2, 3, unflagged(0xffc0_07a2))
  expect_pow_fraction_bits(0xffc0_07a2, 4, 2, unflagged(0xffc0_07a2))
}

test "a denominator of zero passes the mark on, and is still invalid" {
  mark: u32 = each(plain_nan, land, 0xffc0_07a2)
  expect_pow_fraction_bits(mark, each(-1, 0, 1), 0, invalid(mark))
}

test "a signaling NaN is invalid whatever the other operand is, and isn't made quiet" (drawn: u32) {
  for signaling in signaling_nans {
    for other in [drawn, 0, 0x8000_0000, 0x3f80_0000, 0x4000_0000, plain_nan, land, signaling] {
      first_nan = if F32.from_bits(other).is_nan() { other } else { signaling }
      expect_pow_bits(signaling, other, invalid(signaling))
      expect_pow_bits(other, signaling, invalid(first_nan))
    }
  }
}

test "the same goes for a signaling NaN with any fraction" {
  signaling = each(signaling_nans)
  expect_pow_fraction_bits(signaling, each(0, 1, 6), each(0, 2, 3, 5), invalid(signaling))
}

test "the calls that take floats know only one NaN, which is quiet" {
  nan = F32.from_bits(each(plain_nan, 0x7f80_0001, 0xffc0_07a2, 0xffc1_2345))
  expect_pow(nan, each(2.0, 3.0), unflagged(plain_nan))
  expect_pow(each(-1.0, 0.0, 2.0, inf), nan, unflagged(plain_nan))
  expect_pow_fraction(nan, 1, 3, unflagged(plain_nan))

  expect_pow(nan, each(0.0, -0.0), exact(1.0))
  expect_pow(1.0, nan, exact(1.0))
}
