// Which NaN comes back. A missing point is stored as a NaN whose bits, its "mark", say why.

import ./helpers {
  expect_pow, expect_pow_bits, expect_pow_fraction, expect_pow_fraction_bits, inf, invalid,
  plain_nan, unflagged,
}

const land: u32 = 0x7fc0_0001
const cloud: u32 = 0x7fc0_0002

test "the mark on x is passed on" {
  y: F32 = each(1.5, 2.0, -1.0, inf)
  expect_pow_bits(land, y.bits(), unflagged(land))
  expect_pow_bits(0x7fff_ffff, F32(1).bits(), unflagged(0x7fff_ffff))
}

test "a mark keeps its sign, even for an even power" {
  y: F32 = each(2.0, 3.0, 0.5)
  expect_pow_bits(0xffc0_07a2, y.bits(), unflagged(0xffc0_07a2))
  expect_pow_bits(0xffc0_0000, F32(2).bits(), unflagged(0xffc0_0000))
}

test "the mark on y is passed on" {
  x: F32 = each(2.0, -8.0, -1.0, 0.0, -inf)
  expect_pow_bits(x.bits(), 0xffc0_0002, unflagged(0xffc0_0002))
}

test "of two marks, the one on x is passed on" {
  expect_pow_bits(land, cloud, unflagged(land))
  expect_pow_bits(cloud, land, unflagged(cloud))
  expect_pow_bits(plain_nan, 0xffc0_0002, unflagged(plain_nan))
}

test "a fraction passes the mark on, with its sign" {
  expect_pow_fraction_bits(land, 1, 3, unflagged(land))
  expect_pow_fraction_bits(land, 3, 2, unflagged(land))
  expect_pow_fraction_bits(land, -2_147_483_648, -1, unflagged(land))
  expect_pow_fraction_bits(0xffc0_07a2, 1, 2, unflagged(0xffc0_07a2))
  expect_pow_fraction_bits(0xffc0_07a2, 2, 3, unflagged(0xffc0_07a2))
  expect_pow_fraction_bits(0xffc0_07a2, 4, 2, unflagged(0xffc0_07a2))
}

test "a mark doesn't replace an answer that's a number" {
  expect_pow_bits(land, 0, unflagged(0x3f80_0000))
  expect_pow_fraction_bits(land, 0, 5, unflagged(0x3f80_0000))
  expect_pow_bits(F32(1).bits(), cloud, unflagged(0x3f80_0000))
}

test "a NaN that comes from numbers has no mark" {
  expect_pow(-8.0, 0.5, invalid(plain_nan))
  expect_pow_fraction(-8.0, 1, 2, invalid(plain_nan))
}

test "the calls that take floats know only one NaN" {
  x = F32.from_bits(0xffc0_07a2)
  expect_pow(x, 2.0, unflagged(plain_nan))
  expect_pow_fraction(x, 1, 3, unflagged(plain_nan))
}

test "a signaling NaN is passed on unchanged, and is still invalid" {
  signaling: u32 = each(0x7f80_0001, 0xffbf_ffff)
  expect_pow_bits(signaling, land, invalid(signaling))
  expect_pow_bits(land, signaling, invalid(land))
  expect_pow_fraction_bits(signaling, each(0, 1, 6), each(0, 2, 3), invalid(signaling))
}

test "only a quiet NaN is a mark that sets no flag" {
  expect_pow_fraction_bits(land, 1, 0, invalid(land))
  expect_pow_bits(land, 0x7f80_0002, invalid(land))
  expect_pow_bits(0x7f80_0001, F32(2).bits(), invalid(0x7f80_0001))
}

test "a denominator of zero passes the mark on, and is still invalid" {
  mark: u32 = each(land, 0xffc0_07a2)
  expect_pow_fraction_bits(mark, each(-1, 0, 1), 0, invalid(mark))
}
