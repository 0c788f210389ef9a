// Which NaN comes back. A missing point is stored as a NaN whose bits, its "mark", say why.

import crpow { Rounded, Rounding, pow, pow_bits, pow_fraction, pow_fraction_bits }

const plain: u32 = 0x7fc0_0000
const land: u32 = 0x7fc0_0001
const cloud: u32 = 0x7fc0_0002
const inf: F32 = F32.infinity()

fn bits_of(x: F32) -> u32 { x.bits() }

fn expect_power(x: u32, y: u32, bits: u32, invalid: Bool = false) {
  for direction in Rounding.all {
    expect pow_bits(x, y, direction) == Rounded { bits, invalid }
  }
}

fn expect_fraction(x: u32, numerator: i32, denominator: i32, bits: u32, invalid: Bool = false) {
  for direction in Rounding.all {
    expect pow_fraction_bits(x, numerator, denominator, direction) == Rounded { bits, invalid }
  }
}

test "the mark on x is passed on" {
  expect_power(land, bits_of(each(1.5, 2.0, -1.0, inf)), land)
  expect_power(0x7fff_ffff, bits_of(1.0), 0x7fff_ffff)
}

test "a mark keeps its sign, even for an even power" {
  expect_power(0xffc0_07a2, bits_of(each(2.0, 3.0, 0.5)), 0xffc0_07a2)
  expect_power(0xffc0_0000, bits_of(2.0), 0xffc0_0000)
}

test "the mark on y is passed on" {
  expect_power(bits_of(each(2.0, -8.0, -1.0, 0.0, -inf)), 0xffc0_0002, 0xffc0_0002)
}

test "of two marks, the one on x is passed on" {
  expect_power(land, cloud, land)
  expect_power(cloud, land, cloud)
  expect_power(plain, 0xffc0_0002, plain)
}

test "a fraction passes the mark on, with its sign" {
  expect_fraction(land, 1, 3, land)
  expect_fraction(land, 3, 2, land)
  expect_fraction(land, -2_147_483_648, -1, land)
  expect_fraction(0xffc0_07a2, 1, 2, 0xffc0_07a2)
  expect_fraction(0xffc0_07a2, 2, 3, 0xffc0_07a2)
  expect_fraction(0xffc0_07a2, 4, 2, 0xffc0_07a2)
}

test "a mark doesn't replace an answer that's a number" {
  expect_power(land, 0, 0x3f80_0000)
  expect_fraction(land, 0, 5, 0x3f80_0000)
  expect_power(bits_of(1.0), cloud, 0x3f80_0000)
}

test "a NaN that comes from numbers has no mark" {
  expect_power(bits_of(-8.0), bits_of(0.5), plain, invalid: true)
  expect_fraction(bits_of(-8.0), 1, 2, plain, invalid: true)
}

test "the calls that take floats know only one NaN" {
  (x, direction) = (F32.from_bits(0xffc0_07a2), each(Rounding.all))
  expect pow(x, 2.0, direction) == Rounded { bits: plain }
  expect pow_fraction(x, 1, 3, direction) == Rounded { bits: plain }
}

test "a signaling NaN is passed on unchanged, and is still invalid" {
  signaling: u32 = each(0x7f80_0001, 0xffbf_ffff)
  expect_power(signaling, land, signaling, invalid: true)
  expect_power(land, signaling, land, invalid: true)
  expect_fraction(signaling, each(0, 1, 6), each(0, 2, 3), signaling, invalid: true)
}

test "only a quiet NaN is a mark that sets no flag" {
  expect_fraction(land, 1, 0, land, invalid: true)
  expect_power(land, 0x7f80_0002, land, invalid: true)
  expect_power(0x7f80_0001, bits_of(2.0), 0x7f80_0001, invalid: true)
}

test "a denominator of zero passes the mark on, and is still invalid" {
  mark: u32 = each(land, 0xffc0_07a2)
  expect_fraction(mark, each(-1, 0, 1), 0, mark, invalid: true)
}
