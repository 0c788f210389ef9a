import /tests/operands { base, float_y, fraction }

fn above(significand: Int, exponent: Int) -> Truncated {
  Truncated { significand, exponent, is_boundary: false }
}

test "the first 25 bits are those that integers give" {
  words = each(1, 2, 5)
  expect truncated_power(base(2.0), float_y(0.5), words) == above(Int(1 << 49).isqrt(), 0)
  expect truncated_power(base(3.0), float_y(-1.0), words) == above((1 << 26) / 3, -2)
  expect truncated_power(base(0.75), float_y(20.0), words) == above(Int(3).pow(20) >> 7, -9)
}

test "so are those of a fraction's power" {
  // These are the cube roots of 2^73, 2^78 / 9 and 10^5 * 2^57, rounded down.
  words = each(1, 2, 5)
  expect truncated_power(base(2.0), fraction(1, 3), words) == above(21_137_967, 0)
  expect truncated_power(base(3.0), fraction(-2, 3), words) == above(32_262_576, -2)
  expect truncated_power(base(10.0), fraction(5, 3), words) == above(24_335_293, 5)
}

test "more words are taken until the estimate settles" {
  // This power is about 1 + 2^-172.
  (x, y) = (F32.from_bits(0x3f80_0001), F32.from_bits(1))
  expect estimate_power(base(x), float_y(y), each(1, 2)).settle() is none
  expect truncated_power(base(x), float_y(y), 1) == above(1 << 24, 0)
  expect truncated_power(base(x), float_y(-y), 1) == above((1 << 25) - 1, -1)
}
