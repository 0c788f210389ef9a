import /tests/operands { base, degree }

fn above(significand: Int, exponent: Int) -> Truncated {
  Truncated { significand, exponent, is_boundary: false }
}

test "the first 25 bits are those that integers give" {
  words = each(1, 2, 5)
  expect truncated_power(base(2.0), degree(0.5), words) == above(Int(1 << 49).isqrt(), 0)
  expect truncated_power(base(3.0), degree(-1.0), words) == above((1 << 26) / 3, -2)
  expect truncated_power(base(0.75), degree(20.0), words) == above(Int(3).pow(20) >> 7, -9)
}

test "more words are taken until the estimate settles" {
  // This power is about 1 + 2^-172.
  (x, y) = (F32.from_bits(0x3f80_0001), F32.from_bits(1))
  expect estimate_power(base(x), degree(y), each(1, 2)).settle() is none
  expect truncated_power(base(x), degree(y), 1) == above(1 << 24, 0)
  expect truncated_power(base(x), degree(-y), 1) == above((1 << 25) - 1, -1)
}
