expect unpack(one) == Unpacked { significand: 1 << 23, exponent: 0 }
expect unpack(1) == Unpacked { significand: 1 << 23, exponent: -149 }
expect unpack(largest) == Unpacked { significand: (1 << 24) - 1, exponent: 127 }

type Magnitude = u32 where 0 < it < infinity

test "unpacking and factoring keep a float's value" (magnitude: Magnitude) {
  value = F64(F32.from_bits(magnitude))
  number = unpack(magnitude)
  expect F64(number.significand).ldexp(number.exponent - 23) == value

  (odd, twos) = number.factor_twos()
  expect odd % 2 == 1 and F64(odd).ldexp(twos) == value
}

test "a whole number's bits are those of its float" {
  n = each(1, 2, 3, 365, 1 << 23, (1 << 24) - 1) * each(1, -1)
  expect of_whole(n) == F32(n).bits()
}
