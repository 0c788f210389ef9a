import ./careful

test "an odd or even power has the right sign, and is rounded the right way" {
  (x, y) = (F32(-1.7).bits(), F32(each(5, 6, -7, -8, 101, 102)).bits())
  direction = each(Rounding.all)
  expect negative_power(x, y, direction) == careful.power(x, y, direction).bits
}

test "a fractional y is left to the special rules" {
  expect negative_power(F32(-1.7).bits(), F32(each(0.5, 5.5, -7.25)).bits(), :nearest_even) is none
}

test "an odd root of either sign is settled, and an even root only of a positive x" {
  (plus, minus) = (F32(2).bits(), F32(-2).bits())
  expect fraction_power(plus, 2, 6, :upward) == 0x3fa1_4518
  expect fraction_power(minus, 2, 6, :upward) == 0xbfa1_4517
  expect fraction_power(plus, 2, 4, :upward) == 0x3fb5_04f4
  expect fraction_power(minus, 2, 4, :upward) is none
}
