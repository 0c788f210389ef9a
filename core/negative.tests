import ./careful

test "an odd or even power has the right sign, and is rounded the right way" {
  (x, y) = (F32(-1.7).bits(), F32(each(5, 6, -7, -8, 101, 102)).bits())
  direction = each(Rounding.all)
  expect power(x, y, direction) == careful.power(x, y, direction).bits
}

test "a fractional y is left to the special rules" {
  expect power(F32(-1.7).bits(), F32(each(0.5, 5.5, -7.25)).bits(), :nearest_even) is none
}
