fn parts(numerator: i32, denominator: i32) -> (Int, Int) {
  fraction = Fraction(numerator, denominator)
  (fraction.numerator, fraction.denominator)
}

test "a fraction is put in lowest terms, with its sign on top" {
  expect parts(2, 6) == (1, 3) and parts(-1, -3) == (1, 3)
  expect parts(10, -6) == (-5, 3) and parts(-10, 6) == (-5, 3)
  expect parts(2_147_483_647, 2_147_483_646) == (2_147_483_647, 2_147_483_646)
}

test "the least i32 can change its sign" {
  expect parts(-2_147_483_648, -1) == (1 << 31, 1)
  expect parts(1, -2_147_483_648) == (-1, 1 << 31)
  expect parts(-2_147_483_648, -2_147_483_648) == (1, 1)
}
