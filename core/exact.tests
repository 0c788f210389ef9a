import /tests/operands { base, float_y, fraction }

fn found(x: F32, y: F32) -> F64? { found_for(x, float_y(y)) }

fn found_for(x: F32, y: ExponentY) -> F64? {
  power = try boundary_power(base(x), y)
  F64(power.significand).ldexp(power.exponent - 24)
}

test "exact roots and powers are found" {
  expect found(9.0, 0.5) == 3.0
  expect found(0.5625, 1.5) == 0.421875
  expect found(6561.0, 1.875) == 14_348_907.0
  expect found(0.25, -2.5) == 32.0
  expect found(F32(1.0).ldexp(-128), 1.0 / 128.0) == 0.5
  expect found(1.0, F32.from_bits(1)) == 1.0
}

test "halfway points are found" {
  expect found(4097.0, 2.0) == 16_785_409.0
  expect found(66_049.0, 1.5) == 16_974_593.0
  expect found(2.0, -150.0) == F64(1.0).ldexp(-150)
}

test "irrational, endless and longer powers aren't" {
  expect found(each(2.0, 3.0, 18.0, 0.5), 0.5) is none
  expect found(9.0, each(0.25, -0.5, -1.0)) is none
  expect found(5793.0, 2.0) is none
  expect found(3.0, each(16.0, 80.0)) is none
}

test "a fraction's exact and halfway powers are found" {
  expect found_for(125.0, fraction(2, 6)) == 5.0
  expect found_for(0.125, fraction(-5, 3)) == 32.0
  expect found_for(14_348_907.0, fraction(14, 15)) == 4_782_969.0
  expect found_for(274_625.0, fraction(4, 3)) == 17_850_625.0
  expect found_for(F32.from_bits(1), fraction(150, 149)) == F64(1.0).ldexp(-150)
}

test "its irrational, endless and longer powers aren't" {
  expect found_for(each(124.0, 126.0, 250.0, 0.25), fraction(1, 3)) is none
  expect found_for(125.0, fraction(each(-1, 11), 3)) is none
  expect found_for(each(2.0, 3.0), fraction(2_147_483_647, 2_147_483_646)) is none
}

test "a root is rounded down on both sides of every whole power" {
  for q in 2..=23 {
    var root = 2
    while root.pow(q) < 1 << 24 {
      expect floor_root(root.pow(q), q) == root and floor_root(root.pow(q) - 1, q) == root - 1
      root += 1
    }
  }
}
