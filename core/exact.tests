import /tests/operands { base, float_degree }

fn found(x: F32, y: F32) -> F64? {
  power = try boundary_power(base(x), float_degree(y))
  F64(power.significand).ldexp(power.exponent - 24)
}

test "exact roots and powers are found" {
  expect found(9.0, 0.5) == 3.0
  expect found(0.5625, 1.5) == 0.421875
  expect found(6561.0, 1.875) == 14_348_907.0
  expect found(0.25, -2.5) == 32.0
  expect found(F32(1.0).ldexp(-128), 1.0 / 128.0) == 0.5
  expect found(1.0, F32.from_bits(1)) == 1.0
}

test "halfway points are found" {
  expect found(4097.0, 2.0) == 16_785_409.0
  expect found(66_049.0, 1.5) == 16_974_593.0
  expect found(2.0, -150.0) == F64(1.0).ldexp(-150)
}

test "irrational, endless and longer powers aren't" {
  expect found(each(2.0, 3.0, 18.0, 0.5), 0.5) is none
  expect found(9.0, each(0.25, -0.5, -1.0)) is none
  expect found(5793.0, 2.0) is none
  expect found(3.0, each(16.0, 80.0)) is none
}
