const first = 1 << 24
const last = (1 << 25) - 1

fn at(significand: Int, exponent: Int) -> Truncated {
  Truncated { significand, exponent, is_boundary: true }
}

fn above(significand: Int, exponent: Int) -> Truncated {
  Truncated { significand, exponent, is_boundary: false }
}

// The bits for nearest_even, nearest_away, toward_zero, upward and downward.
fn each_way(number: Truncated, is_negative: Bool = false) -> List<u32> {
  Rounding.all.map(rounding => number.round(is_negative, rounding).bits)
}

fn steps_from(bits: u32, steps: [u32]) -> List<u32> { steps.map(step => bits + step) }

test "a float is left as it is, with no flags" {
  rounding = each(Rounding.all)
  expect at(first, 0).round(false, rounding) == Rounded { bits: binary32.one }
  expect at(first, -149).round(true, rounding) == Rounded { bits: 0x8000_0001 }
  expect at(last - 1, 127).round(false, rounding) == Rounded { bits: binary32.largest }
  expect at(3 << 23, 1).round(true, rounding).value() == -3.0
}

test "each direction picks its own neighbor" {
  expect each_way(above(first, 0)) == steps_from(binary32.one, [0, 0, 0, 1, 0])
  expect each_way(above(first + 1, 0)) == steps_from(binary32.one, [1, 1, 0, 1, 0])
  expect each_way(above(first, 0), true) == steps_from(0xbf80_0000, [0, 0, 0, 0, 1])
}

test "a tie goes to the even neighbor, or away from zero" {
  expect each_way(at(first + 1, 0)) == steps_from(binary32.one, [0, 1, 0, 1, 0])
  expect each_way(at(first + 3, 0)) == steps_from(binary32.one, [2, 2, 1, 2, 1])
  expect each_way(at(first, -150)) == [0, 1, 0, 1, 0]
}

test "overflow is judged after rounding" {
  expect each_way(at(first, 128)) == steps_from(binary32.largest, [1, 1, 0, 1, 0])
  expect at(first, 128).round(false, :toward_zero).overflow
  expect at(last, 127).round(false, :nearest_even).overflow
  expect not above(last, 127).round(false, :toward_zero).overflow
}

test "underflow is judged before rounding" {
  expect above(last, -127).round(false, :nearest_even)
    == Rounded { bits: 0x0080_0000, inexact: true, underflow: true }
  expect not above(first, -126).round(false, :toward_zero).underflow
  expect each_way(above(first, -150)) == [1, 1, 0, 1, 0]
  expect each_way(above(last, each(-151, -152, -200))) == [0, 0, 0, 1, 0]
}
