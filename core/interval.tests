// An interval in sixteenths, which is coarse enough for nearly every operation to round.
fn sixteenths(low: Int, high: Int) -> Interval {
  Interval { low: Integer.from_int(low), high: Integer.from_int(high), places: 4 }
}

// The narrowest interval that holds both fractions, which count sixteenths.
fn around(low: (Int, Int), high: (Int, Int)) -> Interval {
  sixteenths(low.0.floor_div(low.1), -(-high.0).floor_div(high.1))
}

test "products and quotients round outward" (a: u16, a_width: u8, b: u16, b_width: u8) {
  (x_low, x_high) = (Int(a), Int(a) + a_width)
  (y_low, y_high) = (Int(b) + 1, Int(b) + 1 + b_width)
  (x, y) = (sixteenths(x_low, x_high), sixteenths(y_low, y_high))
  expect x.add(y) == sixteenths(x_low + y_low, x_high + y_high)
  expect x.mul(y) == around((x_low * y_low, 16), (x_high * y_high, 16))
  expect x.div(y) == around((x_low * 16, y_high), (x_high * 16, y_low))
}

test "an interval of either sign rounds outward" (start: i16, width: u8, n: u8) {
  (low, high, divisor) = (Int(start), Int(start) + width, Int(n) + 1)
  x = sixteenths(low, high)
  expect x.div_int(divisor) == around((low, divisor), (high, divisor))
  expect x.scale(-3) == around((low, 8), (high, 8))
  expect x.scale(3) == x.mul_int(8)
  expect x.mul_int(-divisor) == sixteenths(-high * divisor, -low * divisor)
}
