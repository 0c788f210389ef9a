// Arithmetic that both fixed-point estimates use.

// The high word of a product always fits, so `wrap` only drops its sign extension.
pub inline fn mul_high(a: Int, b: Int) -> Int {
  claim result == (a * b) >> 64

  Int.wrap((i128(a) * b) >> 64)
}
