// Why the quick estimate keeps its error bounds. A true logarithm here is in Q400.

part of quick

spec fn is_close_log2(found: Int, x: Unpacked) -> Bool {
  ((found << 306) - true_log2(x)).abs() << 58 <= 3 * true_log2(x).abs() and found.abs() <= 150 << 94
}

spec fn is_row_of(row: Int, x: Unpacked) -> Bool {
  0 <= row <= steps and (x.significand - ((steps + row) << 15)).abs() <= 1 << 14
}

// The largest size of z in a row, in Q54, which is at one of its ends.
spec fn most_shortfall(row: Int) -> Int {
  require 0 <= row <= steps

  (middle, reciprocal) = ((steps + row) << 15, row_reciprocal(row))
  (first, last) = (max(middle - (1 << 14), 1 << 23), min(middle + (1 << 14), 1 << 24))
  max(((1 << 54) - first * reciprocal).abs(), ((1 << 54) - last * reciprocal).abs())
}

spec fn row_reciprocal(row: Int) -> Int {
  require 0 <= row <= steps

  tables.reciprocals[row]
}

spec fn row_logarithm(row: Int) -> Int {
  require 0 <= row <= steps

  tables.logarithms[row]
}

// The row's logarithm is right to its last place. It's also whole, or so far from whole that
// log2(1 - z) can't cancel most of it.
spec fn is_sound_row(row: Int) -> Bool {
  opaque

  require 0 <= row <= steps

  (reciprocal, logarithm) = (row_reciprocal(row), row_logarithm(row))
  from_whole = min(logarithm, (1 << 94) - logarithm)
  1 << 30 <= reciprocal <= 1 << 31
    and (series_log2(1 << 31, reciprocal) - (logarithm << 306)).abs() <= 1 << 306
    and most_shortfall(row) <= 1 << 45
    and (from_whole == 0 or 10 * from_whole >= (28 * most_shortfall(row)) << 40)
}

proof fn rows_are_sound() {
  claim every row in 0..=steps { is_sound_row(row) }
}

proof fn shortfall_is_small(x: Unpacked, row: Int) {
  require is_row_of(row, x)
  claim ((1 << 54) - x.significand * row_reciprocal(row)).abs() <= most_shortfall(row)
  claim is_sound_row(row)

  rows_are_sound()
  prove is_sound_row(row)
  unfold is_sound_row(row)
  (middle, reciprocal) = ((steps + row) << 15, row_reciprocal(row))
  mul_monotonic(max(middle - (1 << 14), 1 << 23), x.significand, reciprocal)
  mul_monotonic(x.significand, min(middle + (1 << 14), 1 << 24), reciprocal)
}

// What `linear` returns for two terms.
spec fn pair(first: Int, second: Int, z: Int) -> Int { first + ((second * z) >> 64) }

// `power` is z^2 or z^4 in Q64, and `exact` is the same in Q256. Multiplying a pair of terms by it
// loses under 1.5 units.
proof fn pair_is_close(power: Int, exact: Int, first: Int, second: Int, z: Int) {
  require z.abs() <= 1 << 55, 0 <= first <= 1 << 62, 0 <= second <= 1 << 62
  require 0 <= power <= 1 << 46, 0 <= exact - (power << 192) <= 9 << 189

  spec product = (power * pair(first, second, z)) >> 64

  claim ((product << 320) - exact * ((first << 64) + second * z)).abs() <= 3 << 319
  claim product.abs() <= 1 << 45

  sum = (first << 64) + second * z
  product_is_bounded(second, z, 1 << 62, 1 << 55)
  product_is_bounded(exact - (power << 192), sum, 9 << 189, 513 << 117)
  product_is_bounded(power, sum - (pair(first, second, z) << 64), 1 << 46, 1 << 64)
  product_is_bounded(power, pair(first, second, z), 1 << 46, 1 << 63)
}

proof fn squares_are_close(z: Int) {
  require z.abs() <= 1 << 55

  spec square = (z * z) >> 64
  spec fourth = (square * square) >> 64

  claim 0 <= square <= 1 << 46 and 0 <= fourth <= 1 << 28
  claim 0 <= z * z * z * z - (fourth << 192) <= 9 << 189

  product_grows(z.abs(), z.abs(), 1 << 55, 1 << 55)
  product_grows(square, square, 1 << 46, 1 << 46)
  product_grows(z * z - (square << 64), z * z + (square << 64), 1 << 64, 1 << 111)
}

// Four terms in pairs, as `cubic` sums them.
spec fn four_terms(a: Int, b: Int, c: Int, d: Int, z: Int) -> Int {
  pair(a, b, z) + ((((z * z) >> 64) * pair(c, d, z)) >> 64)
}

proof fn four_terms_are_close(a: Int, b: Int, c: Int, d: Int, z: Int) {
  require z.abs() <= 1 << 55, 0 <= c <= 1 << 62, 0 <= d <= 1 << 62

  spec exact = (a << 192) + ((b * z) << 128) + ((c * z * z) << 64) + d * z * z * z

  claim ((four_terms(a, b, c, d, z) << 192) - exact).abs() <= 5 << 191

  squares_are_close(z)
  pair_is_close((z * z) >> 64, (z * z) << 128, c, d, z)
}

spec fn log2_slope(z: Int) -> Int {
  opaque

  (terms, square) = (tables.log2_terms, (z * z) >> 64)
  four_terms(terms[0], terms[1], terms[2], terms[3], z)
    + ((((square * square) >> 64) * pair(terms[4], terms[5], z)) >> 64)
}

proof fn slope_fits(z: Int) {
  require z.abs() <= 1 << 55

  spec (terms, square) = (tables.log2_terms, (z * z) >> 64)

  claim ((square * pair(terms[2], terms[3], z)) >> 64).abs() <= 1 << 45
  claim ((((square * square) >> 64) * pair(terms[4], terms[5], z)) >> 64).abs() <= 1 << 45

  squares_are_close(z)
  pair_is_close(square, (z * z) << 128, terms[2], terms[3], z)
  pair_is_close((square * square) >> 64, z * z * z * z, terms[4], terms[5], z)
}

// z times the slope is -log2(1 - z), to within 59 * 2^-62 |z|. Of those 59, 53 are for the terms
// that the series leaves out.
proof fn slope_is_close(z: Int) {
  require z.abs() <= 1 << 55

  spec truth = log2_of((1 << 100) - (z << 36), 1 << 100)

  claim (((z * log2_slope(z)) << 274) + truth).abs() <= (59 * z.abs()) << 274
  claim (135 * z.abs()) << 336 <= 100 * truth.abs() <= (145 * z.abs()) << 336

  unfold log2_slope(z)
  (terms, square) = (tables.log2_terms, (z * z) >> 64)
  exact = (terms[0] << 320)
    + ((terms[1] * z) << 256)
    + ((terms[2] * z * z) << 192)
    + ((terms[3] * z * z * z) << 128)
    + ((terms[4] * z * z * z * z) << 64)
    + terms[5] * z * z * z * z * z
  prove ((log2_slope(z) << 320) - exact).abs() <= 4 << 320 by {
    four_terms_are_close(terms[0], terms[1], terms[2], terms[3], z)
    squares_are_close(z)
    pair_is_close((square * square) >> 64, z * z * z * z, terms[4], terms[5], z)
  }

  product_is_bounded(z, (log2_slope(z) << 320) - exact, z.abs(), 4 << 320)
  base_two.ln_polynomial_is_close(-z << 36)
  base_two.powers_are_bounded(z, 1 << 55)
  prove (z * exact + (truth << 46)).abs() <= (55 * z.abs()) << 320
}

proof fn log2_is_close(x: Unpacked, row: Int, z: Int) {
  require is_row_of(row, x), z == ((1 << 54) - x.significand * row_reciprocal(row)) << 10

  spec excess = (z * log2_slope(z)) >> 32

  claim is_close_log2((x.exponent << 94) + row_logarithm(row) - excess, x)

  (m, reciprocal, grain) = (x.significand, row_reciprocal(row), base_two.grain())
  shortfall_is_small(x, row)
  unfold is_sound_row(row)
  slope_is_close(z)
  base_two.series_is_close(1 << 31, reciprocal)
  ln_of_ratio(m * reciprocal, reciprocal << 23, m, 1 << 23, grain)
  ln_of_ratio(1 << 54, reciprocal << 23, 1 << 31, reciprocal, grain)
  ln_of_ratio(m * reciprocal, 1 << 54, (1 << 100) - (z << 36), 1 << 100, grain)
  (whole, rest) =
    ((x.exponent << 94) + row_logarithm(row), log2_of((1 << 100) - (z << 36), 1 << 100))
  prove (true_log2(x) - (whole << 306) - rest).abs() <= 1 << 307
  prove whole == 0 or 10 * whole.abs() >= (28 * z.abs()) << 30
  prove 100 * true_log2(x).abs() + (1 << 314) >= (135 * z.abs()) << 336
  prove (((whole - excess) << 306) - true_log2(x)).abs() <= ((59 * z.abs()) << 274) + (1 << 308)
  base_two.log2_is_not_small(x)
  if m == 1 << 23 and x.exponent == 0 { prove row == 0 and z == 0 and excess == 0 }
}
