// Why the quick estimate keeps its error bounds. A true logarithm here is in Q400.

part of quick

spec fn is_close_log2(found: Int, x: Unpacked) -> Bool {
  ((found << 306) - true_log2(x)).abs() << 58 <= 3 * true_log2(x).abs() and found.abs() <= 150 << 94
}

spec fn is_row_of(row: Int, x: Unpacked) -> Bool {
  0 <= row <= steps and (x.significand - ((steps + row) << 15)).abs() <= 1 << 14
}

// The largest size of z in a row, in Q54, which is at one of its ends.
spec fn most_shortfall(row: Int) -> Int {
  require 0 <= row <= steps

  (middle, reciprocal) = ((steps + row) << 15, row_reciprocal(row))
  (first, last) = (max(middle - (1 << 14), 1 << 23), min(middle + (1 << 14), 1 << 24))
  max(((1 << 54) - first * reciprocal).abs(), ((1 << 54) - last * reciprocal).abs())
}

spec fn row_reciprocal(row: Int) -> Int {
  require 0 <= row <= steps

  quick_tables.reciprocals[row]
}

spec fn row_logarithm(row: Int) -> Int {
  require 0 <= row <= steps

  quick_tables.logarithms[row]
}

// The row's logarithm is right to its last place. It's also whole, or so far from whole that
// log2(1 - z) can't cancel most of it.
spec fn is_sound_row(row: Int) -> Bool {
  opaque

  require 0 <= row <= steps

  (reciprocal, logarithm) = (row_reciprocal(row), row_logarithm(row))
  from_whole = min(logarithm, (1 << 94) - logarithm)
  1 << 30 <= reciprocal <= 1 << 31
    and (series_log2(1 << 31, reciprocal) - (logarithm << 306)).abs() <= 1 << 306
    and most_shortfall(row) <= 1 << 45
    and (from_whole == 0 or 10 * from_whole >= (28 * most_shortfall(row)) << 40)
}

// The prover may give up on working out all the rows at once.
proof fn rows_are_sound() {
  claim every row in 0..128 { is_sound_row(row) }
  claim every row in 128..=steps { is_sound_row(row) }
}

proof fn shortfall_is_small(x: Unpacked, row: Int) {
  require is_row_of(row, x)
  claim ((1 << 54) - x.significand * row_reciprocal(row)).abs() <= most_shortfall(row)
  claim is_sound_row(row)

  rows_are_sound()
}

// What `linear` returns for two terms.
spec fn pair(first: Int, second: Int, z: Int) -> Int { first + ((second * z) >> 64) }

// `power` is z^2 or z^4 in Q64, and `exact` is the same in Q256. Multiplying a pair of terms by it
// loses under 1.5 units.
proof fn pair_is_close(power: Int, exact: Int, first: Int, second: Int, z: Int) {
  require z.abs() <= 1 << 55, 0 <= first <= 1 << 62, 0 <= second <= 1 << 62
  require 0 <= power <= 1 << 46, 0 <= exact - (power << 192) <= 9 << 189

  spec product = (power * pair(first, second, z)) >> 64

  claim ((product << 320) - exact * ((first << 64) + second * z)).abs() <= 3 << 319
  claim product.abs() <= 1 << 45

  sum = (first << 64) + second * z
  product_is_bounded(exact - (power << 192), sum, 9 << 189, 513 << 117)
  product_is_bounded(power, sum - (pair(first, second, z) << 64), 1 << 46, 1 << 64)
  product_is_bounded(power, pair(first, second, z), 1 << 46, 1 << 63)
}

proof fn squares_are_close(z: Int) {
  require z.abs() <= 1 << 55

  spec square = (z * z) >> 64
  spec fourth = (square * square) >> 64

  claim 0 <= square <= 1 << 46 and 0 <= fourth <= 1 << 28
  claim 0 <= z * z * z * z - (fourth << 192) <= 9 << 189

  product_grows(z.abs(), z.abs(), 1 << 55, 1 << 55)
  product_grows(square, square, 1 << 46, 1 << 46)
  product_grows(z * z - (square << 64), z * z + (square << 64), 1 << 64, 1 << 111)
}

// Four terms in pairs, as `cubic` sums them.
spec fn four_terms(a: Int, b: Int, c: Int, d: Int, z: Int) -> Int {
  pair(a, b, z) + ((((z * z) >> 64) * pair(c, d, z)) >> 64)
}

proof fn four_terms_are_close(a: Int, b: Int, c: Int, d: Int, z: Int) {
  require z.abs() <= 1 << 55, 0 <= c <= 1 << 62, 0 <= d <= 1 << 62

  spec exact = (a << 192) + ((b * z) << 128) + ((c * z * z) << 64) + d * z * z * z

  claim ((four_terms(a, b, c, d, z) << 192) - exact).abs() <= 5 << 191

  pair_is_close((z * z) >> 64, (z * z) << 128, c, d, z)
}

spec fn log2_slope(z: Int) -> Int {
  opaque

  (terms, square) = (quick_tables.log2_terms, (z * z) >> 64)
  four_terms(terms[0], terms[1], terms[2], terms[3], z)
    + ((((square * square) >> 64) * pair(terms[4], terms[5], z)) >> 64)
}

proof fn slope_fits(z: Int) {
  require z.abs() <= 1 << 55

  spec (terms, square) = (quick_tables.log2_terms, (z * z) >> 64)

  claim ((square * pair(terms[2], terms[3], z)) >> 64).abs() <= 1 << 45
  claim ((((square * square) >> 64) * pair(terms[4], terms[5], z)) >> 64).abs() <= 1 << 45

  squares_are_close(z)
}

// z times the slope is -log2(1 - z), to within 59 * 2^-62 |z|. Of those 59, 53 are for the terms
// that the series leaves out.
proof fn slope_is_close(z: Int) {
  require z.abs() <= 1 << 55

  spec truth = log2_of((1 << 100) - (z << 36), 1 << 100)

  claim (((z * log2_slope(z)) << 274) + truth).abs() <= (59 * z.abs()) << 274
  claim (135 * z.abs()) << 336 <= 100 * truth.abs() <= (145 * z.abs()) << 336

  unfold log2_slope(z)
  (terms, square) = (quick_tables.log2_terms, (z * z) >> 64)
  exact = (terms[0] << 320)
    + ((terms[1] * z) << 256)
    + ((terms[2] * z * z) << 192)
    + ((terms[3] * z * z * z) << 128)
    + ((terms[4] * z * z * z * z) << 64)
    + terms[5] * z * z * z * z * z
  prove ((log2_slope(z) << 320) - exact).abs() <= 4 << 320 by {
    four_terms_are_close(terms[0], terms[1], terms[2], terms[3], z)
    squares_are_close(z)
    pair_is_close((square * square) >> 64, z * z * z * z, terms[4], terms[5], z)
  }

  product_is_bounded(z, (log2_slope(z) << 320) - exact, z.abs(), 4 << 320)
  base_two.ln_polynomial_is_close(-z << 36)
  powers_are_bounded(z, 1 << 55)
  prove (z * exact + (truth << 46)).abs() <= (55 * z.abs()) << 320
}

proof fn log2_is_close(x: Unpacked, row: Int, z: Int) {
  require is_row_of(row, x), z == ((1 << 54) - x.significand * row_reciprocal(row)) << 10

  spec excess = (z * log2_slope(z)) >> 32

  claim is_close_log2((x.exponent << 94) + row_logarithm(row) - excess, x)

  (m, reciprocal, grain) = (x.significand, row_reciprocal(row), base_two.grain())
  shortfall_is_small(x, row)
  unfold is_sound_row(row)
  slope_is_close(z)
  base_two.series_is_close(1 << 31, reciprocal)
  ln_of_ratio(m * reciprocal, reciprocal << 23, m, 1 << 23, grain)
  ln_of_ratio(1 << 54, reciprocal << 23, 1 << 31, reciprocal, grain)
  ln_of_ratio(m * reciprocal, 1 << 54, (1 << 100) - (z << 36), 1 << 100, grain)
  (whole, rest) =
    ((x.exponent << 94) + row_logarithm(row), log2_of((1 << 100) - (z << 36), 1 << 100))
  prove (true_log2(x) - (whole << 306) - rest).abs() <= 1 << 307
  prove whole == 0 or 10 * whole.abs() >= (28 * z.abs()) << 30
  prove 100 * true_log2(x).abs() + (1 << 314) >= (135 * z.abs()) << 336
  prove (((whole - excess) << 306) - true_log2(x)).abs() <= ((59 * z.abs()) << 274) + (1 << 308)
  base_two.log2_is_not_small(x)
}

// t is y log2 x in Q53, as the comment on `log2_power` says. The truth here is in Q625.
spec fn is_close_log2_power(t: Int, x: Unpacked, y: Ratio) -> Bool {
  truth = y.times(true_log2(x))
  (t < 0) == (truth < 0)
    and ((((t << 572) - truth).abs() - (1 << 572)) << 62 <= 56 * truth.abs()
      or (t.abs() == 256 << 53 and truth.abs() >= 255 << 625))
}

spec fn is_leading_word(word: Int, wide: Int, dropped: Int) -> Bool {
  1 <= dropped <= 64
    and word << dropped <= wide < (word + 1) << dropped
    and (word.abs() >= 1 << 62 or wide.abs() < 1 << 65)
    and word.abs() <= 1 << 63
}

proof fn spare_bits_fill(wide: i128, high: Int, spare: Int) {
  require high == wide >> 64, spare == (high ^ (high >> 63)).leading_zeros() - 1
  claim 0 <= spare <= 63
  claim is_leading_word(
    (high <<% spare) | Int((u64.wrap(wide) >> 1) >> (63 - spare)),
    wide,
    64 - spare,
  )

  low = u64.wrap(wide)
  words_join(high, low, spare)
}

proof fn words_join(high: Int, low: u64, spare: Int) {
  require 0 <= spare <= 63, -(1 << (63 - spare)) <= high < 1 << (63 - spare)
  require spare == 63 or high >= 1 << (62 - spare) or high < -(1 << (62 - spare))

  spec word = (high <<% spare) | Int((low >> 1) >> (63 - spare))

  claim is_leading_word(word, (high << 64) + low, 64 - spare)

  prove word == (high <<% spare) + Int((low >> 1) >> (63 - spare)) by bits
  prove high <<% spare == high << spare
}

proof fn product_is_close(x: Unpacked, y: FloatY, wide: i128, word: Int, dropped: Int) {
  require is_over_one(x) or x.exponent < 0, is_close_log2(wide, x)
  require is_leading_word(word, wide, dropped)

  spec product = (word * y.signed_significand() * (1 << 39)) >> 64
  spec shift = 39 - dropped - y.size.exponent

  claim is_close_log2_power(
    if shift < 0 { product.sign() * (256 << 53) } else { product >> min(shift, 63) },
    x,
    y.ratio(),
  )

  base_two.log2_is_not_small(x)
  (n, truth) = (y.signed_significand(), true_log2(x))
  factors_are_close(word, dropped, wide, truth, n)
  scale = 1 << (202 + y.size.exponent)
  shift_of_sum(dropped + 331, 202 + y.size.exponent)
  prove y.units() == n * scale
  scaling_keeps_closeness(product << (dropped + 331), n * truth, scale, 55)
  prove product.abs() <= 1 << 62 by { product_is_bounded(word, n, 1 << 63, 1 << 24) }
  shift_is_close(product, shift, y.units() * truth)
}

// The two numbers agree to within limit * 2^-62.
spec fn is_close(found: Int, truth: Int, limit: Int) -> Bool {
  (found - truth).abs() << 62 <= limit * truth.abs()
}

proof fn scaling_keeps_closeness(found: Int, truth: Int, scale: Int, limit: Int) {
  require is_close(found, truth, limit)
  claim is_close(found * scale, truth * scale, limit)

  mul_monotonic((found - truth).abs() << 62, limit * truth.abs(), scale.abs())
}

proof fn factors_are_close(word: Int, dropped: Int, wide: Int, truth: Int, n: Int) {
  require is_leading_word(word, wide, dropped), word.abs() >= 1 << 62, 1 << 23 <= n.abs()
  require ((wide << 306) - truth).abs() << 58 <= 3 * truth.abs()

  spec product = (word * n * (1 << 39)) >> 64

  claim product.abs() >= 1 << 60 and is_close(product << (dropped + 331), n * truth, 55)

  unit = 1 << dropped
  shift_of_sum(dropped, 331)
  product_grows(1 << 62, 1 << 23, word.abs(), n.abs())
  mul_monotonic(1 << 62, word.abs(), unit)
  prove (5 * truth.abs()) >= (4 * unit) << 368
  mul_monotonic((((word * unit) << 306) - truth).abs() << 62, 50 * truth.abs(), n.abs())
  product_is_bounded(
    n,
    ((word * unit) << 306) - truth,
    n.abs(),
    (((word * unit) << 306) - truth).abs(),
  )
  prove (n * truth).abs() == n.abs() * truth.abs()
  mul_monotonic(1 << 23, n.abs(), truth.abs())
  product_is_bounded(word * n - (product << 25), unit, 1 << 25, unit)
}

proof fn shift_is_close(product: Int, shift: Int, truth: Int) {
  require 1 << 60 <= product.abs() <= 1 << 62,
    shift <= 572,
    is_close(product << (572 - shift), truth, 55)

  spec t = if shift < 0 { product.sign() * (256 << 53) } else { product >> min(shift, 63) }

  claim (t < 0) == (truth < 0)
  claim if shift < 0 {
    truth.abs() >= 255 << 625
  } else {
    (((t << 572) - truth).abs() - (1 << 572)) << 62 <= 56 * truth.abs()
  }

  scale = 1 << (572 - shift)
  mul_monotonic(1 << 60, product.abs(), scale)
  if shift < 0 {
    shift_of_sum(573, -1 - shift)
  } else if shift <= 63 {
    shift_of_sum(shift, 572 - shift)
    mul_monotonic(t << shift, product, scale)
    mul_monotonic(product, (t + 1) << shift, scale)
  } else {
    shift_of_sum(shift - 64, 572 - shift)
    mul_monotonic(1, 1 << (shift - 64), scale)
    mul_monotonic(product.abs(), 1 << 62, scale)
  }
}

proof fn quotient_is_close(x: Unpacked, y: Ratio, wide: Int, t: Int) {
  require is_over_one(x) or x.exponent < 0, is_close_log2(wide, x)
  require y.top != 0, y.bottom <= 1 << 31, t == ((wide >> 6) * y.top / y.bottom) >> 35
  claim is_close_log2_power(min(max(t, -(256 << 53)), 256 << 53), x, y)

  base_two.log2_is_not_small(x)
  (word, log) = (wide >> 6, true_log2(x))
  scaling_keeps_closeness(word << 312, log, y.top, 49)
  product_grows(1, 1 << 376, y.top.abs(), log.abs())
  division_keeps_closeness(word * y.top, log * y.top, y.bottom, y.times(log))
}

proof fn division_keeps_closeness(found: Int, exact: Int, divisor: Int, truth: Int) {
  require is_close(found << 312, exact, 49), exact.abs() >= 1 << 376, 1 <= divisor <= 1 << 31
  require truth * divisor <= exact << 225 < (truth + 1) * divisor

  spec (quotient, t) = (found / divisor, (found / divisor) >> 35)

  claim (t < 0) == (truth < 0)
    and (((t << 572) - truth).abs() - (1 << 572)) << 62 <= 56 * truth.abs()

  prove (t < 0) == (truth < 0)
  mul_monotonic(t << 35, quotient, divisor)
  mul_monotonic(quotient + 1, (t + 1) << 35, divisor)
  (error, allowed) = (((t << 572) - truth) << 62, 50 * truth.abs() + (1 << 634))
  mul_monotonic(1 << 569, truth.abs(), divisor)
  prove (error * divisor).abs() <= allowed * divisor
  scaling_keeps_order(error, allowed, divisor)
  scaling_keeps_order(-error, allowed, divisor)
}

// Compares x^y with (digits / 2^places) * 2^exponent, when the logarithm of that number is further
// from t than t can be from the truth.
proof fn t_gives_order(x: Unpacked, y: ExponentY, t: Int, digits: Int, places: Int, exponent: Int) {
  require is_close_log2_power(t, x, y.ratio()),
    digits >= 1,
    0 <= places <= 225 + exponent,
    exponent <= 225

  spec found = compare_power(x.units(), y.ratio(), digits << (225 - places + exponent))
  spec logarithm = log2_of(digits, 1 << places) + (exponent << 400)

  require logarithm.abs() <= 200 << 400

  claim if logarithm <= (t << 347) - margin(t) { found > 0 }
  claim if logarithm >= (t << 347) + margin(t) { found < 0 }

  base_two.log2_gives_order(x, y.ratio(), digits, places, exponent)
}

// More than t's error, in Q400.
spec fn margin(t: Int) -> Int { (1 << 347) + (1 << 330) + ((60 * t.abs()) << 285) }

proof fn size_is_known(x: Unpacked, y: ExponentY, t: Int) {
  require is_close_log2_power(t, x, y.ratio())
  claim if t > max_logarithm { huge.stands_for_power(x.units(), y.ratio()) }
  claim if t < -max_logarithm { tiny.stands_for_power(x.units(), y.ratio()) }
  claim if t.abs() <= max_logarithm { is_moderate(x.units(), y.ratio()) }

  t_gives_order(x, y, t, 1, 0, 128)
  t_gives_order(x, y, t, 1, 0, -150)
  t_gives_order(x, y, t, 1, 0, 161)
  t_gives_order(x, y, t, 1, 0, -161)
}

proof fn power_is_next_to_one(x: Unpacked, y: ExponentY, t: Int) {
  require is_over_one(x) or x.exponent < 0, is_close_log2_power(t, x, y.ratio()), t.abs() < 1 << 27
  claim if t < 0 { just_under_one.is_of_power(x.units(), y.ratio()) }
  claim if t >= 0 { just_over_one.is_of_power(x.units(), y.ratio()) }

  base_two.side_of_one(x, y.ratio())
  ln_slope(1 << 24, (1 << 24) + 1, base_two.grain())
  t_gives_order(x, y, t, (1 << 24) + 1, 24, 0)
  ln_slope((1 << 25) - 1, 1 << 25, base_two.grain())
  t_gives_order(x, y, t, (1 << 25) - 1, 25, 0)
}

// The logarithms of the range's ends are further from t than its error.
spec fn is_around(range: Estimate, t: Int) -> Bool {
  below = log2_of(range.low, 1 << 61) + (range.exponent << 400)
  above = log2_of(range.high, 1 << 61) + (range.exponent << 400)
  range.exponent.abs() <= 160
    and 1 << 60 <= range.low
    and range.high <= 1 << 63
    and below <= (t << 347) - margin(t)
    and above >= (t << 347) + margin(t)
}

proof fn range_has_power(x: Unpacked, y: ExponentY, t: Int, range: Estimate) {
  require is_close_log2_power(t, x, y.ratio()), is_around(range, t)
  claim range.encloses_power(x.units(), y.ratio())
  claim if range.settle() is some(power) { power.is_of_power(x.units(), y.ratio()) }

  ln_slope(1 << 61, range.low, base_two.grain())
  ln_slope(1 << 61, range.high, base_two.grain())
  scaling_keeps_order(log2_of(range.low, 1 << 61) + 1, -(2 << 400), range.low)
  t_gives_order(x, y, t, range.low, 61, range.exponent)
  t_gives_order(x, y, t, range.high, 61, range.exponent)
  estimate.settles_to_power(range, x, y.ratio())
}

spec fn row_power(row: Int) -> Int {
  require 0 <= row < steps

  quick_tables.powers[row]
}

spec fn is_sound_power(row: Int) -> Bool {
  opaque

  require 0 <= row < steps

  base_two.is_exp2_of_step(row_power(row), 2 * row + 1)
}

proof fn powers_are_sound() {
  claim every row in 0..128 { is_sound_power(row) }
  claim every row in 128..steps { is_sound_power(row) }
}

spec fn exp2_slope(r: Int) -> Int {
  terms = quick_tables.exp2_terms
  four_terms(terms[0], terms[1], terms[2], terms[3], r)
}

spec fn exp2_middle(start: Int, r: Int) -> Int {
  start + 4 * ((((start * r) >> 64) * exp2_slope(r)) >> 64)
}

proof fn middle_is_close(row: Int, r: Int) {
  require 0 <= row < steps, r.abs() <= 1 << 55

  spec (start, terms) = (row_power(row), quick_tables.exp2_terms)
  spec power = (start * exp2_polynomial(r)) >> 484

  claim base_two.is_exp2_of_step(start, 2 * row + 1)
  claim ((((r * r) >> 64) * pair(terms[2], terms[3], r)) >> 64).abs() <= 1 << 45
  claim (exp2_middle(start, r) - power).abs() <= 185 and 3 << 59 <= power <= 2051 << 51

  powers_are_sound()
  prove is_sound_power(row)
  slope = exp2_slope(r)
  pair_is_close((r * r) >> 64, (r * r) << 128, terms[2], terms[3], r)
  exp2_slope_is_close(r)
  product_is_bounded(
    start,
    (1 << 484) + ((r * slope) << 358) - exp2_polynomial(r),
    1 << 62,
    176 << 422,
  )
  product_is_bounded(start * r - (((start * r) >> 64) << 64), slope, 1 << 64, 1 << 62)
  base_two.exp2_is_bounded(start, r)
}

// Of the 176 units here, 175 are for the terms that the series leaves out.
proof fn exp2_slope_is_close(r: Int) {
  require r.abs() <= 1 << 55
  claim ((1 << 484) + ((r * exp2_slope(r)) << 358) - exp2_polynomial(r)).abs() <= 176 << 422
  claim exp2_slope(r).abs() <= 1 << 62

  terms = quick_tables.exp2_terms
  exact =
    (terms[0] << 192) + ((terms[1] * r) << 128) + ((terms[2] * r * r) << 64) + terms[3] * r * r * r
  four_terms_are_close(terms[0], terms[1], terms[2], terms[3], r)
  product_is_bounded(r, (exp2_slope(r) << 192) - exact, 1 << 55, 5 << 191)
  powers_are_bounded(r, 1 << 55)
}

proof fn error_is_enough(t: Logarithm, whole: Int, row: Int, r: Int, middle: Int) {
  require 0 <= row < steps, r.abs() <= 1 << 55, t << 11 == (whole << 64) + ((2 * row + 1) << 55) + r
  require middle == exp2_middle(row_power(row), r)

  spec error = 640 + 64 * whole.abs()

  claim 1 << 60 <= middle - error and middle + error < 1 << 63
  claim log2_of(middle - error, 1 << 61) + (whole << 400) <= (t << 347) - margin(t)
  claim log2_of(middle + error, 1 << 61) + (whole << 400) >= (t << 347) + margin(t)

  middle_is_close(row, r)
  base_two.exp2_gives_order(row_power(row), 2 * row + 1, r, middle - error)
  base_two.exp2_gives_order(row_power(row), 2 * row + 1, r, middle + error)
}
