// Why the rough estimate keeps its error bounds. A true logarithm here is in Q400.
//
// The prover checks every row of the tables against Taylor's series, so nothing here depends on how
// core/pieces.stet made them.

part of rough

// The z of ln(1 + z), in Q100, for each unit of a w that crosses the row in Q32.
spec fn z_per_w(row: Int) -> Int { (1 << 68) / (rows + max(row, 0)) }

// Taylor's series for log2 across a row, in units of 2^-808 / 420.
spec fn log2_series(row: Int) -> Polynomial {
  series_from(series_log2(rows + row, rows), z_per_w(row))
}

spec fn series_from(start: Int, z: Int) -> Polynomial {
  grain = base_two.grain()
  Polynomial {
    c0: (420 * start) << 408,
    c1: (420 * grain * z) << 340,
    c2: (-210 * grain * z * z) << 272,
    c3: (140 * grain * z * z * z) << 204,
    c4: (-105 * grain * z * z * z * z) << 136,
    c5: (84 * grain * z * z * z * z * z) << 68,
    c6: -70 * grain * z * z * z * z * z * z,
  }
}

// Across the row, this piece is within `bound` of that series. Both are in Q400.
spec fn fits_log2(piece: Polynomial, row: Int, bound: Int) -> Bool {
  opaque

  piece.times_less(420 << 408, log2_series(row)).is_within((420 * bound) << 408)
}

proof fn piece_is_close_to_log2(piece: Polynomial, row: Int, bound: Int, d: Int) {
  require 0 <= row < rows, 0 <= d < 1 << 14, fits_log2(piece, row, bound)

  spec truth = log2_of(((rows + row) << 14) + d, 1 << 23)

  claim (piece.at(d << 18) - (truth << 192)).abs() <= (bound + (1 << 336)) << 192

  stays_within(piece.times_less(420 << 408, log2_series(row)), (420 * bound) << 408, d << 18)
  polynomial.values_subtract(piece, 420 << 408, log2_series(row), d << 18)
  log2_series_is_close(row, d)
}

proof fn log2_series_is_close(row: Int, d: Int) {
  require 0 <= row < rows, 0 <= d < 1 << 14

  spec truth = log2_of(((rows + row) << 14) + d, 1 << 23)

  claim (log2_series(row).at(d << 18) - ((420 * truth) << 600)).abs() <= 420 << (600 + 336)

  log2_splits(row, d, z_per_w(row))
  base_two.series_is_close(rows + row, rows)
  series_follows_log2(series_log2(rows + row, rows), z_per_w(row), d << 18, truth)
}

proof fn series_follows_log2(start: Int, rate: Int, w: Int, truth: Int) {
  require 0 <= w * rate <= 1 << 91
  require (start + log2_of((1 << 100) + w * rate, 1 << 100) - truth).abs() <= 9 << 332
  claim (series_from(start, rate).at(w) - ((420 * truth) << 600)).abs() <= 420 << (600 + 336)

  series_at(start, rate, w)
  base_two.six_ln_terms_are_close(w * rate)
}

proof fn series_at(start: Int, rate: Int, w: Int) {
  claim series_from(start, rate).at(w)
    == ((420 * start) << 600) + base_two.grain() * base_two.six_ln_terms(w * rate)

  // A user's program only finds this proof if it's taken a term at a time.
  (series, grain, z) = (series_from(start, rate), base_two.grain(), w * rate)
  (w3, z3) = (w * w * w, z * z * z)
  prove series.c1 * w == (420 * grain * z) << 340
  prove series.c2 * w * w == (-210 * grain * z * z) << 272
  prove series.c3 * w3 == (140 * grain * z3) << 204
  prove series.c4 * w3 * w == (-105 * grain * z3 * z) << 136
  prove series.c5 * w3 * w * w == (84 * grain * z3 * z * z) << 68
  prove series.c6 * w3 * w3 == -70 * grain * z3 * z3
}

// The significand is the row's start times about 1 + z.
proof fn log2_splits(row: Int, d: Int, rate: Int) {
  require 0 <= row < rows, 0 <= d < 1 << 14
  require rate >= 0, 0 <= (1 << 68) - rate * (rows + row) < 1024

  spec z = (d << 18) * rate
  spec sum = log2_of(rows + row, rows) + log2_of((1 << 100) + z, 1 << 100)

  claim 0 <= z <= 1 << 91 and (log2_of(((rows + row) << 14) + d, 1 << 23) - sum).abs() <= 1 << 335

  (start, grain) = (rows + row, base_two.grain())
  (exact, near) = (((start << 14) + d) << 86, start * ((1 << 100) + z))
  product_grows(d, (1 << 68) - rate * start, 1 << 14, 1024)
  ln_of_ratio(exact, 1 << 109, (start << 14) + d, 1 << 23, grain)
  ln_of_ratio(near, start << 100, (1 << 100) + z, 1 << 100, grain)
  ln_of_ratio(start << 100, 1 << 109, start, rows, grain)
  ln_slope(near, exact, grain)
  scaling_keeps_order(log2_of(exact, near) - 1, 1 << 334, near)
  scaling_keeps_order(log2_of(exact, near) + 1, 0, exact)
}

// A row of each logarithm's table, as a polynomial in Q400.
spec fn log2_piece(row: Int) -> Polynomial {
  require 0 <= row < rows

  Polynomial {
    c0: tables.log2.c0[row] * (1 << 345),
    c1: tables.log2.c1[row] * (1 << (345 + 14)),
    c2: tables.log2.c2[row] * (1 << (345 + 28 - 25)),
    c3: tables.log2.c3[row] * (1 << (345 + 42 - 25)),
  }
}

spec fn fine_log2_piece(row: Int) -> Polynomial {
  require 0 <= row < rows

  Polynomial {
    c0: tables.fine_log2.c0[row] * (1 << 339),
    c1: tables.fine_log2.c1[row] * (1 << (339 + 14 - 23)),
    c2: tables.fine_log2.c2[row] * (1 << (339 + 28 - 23)),
    c3: tables.fine_log2.c3[row] * (1 << (339 + 42 - 64)),
    c4: tables.fine_log2.c4[row] * (1 << (339 + 56 - 64)),
  }
}

// Each bound leaves room for the bits that the code cuts off.
spec fn is_sound_log2_row(row: Int) -> Bool {
  opaque

  require 0 <= row < rows

  fits_log2(log2_piece(row), row, 8190 << 345) and fits_log2(fine_log2_piece(row), row, 61 << 339)
}

// The prover gives up on working out all the rows at once.
proof fn log2_rows_are_sound() {
  claim every row in 0..128 { is_sound_log2_row(row) }
  claim every row in 128..256 { is_sound_log2_row(row) }
  claim every row in 256..384 { is_sound_log2_row(row) }
  claim every row in 384..rows { is_sound_log2_row(row) }
}

spec fn is_positive_normal(x: u32) -> Bool { smallest_normal <= x < infinity }

pub spec fn unpacked(x: u32) -> Unpacked {
  require is_positive_normal(x)

  Unpacked { significand: (1 << 23) + Int(x) % (1 << 23), exponent: Int(x) / (1 << 23) - 127 }
}

proof fn exponents_are_scaled(field: Int) {
  require 1 <= field <= 254
  claim tables.exponents[field] == (field - 127) << 55
}

proof fn log2_is_close(x: u32) {
  require is_positive_normal(x)
  claim (log2(x) * (1 << 345) - true_log2(unpacked(x))).abs() <= 1 << (400 - 42)

  (row, d) = split_fraction(x)
  log2_rows_are_sound()
  prove is_sound_log2_row(row)
  piece_is_close_to_log2(log2_piece(row), row, 8190 << 345, d)
  exponents_are_scaled(Int(x >> fraction_bits))
}

proof fn fine_log2_is_close(x: u32) {
  require quarter <= x < four
  claim (fine_log2(x) * (1 << 339) - true_log2(unpacked(x))).abs() <= 1 << (400 - 55)

  (row, d) = split_fraction(x)
  log2_rows_are_sound()
  prove is_sound_log2_row(row)
  piece_is_close_to_log2(fine_log2_piece(row), row, 61 << 339, d)
  terms = tables.fine_log2
  (slope, curve) = (terms.c2[row] * d + terms.c1[row], terms.c4[row] * d + terms.c3[row])
  prove fine_log2_piece(row).at(d << 18)
    == ((terms.c0[row] * (1 << 64) + slope * d * (1 << 41) + curve * d * d * d) << (275 + 192))
}

// 2^(row / 512) in Q61. How it's found doesn't matter, since each row's check takes its logarithm.
spec fn exp2_start(row: Int) -> Int {
  opaque

  (squared(exp2_polynomial(row << 46) >> 384, 9) + (1 << 38)) >> 39
}

// Squares a number in Q100, this many times.
spec fn squared(n: Int, times: Int) -> Int {
  decreases times

  if times <= 0 { n } else { squared((n * n) >> 100, times - 1) }
}

// Taylor's series for exp2 across a row, in Q545.
spec fn exp2_series(start: Int) -> Polynomial {
  Polynomial {
    c0: start << 484,
    c1: (start * exp2_term(1)) << (384 - 9),
    c2: (start * exp2_term(2)) << (384 - 18),
    c3: (start * exp2_term(3)) << (384 - 27),
    c4: (start * exp2_term(4)) << (384 - 36),
    c5: (start * exp2_term(5)) << (384 - 45),
    c6: (start * exp2_term(6)) << (384 - 54),
  }
}

// 1 + f + the excess, across a row, in Q73.
spec fn exp2_piece(row: Int) -> Polynomial {
  require 0 <= row < rows

  Polynomial {
    c0: (((rows + row) << 32) + tables.exp2.c0[row]) * (1 << 32),
    c1: (1 << 64) + tables.exp2.c1[row],
    c2: tables.exp2.c2[row] * (1 << 32),
  }
}

spec fn is_sound_exp2_row(row: Int) -> Bool {
  opaque

  require 0 <= row < rows

  start = exp2_start(row)
  base_two.is_exp2_of_step(start, row)
    and exp2_piece(row).times_less(1 << 472, exp2_series(start)).is_within(59 << 504)
}

proof fn exp2_rows_are_sound() {
  claim every row in 0..128 { is_sound_exp2_row(row) }
  claim every row in 128..256 { is_sound_exp2_row(row) }
  claim every row in 256..384 { is_sound_exp2_row(row) }
  claim every row in 384..rows { is_sound_exp2_row(row) }
}

proof fn exp2_row_is_sound(row: Int) {
  require 0 <= row < rows
  claim base_two.is_exp2_of_step(exp2_start(row), row)
  claim exp2_piece(row).times_less(1 << 472, exp2_series(exp2_start(row))).is_within(59 << 504)

  exp2_rows_are_sound()
  prove is_sound_exp2_row(row)
}

proof fn exp2_series_at(start: Int, r: Int) {
  claim exp2_series(start).at(r) == (start * exp2_polynomial(r << 23)) << 192
}

// The estimate of 2^t in Q41, without the whole part of t.
pub spec fn digits_of(t: Int, excess: Int) -> Int { (1 << 41) + t - ((t >> 41) << 41) + excess }

// Those digits are within 60 of the truth. So the logarithms of the range's ends are further from t
// than 48, which is the other 68 over the slope of 2^t.
proof fn excess_is_close(t: Int) {
  require -(1 << 63) <= t < 1 << 63

  spec digits = digits_of(t, excess(t))
  spec fraction = (t - ((t >> 41) << 41)) << 359

  claim (1 << 41) - 61 <= digits <= (1 << 42) + 61
  claim log2_of((digits - error) << 20, 1 << 61) <= fraction - (48 << 359)
  claim log2_of((digits + error) << 20, 1 << 61) >= fraction + (48 << 359)

  (row, r) = ((t >> 32) & (rows - 1), t & 0xffff_ffff)
  exp2_row_is_sound(row)
  digits_are_close(exp2_piece(row), exp2_start(row), r, digits)
  error_covers_digits(exp2_start(row), row, r, digits)
}

proof fn error_covers_digits(start: Int, row: Int, r: Int, digits: Int) {
  spec (power, fraction) = ((start * exp2_polynomial(r << 23)) >> 484, ((row << 32) + r) << 359)

  require base_two.is_exp2_of_step(start, row), row < rows, 0 <= r < 1 << 32
  require ((digits << 20) - power).abs() <= (60 << 20) + 1

  claim (1 << 41) - 61 <= digits <= (1 << 42) + 61
  claim log2_of((digits - error) << 20, 1 << 61) <= fraction - (48 << 359)
  claim log2_of((digits + error) << 20, 1 << 61) >= fraction + (48 << 359)

  base_two.exp2_is_bounded(start, r << 23)
  power_is_under_two(start, row, r << 23)
  base_two.exp2_gives_order(start, row, r << 23, (digits - error) << 20)
  base_two.exp2_gives_order(start, row, r << 23, (digits + error) << 20)
}

proof fn power_is_under_two(start: Int, row: Int, r: Int) {
  require base_two.is_exp2_of_step(start, row), row < rows, 0 <= r < 1 << 55
  claim (start * exp2_polynomial(r)) >> 484 <= (1 << 62) + 8

  base_two.exp2_gives_order(start, row, r, 1 << 62)
  base_two.series_is_close(1 << 62, 1 << 61)
}

// Keep this claim in the very words that `error_covers_digits` requires. A user's program searches
// for minutes to bridge any gap between them, though the package's own proof doesn't.
proof fn digits_are_close(piece: Polynomial, start: Int, r: Int, digits: Int) {
  spec power = (start * exp2_polynomial(r << 23)) >> 484

  require piece.times_less(1 << 472, exp2_series(start)).is_within(59 << 504), 0 <= r < 1 << 32
  require digits == piece.at(r) >> 224

  claim ((digits << 20) - power).abs() <= (60 << 20) + 1

  stays_within(piece.times_less(1 << 472, exp2_series(start)), 59 << 504, r)

  // So the piece is that close to the series, which is the start times exp2's polynomial.
  polynomial.values_subtract(piece, 1 << 472, exp2_series(start), r)
  exp2_series_at(start, r)
}

// A normal y, as a count of 2^-225.
pub spec fn units_of(y: u32) -> Int {
  require is_positive_normal(y & 0x7fff_ffff)

  size = unpacked(y & 0x7fff_ffff).units()
  if y >= 1 << 31 { -size } else { size }
}

proof fn y_scale_is_right(top: Int) {
  require 0 <= top < 512

  spec (field, scale) = (top % 256, tables.y_scales[top])
  spec size = if top >= 256 { -scale } else { scale }

  claim if 100 <= field < 133 {
    size == 1 << (field - 100)
  } else if 133 <= field < 146 {
    size == 1 << (field - 106)
  } else {
    size == 0
  }
}

// Either y isn't estimated, or t is within 33 of y log2 x.
proof fn log2_power_is_close(x: u32, y: u32, t: Int) {
  require special.is_ordinary(x, y), log2_power(x, y) == t

  spec y_units = units_of(y)

  claim t == 0
    or (y_units.abs() <= 1 << 244
      and ((t << 584) - y_units * true_log2(unpacked(x))).abs() <= 33 << 584)

  (top, truth) = (Int(y >> fraction_bits), true_log2(unpacked(x)))
  (field, m) = (top % 256, Int((y & 0x7f_ffff) | smallest_normal))
  y_scale_is_right(top)
  fixed_y = m * tables.y_scales[top]
  if 100 <= field < 133 {
    fixed_y_is_exact(m, field - 100, 175, top >= 256, tables.y_scales[top], y_units)
    log2_is_close(x)
    product_is_bounded(fixed_y, log2(x) * (1 << 345) - truth, 1 << 56, 1 << 358)
    times_both(y_units, fixed_y * (1 << 175), truth)
  } else if 133 <= field < 146 {
    fixed_y_is_exact(m, field - 106, 181, top >= 256, tables.y_scales[top], y_units)
    fine_log2_is_close(x)
    product_is_bounded(fixed_y, fine_log2(x) * (1 << 339) - truth, 1 << 63, 1 << 345)
    times_both(y_units, fixed_y * (1 << 181), truth)
  }
}

proof fn fixed_y_is_exact(m: Int, twos: Int, rest: Int, is_negative: Bool, scale: Int, y: Int) {
  require 0 <= m <= 1 << 24, 0 <= twos <= 39, rest >= 0
  require scale == if is_negative { -(1 << twos) } else { 1 << twos }
  require y == if is_negative { -(m << (twos + rest)) } else { m << (twos + rest) }
  claim y == (m * scale) << rest and (m * scale).abs() <= 1 << (24 + twos)
}

// t is within 34 of y log2 x, and y isn't huge.
pub spec fn is_close_log2_power(t: Int, x: u32, y: Ratio) -> Bool {
  is_positive_normal(x)
    and y.units().abs() <= 1 << 244
    and ((t << 584) - y.times(true_log2(unpacked(x)))).abs() <= 34 << 584
}

pub proof fn float_log2_power_is_close(x: u32, y: u32, t: Int) {
  require special.is_ordinary(x, y), log2_power(x, y) == t, t != 0
  claim is_close_log2_power(t, x, ratio_of(units_of(y)))

  log2_power_is_close(x, y, t)
}

pub proof fn log2_fraction_power_is_close(
  x: u32,
  numerator: i32,
  denominator: i32,
  y: Ratio,
  t: Int,
) {
  require log2_fraction_power(x, numerator, denominator) == t
  require y.top * denominator == numerator * y.bottom
  claim is_close_log2_power(t, x, y)

  (fixed_y, truth) = ((Int(numerator) << 50) / denominator, true_log2(unpacked(x)))
  quotient_is_close(numerator, denominator, y, fixed_y)
  log2_is_close(x)
  times_is_near_fixed(y, fixed_y, 1, 1)
  times_is_near_fixed(y, fixed_y, truth, 1 << 408)
  product_is_bounded(fixed_y, log2(x) * (1 << 345) - truth, 1 << 56, 1 << 358)
}

proof fn quotient_is_close(numerator: Int, denominator: Int, y: Ratio, fixed_y: Int) {
  require numerator.abs() < denominator.abs() << 6, y.top * denominator == numerator * y.bottom
  require fixed_y == (numerator << 50) / denominator
  claim fixed_y.abs() <= 1 << 56 and (fixed_y * y.bottom - (y.top << 50)).abs() <= y.bottom

  (rest, gap) = (fixed_y * denominator - (numerator << 50), fixed_y * y.bottom - (y.top << 50))
  product_is_bounded(rest, y.bottom, denominator.abs(), y.bottom)
}

proof fn times_is_near_fixed(y: Ratio, fixed_y: Int, n: Int, most: Int) {
  require (fixed_y * y.bottom - (y.top << 50)).abs() <= y.bottom, n.abs() <= most
  claim (y.times(n) - ((fixed_y * n) << 175)).abs() <= (most << 175) + 1

  product_is_bounded(fixed_y * y.bottom - (y.top << 50), n, y.bottom, most)
}

// The true power is inside the estimate's range.
pub proof fn range_has_power(x: u32, y: Ratio, t: Int) {
  require is_close_log2_power(t, x, y), -150 << 41 <= t <= 150 << 41

  spec (digits, twos) = (digits_of(t, excess(t)), 225 - 41 + (t >> 41))

  claim (1 << 41) - 61 <= digits <= (1 << 42) + 61
  claim compare_power(unpacked(x).units(), y, (digits - error) << twos) > 0
  claim compare_power(unpacked(x).units(), y, (digits + error) << twos) < 0

  excess_is_close(t)
  ln_of_ratio((digits - error) << 20, 1 << 61, digits - error, 1 << 41, base_two.grain())
  ln_of_ratio((digits + error) << 20, 1 << 61, digits + error, 1 << 41, base_two.grain())
  base_two.log2_gives_order(unpacked(x), y, digits - error, 41, t >> 41)
  base_two.log2_gives_order(unpacked(x), y, digits + error, 41, t >> 41)
}
