// Why the rough estimate keeps its error bounds. A true logarithm here is in Q400.
//
// The prover checks every row of the tables against Taylor's series, so nothing here depends on how
// core/pieces.stet made them.

part of rough

// The z of ln(1 + z), in Q100, for each unit of a w that crosses the row in Q32.
spec fn z_per_w(row: Int) -> Int { (1 << 68) / (rows + max(row, 0)) }

// Taylor's series for log2 across a row, in units of 2^-808 / 420.
spec fn log2_series(row: Int) -> Polynomial {
  series_from(series_log2(rows + row, rows), z_per_w(row))
}

spec fn series_from(start: Int, z: Int) -> Polynomial {
  grain = base_two.grain()
  Polynomial {
    c0: (420 * start) << 408,
    c1: (420 * grain * z) << 340,
    c2: (-210 * grain * z * z) << 272,
    c3: (140 * grain * z * z * z) << 204,
    c4: (-105 * grain * z * z * z * z) << 136,
    c5: (84 * grain * z * z * z * z * z) << 68,
    c6: -70 * grain * z * z * z * z * z * z,
  }
}

// Across the row, this piece is within `bound` of that series. Both are in Q400.
spec fn fits_log2(piece: Polynomial, row: Int, bound: Int) -> Bool {
  opaque

  piece.times_less(420 << 408, log2_series(row)).is_within((420 * bound) << 408)
}

proof fn piece_is_close_to_log2(piece: Polynomial, row: Int, bound: Int, d: Int) {
  require 0 <= row < rows, 0 <= d < 1 << 14, fits_log2(piece, row, bound)

  spec truth = log2_of(((rows + row) << 14) + d, 1 << 23)

  claim (piece.at(d << 18) - (truth << 192)).abs() <= (bound + (1 << 336)) << 192

  unfold fits_log2(piece, row, bound)
  stays_within(piece.times_less(420 << 408, log2_series(row)), (420 * bound) << 408, d << 18)
  polynomial.values_subtract(piece, 420 << 408, log2_series(row), d << 18)
  log2_series_is_close(row, d)
}

proof fn log2_series_is_close(row: Int, d: Int) {
  require 0 <= row < rows, 0 <= d < 1 << 14

  spec truth = log2_of(((rows + row) << 14) + d, 1 << 23)

  claim (log2_series(row).at(d << 18) - ((420 * truth) << 600)).abs() <= 420 << (600 + 336)

  z = (d << 18) * z_per_w(row)
  log2_splits(row, d, z_per_w(row))
  base_two.series_is_close(rows + row, rows)
  base_two.ln_polynomial_is_close(z)
  base_two.powers_are_bounded(z, 1 << 91)
  series_at(series_log2(rows + row, rows), z_per_w(row), d << 18)
}

proof fn series_at(start: Int, rate: Int, w: Int) {
  claim series_from(start, rate).at(w)
    == ((420 * start) << 600) + base_two.grain() * base_two.six_ln_terms(w * rate)
}

// The significand is the row's start times about 1 + z.
proof fn log2_splits(row: Int, d: Int, rate: Int) {
  require 0 <= row < rows, 0 <= d < 1 << 14
  require rate >= 0, 0 <= (1 << 68) - rate * (rows + row) < 1024

  spec z = (d << 18) * rate
  spec sum = log2_of(rows + row, rows) + log2_of((1 << 100) + z, 1 << 100)

  claim 0 <= z <= 1 << 91 and (log2_of(((rows + row) << 14) + d, 1 << 23) - sum).abs() <= 1 << 335

  (start, grain) = (rows + row, base_two.grain())
  (exact, near) = (((start << 14) + d) << 86, start * ((1 << 100) + z))
  mul_monotonic(rows, start, rate)
  product_grows(d, rate, 1 << 14, 1 << 59)
  product_grows(d, (1 << 68) - rate * start, 1 << 14, 1024)
  prove 0 <= exact - near <= 1 << 42
  ln_of_ratio(exact, 1 << 109, (start << 14) + d, 1 << 23, grain)
  ln_of_ratio(near, start << 100, (1 << 100) + z, 1 << 100, grain)
  ln_of_ratio(start << 100, 1 << 109, start, rows, grain)
  ln_slope(near, exact, grain)
  scaling_keeps_order(log2_of(exact, near) - 1, 1 << 334, near)
  scaling_keeps_order(log2_of(exact, near) + 1, 0, exact)
}

// A row of each logarithm's table, as a polynomial in Q400.
spec fn log2_piece(row: Int) -> Polynomial {
  require 0 <= row < rows

  Polynomial {
    c0: tables.log2.c0[row] * (1 << 345),
    c1: tables.log2.c1[row] * (1 << (345 + 14)),
    c2: tables.log2.c2[row] * (1 << (345 + 28 - 25)),
    c3: tables.log2.c3[row] * (1 << (345 + 42 - 25)),
  }
}

spec fn fine_log2_piece(row: Int) -> Polynomial {
  require 0 <= row < rows

  Polynomial {
    c0: tables.fine_log2.c0[row] * (1 << 339),
    c1: tables.fine_log2.c1[row] * (1 << (339 + 14 - 23)),
    c2: tables.fine_log2.c2[row] * (1 << (339 + 28 - 23)),
    c3: tables.fine_log2.c3[row] * (1 << (339 + 42 - 64)),
    c4: tables.fine_log2.c4[row] * (1 << (339 + 56 - 64)),
  }
}

// Each bound leaves room for the bits that the code cuts off.
spec fn is_sound_log2_row(row: Int) -> Bool {
  opaque

  require 0 <= row < rows

  fits_log2(log2_piece(row), row, 8190 << 345) and fits_log2(fine_log2_piece(row), row, 61 << 339)
}

proof fn log2_rows_are_sound() {
  claim every row in 0..rows { is_sound_log2_row(row) }
}

spec fn is_positive_normal(x: u32) -> Bool { smallest_normal <= x < infinity }

spec fn unpacked(x: u32) -> Unpacked {
  require is_positive_normal(x)

  Unpacked { significand: (1 << 23) + Int(x) % (1 << 23), exponent: Int(x) / (1 << 23) - 127 }
}

proof fn exponents_are_scaled(field: Int) {
  require 1 <= field <= 254
  claim tables.exponents[field] == (field - 127) << 55 by { cases field }
}

pub proof fn log2_is_close(x: u32) {
  require is_positive_normal(x)
  claim (log2(x) * (1 << 345) - true_log2(unpacked(x))).abs() <= 1 << (400 - 42)

  (row, d) = split_fraction(x)
  prove unpacked(x).significand == ((rows + row) << 14) + d
  log2_rows_are_sound()
  prove is_sound_log2_row(row)
  unfold is_sound_log2_row(row)
  piece_is_close_to_log2(log2_piece(row), row, 8190 << 345, d)
  exponents_are_scaled(Int(x >> fraction_bits))
}

pub proof fn fine_log2_is_close(x: u32) {
  require quarter <= x < four
  claim (fine_log2(x) * (1 << 339) - true_log2(unpacked(x))).abs() <= 1 << (400 - 55)

  (row, d) = split_fraction(x)
  prove unpacked(x).significand == ((rows + row) << 14) + d
  log2_rows_are_sound()
  prove is_sound_log2_row(row)
  unfold is_sound_log2_row(row)
  piece_is_close_to_log2(fine_log2_piece(row), row, 61 << 339, d)
  terms = tables.fine_log2
  (slope, curve) = (terms.c2[row] * d + terms.c1[row], terms.c4[row] * d + terms.c3[row])
  prove fine_log2_piece(row).at(d << 18)
    == ((terms.c0[row] * (1 << 64) + slope * d * (1 << 41) + curve * d * d * d) << (275 + 192))
  prove fine_log2(x)
    == ((slope * d * (1 << 41)) >> 64)
      + ((curve * d * d * d) >> 64)
      + terms.c0[row]
      + (unpacked(x).exponent << 61)
}
