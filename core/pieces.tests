const one: i128 = 1 << places

test "the pieces start and end where core/series.stet says" {
  (logarithms, powers) = (of_log2(256), of_exp2(256))
  for i in 0..256 {
    logarithm = series.ln_ratio(257 + i, 256, places).div(series.ln_2(places))
    expect (logarithms[i].sum() - low_end(logarithm)).abs() < one >> 70

    power = series.exp(series.ln_2(places).mul_int(i).div_int(256))
    expect (powers[i][0] - low_end(power)).abs() < one >> 56
  }
}

test "a dropped term leaves a Chebyshev polynomial as the error" {
  // Those are 8w^2 - 8w + 1 and 32w^3 - 48w^2 + 18w - 1.
  expect fit([0, 0, 8 * one], [0, 0]) == [-1, 8]
  expect fit([0, 0, 0, 32 * one], [0, 0, 0]) == [1, -18, 48]
}

test "the lower terms make up for a rounded one" {
  expect fit([one, one / 4], [3, 2]) == [8, 1]
  expect fit([one, one / 4], [3, 0]) == [9, 0]
}
