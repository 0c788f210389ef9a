// The expected numbers here were computed with mpmath.

expect log2_terms == [
  6_653_256_548_922_161_246, 3_326_628_274_461_080_623, 2_217_752_182_974_053_749,
  1_663_314_137_230_540_311, 1_330_651_309_784_432_249, 1_108_876_091_487_026_874,
]

expect exp2_terms == [
  3_196_577_161_300_663_915, 1_107_849_223_398_934_356, 255_967_521_894_832_113,
  44_355_791_529_079_737,
]

fn weighted_sum(entries: [i128]) -> i128 {
  var sum: i128 = 0
  for i, entry in entries { sum += entry * (i + 1) }
  sum
}

expect weighted_sum(reciprocals.map(entry => i128(entry))) == 43_705_672_668_726
expect weighted_sum(logarithms) == 473_555_221_191_825_636_516_010_219_808_672
expect weighted_sum(powers.map(entry => i128(entry))) == 121_925_812_551_474_009_591_528

test "the rows on either side of 1 add no error" {
  expect reciprocals[0] == 1 << 31 and logarithms[0] == 0
  expect reciprocals[steps] == 1 << 30 and logarithms[steps] == i128(1) << 94
}
