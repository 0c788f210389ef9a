// Powers that have to be refined, as random ones almost never do. The tests, the benchmarks and
// three scripts use them, so before you edit this file:
// - test/against_mpfr.py and test/nearest_known.py get both lists from tests/print_hard_cases.stet.
//   The second fails if a case is nearer to a boundary than README.md says that any known one is.
// - test/small_stack.sh copies this file into another package, so it can't import anything.

// The bits of x and y for powers that are very near a boundary, without being on one.
pub const pairs: List<(u32, u32)> = [
  // The nearest in a search of 16 billion pairs. Each is off by less than 2^-53 of itself.
  (0x534f_2b68, 0xbf72_6b7b),
  (0x2513_1274, 0xbfa9_5cc2),
  (0x3f80_0045, 0x4b30_7e52),
  (0x3f7f_f977, 0xc925_d133),
  (0x7acc_bed4, 0x3f4c_61d5),
  (0x661e_a28d, 0x3f94_4f38),
  (0x64d4_2e6f, 0xbfea_47e1),
  (0x0477_d576, 0xbf8e_174b),
  (0x3f06_37fa, 0xc2fc_a98a),
  (0x3f80_2d9e, 0xc757_a892),
  (0x3f80_0c4e, 0xc789_de21),
  (0x3f81_7882, 0x45a3_818b),
  (0x3f80_0007, 0x4b8f_ac66),
  (0x329f_d40f, 0x3e1c_0631),
  (0x784e_fe88, 0x3e0c_44d4),
  (0x3f80_00b0, 0xca2b_c024),
  (0x7018_77e8, 0x3f23_3eb9),
  (0x2886_9ee2, 0x4023_6e41),
  (0x7f18_a7a1, 0x3ef4_9e83),
  (0x1c16_7787, 0x3ded_e8b2),
  (0x3f7f_e722, 0x46a9_b7c7),
  (0x6131_6c06, 0x3f12_853a),
  (0x3f80_2116, 0xc7b4_273a),
  (0x0853_1cfd, 0x3f92_64b1),
  // These are off by 2^-78 to 2^-91, which is far less than an Estimate's last place. They come
  // from solving x^y = b for y, for many an x and a boundary b near 1, where y's steps are finest.
  (0x3f7f_fff8, 0xbe7f_fffb),
  (0x3f7f_fff0, 0xbe7f_fff6),
  (0x3f80_0008, 0xbe80_0005),
  (0x3978_140a, 0xb275_4b00),
  (0x3885_351c, 0x3153_eaa1),
  (0x5fd4_a9d3, 0x3188_ee80),
  (0x31c8_ca94, 0x3158_0ed0),
  (0x6eb4_b423, 0x30fa_2286),
  (0x20e8_2df0, 0x3110_f9ab),
  (0x21e2_2f69, 0xb0c7_b5b9),
  (0x0f26_17dd, 0xb074_a125),
  (0x6494_ca23, 0xb09f_3e35),
]

// The same for fractions, as the bits of x, a numerator and a denominator. These are off by 2^-66
// to 2^-104. They come from the best fractions for log b / log x, for many an x and a boundary b.
pub const fractions: List<(u32, i32, i32)> = [
  (0x48dc_f6ca, 735_992_276, 329_741_221),
  (0x574a_b15d, -440_472_747, 522_421_877),
  (0x32b8_6369, -1_506_088_715, 370_022_079),
  (0x1a31_301c, 1_689_136_777, 1_304_062_943),
  (0x43da_3825, -1_977_443_717, 455_355_300),
  (0x6a42_0852, -1_544_439_496, 1_679_141_039),
  (0x3f7f_ffff, 603_979_743, 402_653_156),
  (0x3f7f_fffe, 201_326_575, 805_306_336),
  (0x3f7f_fffe, 603_979_719, 805_306_304),
  (0x3f80_0001, 33_554_435, 67_108_868),
  (0x3f7f_fffe, 33_554_429, 67_108_860),
  (0x3f7f_ffff, -33_554_431, 33_554_433),
  (0x3f7f_ffff, 67_108_861, 134_217_724),
]
