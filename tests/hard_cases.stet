// The bits of x and y for the powers that came nearest to a boundary, without being on one, in a
// search of 16 billion pairs. Each differs from a boundary by less than 2^-53 of itself.
pub const pairs: List<(u32, u32)> = [
  (0x534f_2b68, 0xbf72_6b7b),
  (0x2513_1274, 0xbfa9_5cc2),
  (0x3f80_0045, 0x4b30_7e52),
  (0x3f7f_f977, 0xc925_d133),
  (0x7acc_bed4, 0x3f4c_61d5),
  (0x661e_a28d, 0x3f94_4f38),
  (0x64d4_2e6f, 0xbfea_47e1),
  (0x0477_d576, 0xbf8e_174b),
  (0x3f06_37fa, 0xc2fc_a98a),
  (0x3f80_2d9e, 0xc757_a892),
  (0x3f80_0c4e, 0xc789_de21),
  (0x3f81_7882, 0x45a3_818b),
  (0x3f80_0007, 0x4b8f_ac66),
  (0x329f_d40f, 0x3e1c_0631),
  (0x784e_fe88, 0x3e0c_44d4),
  (0x3f80_00b0, 0xca2b_c024),
  (0x7018_77e8, 0x3f23_3eb9),
  (0x2886_9ee2, 0x4023_6e41),
  (0x7f18_a7a1, 0x3ef4_9e83),
  (0x1c16_7787, 0x3ded_e8b2),
  (0x3f7f_e722, 0x46a9_b7c7),
  (0x6131_6c06, 0x3f12_853a),
  (0x3f80_2116, 0xc7b4_273a),
  (0x0853_1cfd, 0x3f92_64b1),
]
