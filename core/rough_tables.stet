// The rough estimate's constants, which the compiler works out. "Qn" means an integer that counts
// units of 2^-n. The ranges on the entries let it see that no sum or product can overflow.

import ./binary32 { fraction_bits, max_exponent, min_exponent }
import ./pieces

// Each function is cut into 2^9 pieces, and has a row of terms for each.
pub const row_bits = 9
pub const rows = 1 << row_bits

// The bits of x's fraction that are left after its row. They're the d of a logarithm's polynomial.
pub const offset_bits = fraction_bits - row_bits

// A power's logarithm is in Q41, so the r that's left after its row is exactly the low 32 bits.
pub const power_places = 41

// The log2 of x is in Q55, which has room for any exponent.
pub const log_places = 55

// The two highest terms of that logarithm have this many more places.
pub const curve_places = 25

// A y from 2^6 up is "large". It would magnify that logarithm's error too much, so it gets a fine
// one, which is in Q61.
pub const large_y_exponent = 6
pub const fine_places = 61

// Only a y from 2^-27 up to 2^19 is estimated. Any other wouldn't fit a word in fixed point.
const min_y_exponent = -27
const end_y_exponent = 19

pub type YScale = Int where -(1 << 39) <= it <= 1 << 39
pub type Exponent = Int where -(127 << log_places) <= it <= 127 << log_places

// A term whose size is at most 2^n, or a little less for the widest.
pub type Term10 = Int where -(1 << 10) <= it <= 1 << 10
pub type Term22 = Int where -(1 << 22) <= it <= 1 << 22
pub type Term34 = Int where -(1 << 34) <= it <= 1 << 34
pub type Term38 = Int where -(1 << 38) <= it <= 1 << 38
pub type Term55 = Int where -(1 << 55) <= it <= 1 << 55
pub type Term61 = Int where -(1 << 61) <= it <= 1 << 61
pub type Term63 = Int where -(7 << 60) <= it <= 7 << 60

// These are all in one record, so that one register can address them, and each term has its own
// array, so that a row's number needs no scaling.
pub data Tables {
  // What to multiply y's significand by to get y in Q50, or a large y in Q44, for each sign and
  // exponent field. It's 0 for a y that isn't estimated, whose power then comes out as 1, and is
  // never accepted.
  y_scales: [YScale; 512],
  // The exponent of x in Q55, for each exponent field.
  exponents: [Exponent; 256],
  log2: Log2Cubics,
  exp2: Exp2Quadratics,
  fine_log2: Log2Quartics,
}

// The log2 of a significand in Q55 is c0 + c1 d + (c2 d^2 + c3 d^3) / 2^25.
pub data Log2Cubics {
  c0: [Term55; rows] = [0; rows],
  c1: [Term34; rows] = [0; rows],
  c2: [Term34; rows] = [0; rows],
  c3: [Term10; rows] = [0; rows],
}

// The log2 of a significand in Q61 is c0 + (c1 d + c2 d^2) / 2^23 + (c3 d^3 + c4 d^4) / 2^64.
pub data Log2Quartics {
  c0: [Term61; rows] = [0; rows],
  c1: [Term63; rows] = [0; rows],
  c2: [Term38; rows] = [0; rows],
  c3: [Term55; rows] = [0; rows],
  c4: [Term34; rows] = [0; rows],
}

// For f from 0 to 1, 2^f - 1 - f in Q41 is c0 + (c1 r + c2 r^2) / 2^64.
pub data Exp2Quadratics {
  c0: [Term38; rows] = [0; rows],
  c1: [Term63; rows] = [0; rows],
  c2: [Term22; rows] = [0; rows],
}

pub const tables = Tables {
  y_scales: y_scales(),
  exponents: exponents(),
  log2: log2_cubics(),
  exp2: exp2_quadratics(),
  fine_log2: log2_quartics(),
}

const row_width: i128 = 1 << (pieces.places - row_bits)

fn y_scales() -> [YScale; 512] {
  var scales: [YScale; 512] = [0; 512]
  for exponent in min_y_exponent..end_y_exponent {
    x_places = if exponent < large_y_exponent { log_places } else { fine_places }
    scale = 1 << (exponent - fraction_bits + 64 + power_places - x_places)
    scales[127 + exponent] = scale
    scales[256 + 127 + exponent] = -scale
  }

  scales
}

fn exponents() -> [Exponent; 256] {
  var scaled: [Exponent; 256] = [0; 256]
  for exponent in min_exponent..=max_exponent { scaled[127 + exponent] = exponent << log_places }
  scaled
}

fn log2_cubics() -> Log2Cubics {
  fine = log_places + curve_places
  places = [log_places, log_places - offset_bits, fine - 2 * offset_bits, fine - 3 * offset_bits]
  var cubics = Log2Cubics {}
  for i, piece in pieces.of_log2(rows) {
    terms = pieces.fit(piece, places)
    (cubics.c0[i], cubics.c1[i], cubics.c2[i], cubics.c3[i]) =
      (terms[0], terms[1], terms[2], terms[3])
  }

  cubics
}

fn log2_quartics() -> Log2Quartics {
  (low, high) = (fine_places + row_bits, fine_places + 64 - 3 * offset_bits)
  var quartics = Log2Quartics {}
  for i, piece in pieces.of_log2(rows) {
    terms = pieces.fit(piece, [fine_places, low, low - offset_bits, high, high - offset_bits])
    (quartics.c0[i], quartics.c1[i], quartics.c2[i], quartics.c3[i], quartics.c4[i]) =
      (terms[0], terms[1], terms[2], terms[3], terms[4])
  }

  quartics
}

fn exp2_quadratics() -> Exp2Quadratics {
  var quadratics = Exp2Quadratics {}
  for i, piece in pieces.of_exp2(rows) {
    var excess = copy piece
    excess[0] -= row_width * (rows + i)
    excess[1] -= row_width
    terms = pieces.fit(excess, [power_places, power_places + 32, power_places])
    (quadratics.c0[i], quadratics.c1[i], quadratics.c2[i]) = (terms[0], terms[1], terms[2])
  }

  quadratics
}
