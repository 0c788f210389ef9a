// Builds the core's operands from ordinary floats.

import /core/binary32 { Degree, Unpacked }

pub fn base(x: F32) -> Unpacked { binary32.unpack(x.bits()) }

pub fn degree(y: F32) -> Degree { Degree { size: base(y.abs()), is_negative: y < 0.0 } }
