"""Converts between a 32-bit float's bits and its value, for the scripts in test/."""

import math
import struct

NAN = 0x7FC00000


def bits_of(value):
    return NAN if math.isnan(value) else struct.unpack("I", struct.pack("f", value))[0]


def value_of(bits):
    return struct.unpack("f", struct.pack("I", bits))[0]
