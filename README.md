# crpow

Correctly rounded powers of 32-bit floats, as a Stet package.
