# Notes

## Open questions
- **When is a result tiny enough to underflow?** IEEE 754 lets a machine judge that before or after rounding, and SPEC.md doesn't choose. Here it's before: the flag is set when the result is inexact and the true power is nearer to zero than 2^-126. The two differ only for some powers that round to ±2^-126, such as 3.0000355^-79.49629.
- **Should there be flags for an invalid operation and for division by zero?** SPEC.md names three flags, and not those. So (-8)^0.5 is a NaN and 0^-1 is infinity, with no flag set.
- **Should a signaling NaN always give a NaN?** SPEC.md doesn't say. Here it's treated as a quiet one, so NaN^0 and 1^NaN are 1 for both kinds. IEEE 754 and glibc give a NaN for a signaling one. It only matters to `pow_bits`, since Stet's `F32` has just one NaN.

## Rules that must always hold
1. Every result is the true power, rounded once in the direction that I asked for.
2. An estimate is accepted only when its whole error range rounds to one value, and the true power is always inside that range.
3. An exact result, such as 9^0.5, is never flagged inexact, and every other result is.
4. Overflow and underflow are flagged when they happen, and only then.
5. Every pair of floats gets an answer, with the same bits on every machine.

## Other rules
- Overflow is flagged when the power would round to 2^128 or more if floats went on that far. So a power between the largest float and 2^128 doesn't overflow when it's rounded toward zero.
