# Notes

## Rules that must always hold
1. Every result is the true power, rounded once in the direction that was asked for.
2. An estimate is accepted only when its whole error range rounds to one value, and the true power is always inside that range.
3. An exact result, such as 9^0.5 or 125^(1/3), is never flagged inexact, and every result that had to be rounded is.
4. Overflow and underflow are flagged when they happen, and only then.
5. Every pair of floats gets an answer, and so does every float with every fraction, with the same bits on every machine.
6. `invalid` is set just when either operand is a signaling NaN, or a denominator is zero, or x is finite and below zero and y gives it no real power. That's a float y that's finite and not a whole number, or a fraction whose denominator is even in lowest terms. Minus zero isn't below zero.
7. `divide_by_zero` is set just when x is either zero, and y is a finite float or a fraction that's below zero. The result is then an infinity.
8. Neither of those two flags depends on the direction, or comes along with another flag.
9. A fraction is taken exactly, and only its value matters. So rules 1 to 4 hold for it, and it gives the same bits and flags as any fraction or float that's equal to it. Unless its power is a NaN, that's negative just when x has a minus sign and both parts are odd in lowest terms.
10. A result that's a NaN has exactly the bits of the first operand that's a NaN, sign included, in every direction. If there's none, or the call takes floats, it's 7fc00000. It never comes back unflagged, unless a quiet NaN went in.
11. The demo never takes a number that isn't zero as zero.
12. A user's claims can rest on any of the four calls. With no cache, copied files or special options, their program's first proof or release takes at most about twice as long as proving all of the package's own claims on that machine.

## Other rules
- Overflow is flagged when the power would round to 2^128 or more if floats went on that far. So a power between the largest float and 2^128 doesn't overflow when it's rounded toward zero.
- The demo shows minus zero as "-0".
- The demo's words `inf`, `infinity` and `nan` can be in any mix of capitals, and may have a minus sign but not a plus. Its NaN is a quiet one.
- Each part of the demo's fraction is decimal digits with an optional minus sign, from -2147483648 to 2147483647, so `-0` and `007` are taken and `+1` isn't. The heading repeats the fraction as it was typed.
