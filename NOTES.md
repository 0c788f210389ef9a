# Notes

## Rules that must always hold
1. Every result is the true power, rounded once in the direction that I asked for.
2. An estimate is accepted only when its whole error range rounds to one value, and the true power is always inside that range.
3. An exact result, such as 9^0.5, is never flagged inexact, and every result that had to be rounded is.
4. Overflow and underflow are flagged when they happen, and only then.
5. Every pair of floats gets an answer, and so does every float with every fraction, with the same bits on every machine.
6. `invalid` is set just when either operand is a signaling NaN, or a denominator is zero, or x is finite and below zero and y gives it no real power. That's a float y that's finite and not a whole number, or a fraction whose denominator is even in lowest terms. Minus zero isn't below zero.
7. `divide_by_zero` is set just when x is either zero, and y is a finite float or a fraction that's below zero. The result is then an infinity.
8. Neither of those two flags depends on the direction, or comes along with another flag.
9. A NaN never comes back unflagged, unless a quiet NaN went in.
10. A fraction is taken exactly, and is never rounded to a float. So rules 1 to 4 hold for it, and 125^(1/3) isn't flagged inexact.
11. Equal fractions give the same bits and flags.
12. A fraction whose value is exactly a float, such as 3/2, gives the bits and flags that the float does.
13. A power of a fraction that isn't a NaN is negative just when x has a minus sign, and the numerator and denominator are both odd in lowest terms.
14. If the result is a NaN and so is an operand, the result has exactly that operand's bits, sign included, in every direction. If x and y are both NaNs, it has those of x.
15. A NaN that comes from numbers is 7fc00000, and so is every NaN from a call that takes floats.
16. The demo never takes a number that isn't zero as zero.
17. A user's claims can rest on any of the four calls. With no cache, copied files or special options, their program's first proof or release takes at most about twice as long as proving all of the package's own claims on that machine.

## Other rules
- Overflow is flagged when the power would round to 2^128 or more if floats went on that far. So a power between the largest float and 2^128 doesn't overflow when it's rounded toward zero.
- Underflow is judged before rounding. So 3.0000355^-79.49629, which is just under 2^-126, is flagged even when it rounds up to that.
- A signaling NaN always gives a NaN, even when y is zero or x is 1. If it's passed on, it stays signaling.
- The demo shows minus zero as "-0".
- The demo takes `inf`, `infinity` and `nan` in any mix of capitals, with or without a minus sign, and its NaN is a quiet one. It refuses those words with a plus sign.
- The demo takes a fraction only as its second argument. Each part is decimal digits with an optional minus sign, from -2147483648 to 2147483647, so `-0` and `007` are taken and `+1` isn't. The heading repeats the fraction as it was typed.
