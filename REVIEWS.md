# Reviews

## 2027-01-08, at 71a8f36

**No bug found.**

### What I tried
- 523,300 inputs in all five directions, against a model of my own in exact fractions and 70-digit decimals. An optimized build and a development build matched it in every bit and flag, and so did a JavaScript build on every 17th input. The inputs were:
  - zeros, infinities, the limits of each fast path and the ends of `i32`, in every combination
  - powers built to be exact or halfway, subnormal ones included, with over 12,000 ties where the two nearest directions differ
  - floats and best fractions aimed at a boundary, at overflow, at 2^-126 and at 2^-150
  - quiet and signaling NaNs with random marks, as either operand or both
- The demo, on 6,000 decimals of up to 900 places that are on or next to a tie between two floats. Each was read rightly, and each number shown reads back as its bits. Also huge exponents, malformed numbers and bytes that aren't UTF-8.
- A new program that adds the package and is released. It ran README.md's example, NaNs made by the processor, a mark through two steps, powers in constants, and refining in eight tasks.
- The tests of whole calls, marks and fractions, built as Wasm.
- Times, with one x and short, long and extreme fractions, and on the hardest known cases. None averaged over 50 µs a call.

### For the owner to decide
These look deliberate, but could hurt a user.

1. **A NaN that's passed on can still set `invalid`.** The quiet mark 7fc00001 to the power 1/0, or to the signaling NaN 7f800002, is 7fc00001 with `invalid`. The ticket says that a NaN that's passed on sets no flag, but rule 6 needs one. This is NOTES.md's open question.
2. **A signaling NaN stays signaling.** 7f800001 squared is 7f800001 with `invalid`, and so is the square of that result. IEEE 754 would make it quiet, so only the first step would be flagged. Here one unset point sets `invalid` at every later power.
3. **`value()` drops a mark without warning.** For ffc007a2 squared by `pow_bits`, `bits` is ffc007a2, but `value().bits()` is 7fc00000. README.md says so, though its first example reads results by `value()`.
4. **The demo rounds its operands, and no flag says so.** It refuses 1e39 as too large, but takes 1e-50 as zero. So `demo 1e-50 0.5` shows 0 and "no flags", and `demo -1 16777217` shows 1 and "no flags". Only the heading shows the floats that were used.
