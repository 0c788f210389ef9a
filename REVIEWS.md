# Reviews

## 2027-01-08, at 71a8f36

**No bug found.**

### What I tried
- 523,300 inputs in all five directions, against a model of my own in exact fractions and 70-digit decimals. An optimized build and a development build matched it in every bit and flag, and so did a JavaScript build on every 17th input. The inputs were:
  - zeros, infinities, the limits of each fast path and the ends of `i32`, in every combination
  - powers built to be exact or halfway, subnormal ones included, with over 12,000 ties where the two nearest directions differ
  - floats and best fractions aimed at a boundary, at overflow, at 2^-126 and at 2^-150
  - quiet and signaling NaNs with random marks, as either operand or both
- The demo, on 6,000 decimals of up to 900 places that are on or next to a tie between two floats. Each was read rightly, and each number shown reads back as its bits. Also huge exponents, malformed numbers and bytes that aren't UTF-8.
- A new program that adds the package and is released. It ran README.md's example, NaNs made by the processor, a mark through two steps, powers in constants, and refining in eight tasks.
- The tests of whole calls, marks and fractions, built as Wasm.
- Times, with one x and short, long and extreme fractions, and on the hardest known cases. None averaged over 50 µs a call.

### For the owner to decide
These look deliberate, but could hurt a user.

1. **A NaN that's passed on can still set `invalid`.** The quiet mark 7fc00001 to the power 1/0, or to the signaling NaN 7f800002, is 7fc00001 with `invalid`. The ticket says that a NaN that's passed on sets no flag, but rule 6 needs one. This is NOTES.md's open question.
2. **A signaling NaN stays signaling.** 7f800001 squared is 7f800001 with `invalid`, and so is the square of that result. IEEE 754 would make it quiet, so only the first step would be flagged. Here one unset point sets `invalid` at every later power.
3. **`value()` drops a mark without warning.** For ffc007a2 squared by `pow_bits`, `bits` is ffc007a2, but `value().bits()` is 7fc00000. README.md says so, though its first example reads results by `value()`.
4. **The demo rounds its operands, and no flag says so.** It refuses 1e39 as too large, but takes 1e-50 as zero. So `demo 1e-50 0.5` shows 0 and "no flags", and `demo -1 16777217` shows 1 and "no flags". Only the heading shows the floats that were used.

## 2027-01-08, at 64da3aa

**One bug, in how long a user's program takes to prove.** I found no wrong bit or flag.

### Bug: one claim in a caller makes its release take over 7 minutes
**Input.** In an empty folder, run `stet new . tool empty` and `stet add PATH/TO/crpow local/crpow`. Put this in src/main.stet, and run `stet release --fresh`, which has no cache, like a new machine.

```stet
import local/crpow

fn gamma(xs: [F32]) -> List<F32> {
  claim result.size == xs.size

  xs.map(x => crpow.pow(x, 2.2).value())
}

fn main() { Console.print("{gamma([F32(Env.args().size)])}") }
```

**The right answer.** A release in about half a minute, which is what README.md says that a program's first proof or release takes. Seconds would do, since `stet prove deps` in another user's project proved all 230 of the package's claims in 46 s.

**What it did.** It passed after **475 s**, alone on four cores. Nearly all that time, the progress lines named `excess_is_close` of rough_steps.stet. Every claim that I tried did the same:

| The caller's one claim | `stet release --fresh` |
|-|-|
| The one above | 475 s |
| `pow(x, 0.5)` isn't `invalid` if x is a NaN | 443 s |
| `pow_fraction_bits(x, 1, 3)` keeps the mark 7fc00001 | 475 s |
| `pow_bits(x, 0x4000_0000)` keeps that mark | 432 s |
| None, in that last program | 23 s |

Later runs that have the cache are quick. But the caller's own proofs/found/ doesn't help: with it, `stet prove --fresh` took 463 s. So each machine or CI run that has no cache waits again.

### What else I tried
- 148 loops with a constant y or fraction and a constant direction, which the compiler can specialize, each over 4,764 floats. Plain, `--min`, `--no-avx512`, debug and released builds all match the reference in test/against_mpfr.py.
- All four calls, exported by a user's library and released for C, Wasm and JavaScript. Each matches that reference on 115,044 inputs in five directions. The C host also passed marked and signaling NaNs as floats, and ran with flush-to-zero, other rounding modes and float traps on. Valgrind found no error or leak on every 60th input.
- A search of every positive normal float for fractions whose power is near one of three boundaries next to 1, and of those from 1/4 to 4 for 24 boundaries. It found 20,268 within 2^-80, which are among those inputs.
- The ticket's rule on speed. The three benchmarks take about the same times as at 23631ad, and bench/model_run.stet has the same digest.
- The three programs in slow/, which the gate doesn't run. They pass.

### For the owner to decide
1. **On a small stack, a rare call ends the process.** In a C thread with 64 KB, `pow_fraction_bits` aborted with "Depth" on a power that has to be refined. With 80 KB, every input passed. README.md names this gap, and the C header asks for 72 KB. But so few calls are refined that a host's own tests would likely miss it.
2. **README.md's nearest known fraction is out of date.** It says 2^-101, but 3f7fffff to the power 67108861/134217724 is 2^-103.6 below a tie. It's rounded rightly, and could join tests/hard_cases.stet.
