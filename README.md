# crpow

A Stet package that raises one 32-bit float to the power of another, with correct rounding. The result is the true power rounded once, so it has the same bits on every machine.

Add it to a program with `stet add PATH/TO/crpow local/crpow`, and then:

```stet
import local/crpow

fn main() {
  three = crpow.pow(9.0, 0.5)
  Console.print("{three.value()} {three.inexact}")  // 3 false

  below = crpow.pow(2.0, 0.5, :downward)
  above = crpow.pow(2.0, 0.5, :upward)
  Console.print("{below.bits.hex(8)} {above.bits.hex(8)}")  // 3fb504f3 3fb504f4

  Console.print("{crpow.pow(10.0, 39.0).overflow}")  // true
}
```

`pow(x, y, direction)` takes two `F32`s, and `pow_bits` takes their bits. The direction is `:nearest_even` (the default), `:nearest_away`, `:toward_zero`, `:upward` or `:downward`. Both return:

| Part | Meaning |
|-|-|
| `bits`, `value()` | The result, as a `u32` and as an `F32` |
| `inexact` | The result isn't the true power |
| `overflow` | The power is too large, so the result is infinity or the largest float, by the direction |
| `underflow` | The result is inexact, and the true power is nearer to zero than 2^-126 |

Zeros, infinities and NaNs follow the rules for `pow` in IEEE 754 and C, and set no flags. A finite negative x with a fractional y gives a NaN. Every NaN that's returned is `0x7fc00000`.

To see a power in all five directions, build the demo:

    stet build demo/main.stet -o tmp/demo
    tmp/demo -257 3

## How it works

Rounding can only change at a float, or halfway between two. Call those points *boundaries*. The job is to find the boundary that the power is on, or the two that it's between.

Nearly every call ends in one of two fast paths, which are inlined in the caller:

- core/whole.stet works out the powers 1, 2, 3, 4 and -1 as a product or a quotient of integers.
- core/rough.stet estimates 2^(y log2 x) in fixed point to about 2^-34, from 54 KB of integer tables and two short polynomials. The estimate is accepted if its error range has no boundary in it, which is so 511 times in 512. core/negative.stet uses it for a negative x too.

The rest go through core/careful.stet, which can answer any call. They include special values, exact roots, results at or past the ends of the normal floats, and any y under 2^-27 or from 2^19 up in size.

1. core/quick.stet estimates the power to about 2^-52, from 7 KB of tables and two short series. That estimate has to pass the same test (core/estimate.stet).
2. Otherwise core/exact.stet tests, with integer roots and powers, whether the power is exactly a boundary.
3. If it isn't, core/refine.stet estimates again with two 64-bit words, then four, and so on, until the range is clear of boundaries. About one random pair in 14 million gets this far, among those whose power is in range.
4. core/rounding.stet rounds once, and sets the flags.

## Speed

On one core of a shared AMD EPYC, the 200 million calls of bench/model_run.stet take about 0.9 s, or 4 to 5 ns each. Its 31 MB are almost all its own grids. bench/main.stet times other operands there:

| Operands | `crpow.pow` | The standard `F32.pow` |
|-|-|-|
| x from 0 to 100, y from -10 to 10 | 5.5 ns | 10 ns |
| A negative x, a whole y from 2 to 9 | 13 ns | 14 ns |
| Any positive floats, whose power is mostly out of range or next to 1 | 20 ns | 17 ns |
| An exact square root | 29 ns | 10 ns |
| A power that has to be refined | 12 µs | 13 ns |

Each call in your source gets its own copy of the fast paths. If you have very many, and size matters more than speed, call `pow` from one function of your own.

## What's proved

The laws about rounding are in proved.stet.

- Any answer that core/whole.stet gives is the true power, correctly rounded in each direction, with all three flags right.
- When an estimate is accepted, whether rough, quick or refined, its one answer has the right bits and flags for every number in its error range.
- If the rough estimate is right about |x|^y, then the power of a negative x is rounded the right way for the sign that the special rules give it.
- Given a number's first 25 bits, and whether any follow, the careful way's last step returns that number correctly rounded in each direction, with all three flags right. That covers ties, subnormals and overflow, for sizes from 2^-200 to 2^200.
- No fast path or shortcut skips one of the special rules.
- The fast paths never panic or allocate. The quick estimate and the test for exactness never allocate.

## What's only tested

- **That the true power is inside each estimate's error range.** The bounds are worked out by hand in core/rough.stet and core/quick.stet, and tested on samples. slow/every_logarithm.stet checks each logarithm's share of them for every significand. Refining uses interval arithmetic.
- **That `pow` as a whole agrees with the careful way,** since that depends on those bounds.
- **That the careful way finds all exact and halfway powers, and finds them correctly.**
- **The special rules themselves,** and the shortcuts for powers that are far out of range or next to 1.
- **That every call returns.** In the careful way, the ranges of some intermediate numbers are checked at run time, where a bug would panic.

The tests compare whole calls with the careful way (tests/against_careful.tests), with a plain model that uses no logarithms (tests/model.tests), and with GNU MPFR if it's installed (test/against_mpfr.py). slow/every_base.stet checks x^0.5, x^2 and x^-1, rounded to nearest, for every positive float. slow/against_careful.stet tries every float with twelve powers, and four billion random pairs. Build the programs in slow/ and bench/ as you would the demo.
