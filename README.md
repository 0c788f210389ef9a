# crpow

A Stet package that raises one 32-bit float to the power of another, with correct rounding. The result is the true power rounded once, so it has the same bits on every machine.

Add it to a program with `stet add PATH/TO/crpow local/crpow`, and then:

```stet
import local/crpow

fn main() {
  three = crpow.pow(9.0, 0.5)
  Console.print("{three.value()} {three.inexact}")  // 3 false

  below = crpow.pow(2.0, 0.5, :downward)
  above = crpow.pow(2.0, 0.5, :upward)
  Console.print("{below.bits.hex(8)} {above.bits.hex(8)}")  // 3fb504f3 3fb504f4

  Console.print("{crpow.pow(10.0, 39.0).overflow}")  // true
}
```

`pow(x, y, direction)` takes two `F32`s, and `pow_bits` takes their bits. The direction is `:nearest_even` (the default), `:nearest_away`, `:toward_zero`, `:upward` or `:downward`. Both return:

| Part | Meaning |
|-|-|
| `bits`, `value()` | The result, as a `u32` and as an `F32` |
| `inexact` | The result isn't the true power |
| `overflow` | The power is too large, so the result is infinity or the largest float, by the direction |
| `underflow` | The result is inexact, and the true power is nearer to zero than 2^-126 |

Zeros, infinities and NaNs follow the rules for `pow` in IEEE 754 and C, and set no flags. A finite negative x with a fractional y gives a NaN. Every NaN that's returned is `0x7fc00000`.

To see a power in all five directions, build the demo:

    stet build demo/main.stet -o tmp/demo
    tmp/demo -257 3

## How it works

Rounding can only change at a float, or halfway between two. Call those points *boundaries*. The job is to find the boundary that the power is on, or the two that it's between.

1. core/quick.stet estimates 2^(y log2 x) in fixed point, from 7 KB of integer tables and two short series. The estimate is accepted if its error range has no boundary in it (core/estimate.stet).
2. Otherwise core/exact.stet tests, with integer roots and powers, whether the power is exactly a boundary.
3. If it isn't, core/refine.stet estimates again with two 64-bit words, then four, and so on, until the range is clear of boundaries. About one random pair in 14 million gets this far, among those whose power is in range.
4. core/rounding.stet rounds once, and sets the flags.

On a shared 2.7 GHz Xeon, bench/main.stet measures about 35 ns for a typical call, 50 ns for an exact power and 25 µs for a refined one. The standard `F32.pow` takes 20 to 25 ns there.

## What's proved

- Given a number's first 25 bits, and whether any follow, the last step returns that number correctly rounded in each direction, with all three flags right. That covers ties, subnormals and overflow, for sizes from 2^-200 to 2^200 (proved.stet).
- When an estimate is accepted, whether quick or refined, its one answer has the right bits and flags for every number in its error range (proved.stet).
- The shortcut for ordinary operands never skips one of the special rules.
- The quick estimate and the test for exactness never allocate.

## What's only tested

- **That the true power is inside each estimate's error range.** The quick estimate's bound is worked out by hand in core/quick.stet, and tested on samples. slow/every_logarithm.stet checks the logarithm's share of it for every significand. Refining uses interval arithmetic.
- **That exact and halfway powers are all found, and found correctly.**
- **The special rules themselves,** and the shortcuts for powers that are far out of range or next to 1.
- **That every call returns.** The ranges of some intermediate numbers are checked at run time, where a bug would panic.

The tests compare whole calls with a plain model that uses no logarithms (tests/model.tests), and with GNU MPFR if it's installed (test/against_mpfr.py). slow/every_base.stet checks x^0.5, x^2 and x^-1, rounded to nearest, for every positive float. Build the programs in slow/ and bench/ as you would the demo.
