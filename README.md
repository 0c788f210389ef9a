# crpow

crpow is a Stet package that raises one 32-bit float to the power of another, or of an exact fraction. Its result is the true power, rounded once in the direction that you ask for.

Stet's standard `F32.pow` only promises an error of less than one unit in the last place, and power functions in general differ in that last bit, which spoils any comparison of long model runs. Choose crpow when that bit matters to you:

- There's just one right answer, so you get the same bits on every machine. That the answer is right is proved for all operands.
- You can round in any of five directions, and flags tell you whether the result is exact, or what went wrong.
- You can take a power such as 1/3 exactly, though no float has that value.
- Typical operands take no longer than with the standard power. A few kinds take longer, as "Speed" shows.

**If you call the package from another language, give each thread that calls it a stack of at least 256 KB.** On a small stack nearly every power works, but a rare one that has to be refined stops with "Depth", which in C aborts the process. Your own tests are unlikely to meet one. The hardest known powers were measured to need a thread of 75 KB from C, and 100 KB from Python, on x86-64 Linux. Your own code's stack use adds to that.

## Your first power

You need `stet` on your PATH, and a copy of this folder. In an empty folder, create a program and add the package to it, with the path of your copy in place of `PATH/TO/crpow`:

```sh
stet new . tool empty
stet add PATH/TO/crpow local/crpow
```

Replace what's in src/main.stet with this:

```stet
import local/crpow

fn main() {
  three = crpow.pow(9.0, 0.5)
  Console.print("{three.value()} {three.inexact}")

  below = crpow.pow(2.0, 0.5, :downward)
  above = crpow.pow(2.0, 0.5, :upward)
  Console.print("{below.bits.hex(8)} {above.bits.hex(8)}")

  Console.print("{crpow.pow(10.0, 39.0).overflow}")

  Console.print("{crpow.pow_fraction(-125.0, 1, 3).value()}")
}
```

Then run it:

```sh
stet run
```

It prints these lines:

```text
3 false
3fb504f3 3fb504f4
true
-5
```

They say that 9^0.5 is exactly 3, that the square root of 2 is between the floats that have those bits, that 10^39 overflows, and that the cube root of -125 is -5.

`stet run` doesn't optimize, so use `stet build` for a program that has to be fast, and `stet release` for one that you ship.

## The calls

`pow(x, y, direction)` takes two `F32`s, and `pow_bits` takes their bits. The direction is `:nearest_even` (the default), `:nearest_away`, `:toward_zero`, `:upward` or `:downward`. Both return:

| Part | Meaning |
|-|-|
| `bits`, `value()` | The result, as a `u32` and as an `F32` |
| `inexact` | The true power had to be rounded |
| `overflow` | The power is too large, so the result is infinity or the largest float, by the direction |
| `underflow` | The result is inexact, and the true power is nearer to zero than 2^-126 |
| `invalid` | The result is a NaN, because x is finite and below zero and y is finite and not whole, or because either is a signaling NaN |
| `divide_by_zero` | The result is an infinity, because x is 0 or -0 and y is finite and below zero |

Neither of the last two flags ever comes with another. Zeros, infinities and quiet NaNs get the results that IEEE 754 and C list for `pow`, so NaN^0 and 1^NaN are 1. A quiet NaN sets no flag.

A signaling NaN, whose fraction's top bit is clear, always gives a NaN with `invalid`. Only `pow_bits` can be given one. `pow` can only be given the quiet kind, since Stet's `F32` has just one NaN, and `F32.from_bits` turns a signaling one into it.

### Which NaN comes back

You can mark a missing point with a NaN's bits, and `pow_bits` and `pow_fraction_bits` pass the mark on. When the result is a NaN, the first row that applies gives its bits, sign included, in every direction:

| When | `bits` |
|-|-|
| x is a NaN | Those of x |
| y is a NaN | Those of y |
| Neither is, as in (-8)^0.5 | `0x7fc00000` |

So `0x7fc00001` squared is `0x7fc00001`, with no flag. Its power 0 is 1, which has no mark.

Use quiet NaNs as marks: `0x7fc00000` to `0x7fffffff`, or `0xffc00000` to `0xffffffff`. A signaling NaN comes back unchanged too, where IEEE 754 would make it quiet, but it sets `invalid`. So does a denominator of zero, even if x is a missing point.

An `F32` can't hold a mark, so keep your grid as `u32`s, and read `bits` and not `value()`. Every NaN that `pow` or `pow_fraction` returns is `0x7fc00000`.

### Fractions

1/3 isn't a float, so `pow(125.0, 1.0 / 3.0)` is 5.0000005. `pow_fraction(x, numerator, denominator, direction)` raises x to exactly that fraction, and rounds once. The numerator and the denominator are any `i32`s, and `pow_fraction_bits` takes x by its bits. The directions, their default, the result and the rules for `inexact`, `overflow` and `underflow` are those of `pow`.

Only the fraction's value matters, so 2/6 and -1/-3 are both 1/3. If that value is a float, such as 3/2, the bits and flags are those that `pow` gives. With p/q as the fraction in lowest terms, and q above zero, the first row that applies gives the answer:

| When | Result | Flag |
|-|-|-|
| The denominator is zero, or x is a signaling NaN | x if it's a NaN, or else `0x7fc00000` | `invalid` |
| The numerator is zero | 1 | |
| x is a quiet NaN | x | |
| x is 0 or -0, and p is above zero | A zero | |
| x is 0 or -0, and p is below zero | An infinity | `divide_by_zero` |
| x is an infinity | An infinity if p is above zero, or else a zero | |
| x is below zero, and q is even | `0x7fc00000` | `invalid` |
| Otherwise | The real power, rounded once | `inexact`, `overflow` and `underflow`, as they apply |

Any result but a NaN is negative just when x has a minus sign and p and q are both odd. That goes for zeros and infinities too.

## The demo

To see a power in all five directions, build and run the demo from this package's folder:

    stet build demo/main.stet -o tmp/demo
    tmp/demo -257 3

It also takes `inf`, `infinity` and `nan`, as in `tmp/demo -inf -3`. Its second argument can be a fraction, as in `tmp/demo -8 2/6`.

A decimal number becomes its nearest float, with no flag for that, and the heading shows the floats that were used. So `tmp/demo -1 16777217` has the heading "-1 to the power 16777216". The demo refuses a number that's too large for a float, such as 1e39. It also refuses one that isn't zero but whose nearest float is, which is any of size 2^-150 (about 7.006e-46) or less. It then prints its usage line, and exits with status 2. A true zero is taken however it's written, as in `-0.0e99`.

## How it works

Rounding can only change at a float, or halfway between two. Call those points *boundaries*. The job is to find the boundary that the power is on, or the two that it's between.

Nearly every call ends in one of two fast paths, which are inlined in the caller:

- The powers 1, 2, 3, 4 and -1 are worked out as a product or a quotient of integers.
- For other powers, the *rough estimate* finds 2^(y log2 x) in fixed point to about 2^-34, from 54 KB of integer tables and two short polynomials. It's accepted if its error range has no boundary in it, which is so 511 times in 512.

The rest go the careful way, which can answer any call. They include special values, exact roots, results at or past the ends of the normal floats, and any y under 2^-27 or from 2^19 up in size. Unless a special rule gives the answer, that takes these steps:

1. The *quick estimate* finds the power to about 2^-52, from 7 KB of tables and two short series. It has to pass the same test as the rough one.
2. If it doesn't, integer roots and powers test whether the power is exactly a boundary.
3. If it isn't, the estimate is *refined* with two 64-bit words, then four, and so on, until its range is clear of boundaries. About one random pair in 14 million gets this far, among those whose power is in range.
4. The power is rounded once, and the flags are set.

A fraction takes the same steps. It gets the rough estimate if its numerator is under 2^13 in size and its value is under 64. If that doesn't settle it, a whole number under 2^24 in size is passed to `pow_bits`, and any other fraction is put in lowest terms and goes the careful way.

## Speed

On one core of a shared AMD EPYC, the 200 million calls of bench/model_run.stet take about 0.9 s, or 4 to 5 ns each. Its 31 MB are almost all its own grids. bench/main.stet times other operands there:

| Operands | `crpow.pow` | The standard `F32.pow` |
|-|-|-|
| x from 0 to 100, y from -10 to 10 | 5.5 ns | 10 ns |
| A negative x, a whole y from 2 to 9 | 13 ns | 14 ns |
| Any positive floats, whose power is mostly out of range or next to 1 | 20 ns | 17 ns |
| An exact square root | 29 ns | 10 ns |
| A power that has to be refined | 12 µs | 13 ns |

A short fraction takes about 1.3 times as long as a float. bench/fractions.stet times grids of a million floats, here on a shared Intel Xeon where `pow` takes 5.7 ns:

| Operands | `crpow.pow_fraction` |
|-|-|
| A positive x to the power 1/3, 2/7 or -5/3 | 8 ns |
| An x of either sign to the power 1/3 or -5/3 | 8 ns |
| A numerator from 2^13 up, such as 28571/100000 or 2147483647/2147483646 | 40 to 60 ns |
| An exact cube root | 90 ns |
| A power that has to be refined | 25 µs |

Each call in your source gets its own copy of the fast paths. If you have very many, and size matters more than speed, call `pow` from one function of your own.

## What's proved

**Whatever `pow`, `pow_bits`, `pow_fraction` or `pow_fraction_bits` returns is the right answer,** for all operands and every direction. That's the true power rounded once, or else the special case's result given above, with its sign and all five flags right. Only one answer is right, so every path gives the same bits. In particular:

- A power that's exactly a float, such as 9^0.5 or 125^(1/3), comes back with no flags.
- `invalid` and `divide_by_zero` are set in just the cases above, and never with another flag.
- A result that's a NaN has the bits that "Which NaN comes back" gives. It sets `invalid` unless a quiet NaN went in.
- A signaling NaN or a denominator of zero always gives a NaN with `invalid`, even if the other operand is a quiet NaN.
- Otherwise a quiet NaN sets no flag. It gives a NaN, except that NaN^0 and 1^NaN are 1.
- No NaN that's given to `pow` sets `invalid`.
- Equal fractions give the same bits and flags, and a fraction whose value is a float gives those of `pow_bits`.
- A fraction with an odd denominator never makes a NaN out of a number, and a fraction's result has a minus sign only if x does.
- `value()` is the float that has the result's bits, unless they're a NaN's. Then it's a NaN with no mark.

The proofs take no error bound on trust. These steps of "How it works" are proved too, for floats and for fractions:

- The true power is inside the range of each quick or refined estimate, and of each rough one that's accepted. The prover checks every row of every table, and the sum of all the errors.
- When an estimate is accepted, its one answer has the right bits and flags for every number in its range.
- The test for exactness finds every power that's a float or halfway between two, finds it correctly, and lets none through to be refined.
- The special rules are right, and so are the shortcuts for powers that are far out of range or next to 1.
- The fast paths, the quick estimate and the test for exactness never panic or allocate.
- Refining with n words settles every power that differs from each boundary by more than 2^-(32n) of that boundary. So the first round settles all but those within 2^-64 of one, and the second all but those within 2^-128.
- A call never loops for ever, since refining gives up after 2^50 words, with a panic. That takes a power that's within 2^-(2^54) of a boundary and isn't on one. The only other panic is running out of stack.

To judge what "right" means, read right_answer.stet and then true_power.stet, which together are the whole definition. They use only integers: x^(n/q) is compared with a number v by comparing x^n with v^q. The four calls claim in crpow.stet that their answers are right, and proved.stet and proved_fractions.stet have the laws. You needn't read the lemmas, which are in proofs/ and the files named `*_steps.stet`, since the prover checks them.

The proofs assume the claims of Stet's standard library and its `big` package, and that memory doesn't run out.

### Proving your own claims

Your own claims can rest on any of the four calls. A program proves part of the package again the first time that it's proved or released, and later runs use the cache. These times were measured with no cache, on four cores of a shared Intel Xeon:

| Job | Time |
|-|-|
| Releasing a program that has no claim | 69 s |
| Releasing one that has a claim on any one call, or on all four | 78 to 89 s |
| Only proving the one that has claims on all four | 73 s |
| Proving all of the package's own claims, by `stet prove deps` | 112 s |

## What's only tested

- **No proof shows that every call gets an answer before time or memory runs out.** None bounds how near a boundary a power can come without being on it, or the stack that `big` uses while refining. The nearest that any search has found is 2^-90.5 away for a float y and 2^-103.6 for a fraction, which is `0x3f7fffff` to the power 67108861/134217724. Both are among the tests. No search has covered all operands.
- **A stack of 256 KB is only known to be enough for the known hard powers.** A test runs them from C on half of that.
- **Proving your own claims has only been tried on sample programs,** which have claims on each of the four calls.
- **The default direction is only tested** to be `:nearest_even`.
- **The demo is only tested,** in how it reads and shows numbers and fractions. The steps of "Your first power" are tested too.
- **No proof says that the fast paths settle most calls.** One that gave up every time would be right, and slow. The times above are only measured.
- **No proof can show that the definition of "right" is the usual one,** or that the built code keeps to the proofs.

For that last point, the tests compare whole calls, for floats and for fractions, with three other ways of getting the answer:

- GNU MPFR checks an optimized build in all five directions, if it's installed. It has no marks or signaling NaNs, so it's no check on the rules for those, which have examples of their own.
- A slow and plain model shares no code with the package, and uses no logarithms.
- The package's own careful way is a check on its fast paths.

Three longer checks are run by hand. The first compares x^0.5, x^2 and x^-1, rounded to nearest, with the processor's answers for every positive float. The second measures each logarithm's error for every significand. The third compares whole calls with the careful way, for every float with twelve float powers and four fractions, and for four billion random pairs.

## Changing the package

CONTRIBUTING.md says where everything is, and what to run after a change.
