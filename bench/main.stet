// Times pow on several kinds of operands, beside the standard F32.pow.

import crpow
import random { Rng }
import extra/timing
import /tests/hard_cases

const batch_size = 100_000

fn batch(pair: fn(edit Rng) -> (F32, F32)) -> List<(F32, F32)> {
  var rng = random.new(1), pairs = List<(F32, F32)>()
  for _ in 0..batch_size { pairs.push(pair(edit rng)) }
  pairs
}

fn positive_float(edit rng: Rng) -> F32 { F32.from_bits(u32(rng.below(0x7f80_0000))) }

fn compare(name: Str, pairs: [(F32, F32)]) {
  inputs = timing.inputs(pairs)
  report = timing.run((edit bench) => {
    bench.time("crpow.pow", inputs, ((x, y)) => crpow.pow(x, y))
    bench.time("F32.pow", inputs, ((x, y)) => x.pow(y))
  })

  times = report.cases.map(case => "{case.name} {case.median().to_fixed(1).pad_start(7)} ns")
  Console.print("{name.pad_end(12)} {times.join("    ")}")
}

fn main() {
  compare(
    "typical",
    batch((edit rng) => (F32(rng.float() * 100.0), F32(rng.float() * 20.0 - 10.0))),
  )
  compare("negative x", batch((edit rng) => (F32(rng.float() * -100.0), F32(rng.between(2, 9)))))
  compare("any floats", batch((edit rng) => (positive_float(edit rng), positive_float(edit rng))))
  compare("exact", batch((edit rng) => (F32(rng.between(2, 4000).pow(2)), 0.5)))
  compare("refined", hard_cases.pairs.map(((x, y)) => (F32.from_bits(x), F32.from_bits(y))))
}
