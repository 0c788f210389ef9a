import server/scenarios { CommandResult, run_command }

fn with_demo(scene: fn()) { scenarios.run(main, autostart: false, scene) }

test "an operand of minus zero is shown with its sign" with scenarios {
  with_demo(() => {
    expect run_command("-0 -1").stdout.lines()[0] == "-0 to the power -1"
  })
}

test "a result of minus zero is shown with its sign" with scenarios {
  stdout = """
    -2 to the power -151
      nearest_even  80000000  -0              inexact, underflow
      nearest_away  80000000  -0              inexact, underflow
      toward_zero   80000000  -0              inexact, underflow
      upward        80000000  -0              inexact, underflow
      downward      80000001  -1e-45          inexact, underflow

    """

  with_demo(() => { expect run_command("-2 -151") == CommandResult { stdout } })
}

// An operand as a user would write it. Its sign is apart, so that no float has to keep it.
type Operand { has_minus: Bool, magnitude: u32 where it < 0x7f80_0000 }

fn Operand.argument(self) -> Text {
  "{if @has_minus { "-" } else { "" }}{F32.from_bits(@magnitude)}"
}

fn Operand.bits(self) -> u32 { (u32(@has_minus) << 31) | @magnitude }

fn bits_shown(word: Str) -> u32? {
  number = word.to_f32() else F32(try word.bytes.to_inf_or_nan())
  number.bits()
}

test "every number that's shown reads back as the same bits" (x: Operand, y: Operand)
    with scenarios {
  with_demo(() => {
    output = run_command("{x.argument()} {y.argument()}").stdout
    lines = output.lines()
    heading = lines[0].words().list()
    expect (bits_shown(heading[0]), bits_shown(heading[4])) == (some(x.bits()), some(y.bits()))

    for i, direction in Rounding.all {
      row = lines[1 + i].words().list()
      bits = crpow.pow_bits(x.bits(), y.bits(), direction).bits
      expect row[1] == bits.hex(8) and bits_shown(row[2]) == bits
    }
  })
}
