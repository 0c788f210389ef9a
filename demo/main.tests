import big { Nat }
import random
import server/scenarios { CommandResult, run_command }

fn with_demo(scene: fn()) { scenarios.run(main, autostart: false, scene) }

// Runs the demo on a power that's the same in all five directions.
fn expect_rows(arguments: Str, heading: Str, row: Str) {
  rows = Rounding.all.map(direction => "  {direction.name.pad_end(13)} {row}\n")
  expect run_command(arguments) == CommandResult { stdout: "{heading}\n{rows.join("")}" }
}

test "with no arguments, it shows five examples" with scenarios {
  with_demo(() => {
    examples = ["9 0.5", "2 0.5", "-257 3", "10 39", "2 -150"]
    stdout = examples.map(arguments => run_command(arguments).stdout).join("")
    expect stdout.lines().size == 30
    expect run_command("") == CommandResult { stdout }
  })
}

test "an operand of minus zero is shown with its sign" with scenarios {
  with_demo(() => {
    expect run_command("-0 -1").stdout.lines()[0] == "-0 to the power -1"
  })
}

test "a result of minus zero is shown with its sign" with scenarios {
  stdout = """
    -2 to the power -151
      nearest_even  80000000  -0              inexact, underflow
      nearest_away  80000000  -0              inexact, underflow
      toward_zero   80000000  -0              inexact, underflow
      upward        80000000  -0              inexact, underflow
      downward      80000001  -1e-45          inexact, underflow

    """

  with_demo(() => { expect run_command("-2 -151") == CommandResult { stdout } })
}

test "an overflow shows its flags in every direction" with scenarios {
  stdout = """
    -10 to the power 39
      nearest_even  ff800000  -Infinity       inexact, overflow
      nearest_away  ff800000  -Infinity       inexact, overflow
      toward_zero   ff7fffff  -3.4028235e+38  inexact, overflow
      upward        ff7fffff  -3.4028235e+38  inexact, overflow
      downward      ff800000  -Infinity       inexact, overflow

    """

  with_demo(() => { expect run_command("-10 39") == CommandResult { stdout } })
}

test "a power that has no answer shows its flag" with scenarios {
  with_demo(() => {
    expect_rows("-0 -1", "-0 to the power -1", "ff800000  -Infinity       divide by zero")
    expect_rows("-8 0.5", "-8 to the power 0.5", "7fc00000  NaN             invalid")
  })
}

test "infinities and NaNs are taken in any mix of capitals" with scenarios {
  with_demo(() => {
    for word in ["inf", "INF", "Infinity", "iNfInItY"] {
      expect_rows("-{word} -3", "-Infinity to the power -3", "80000000  -0              no flags")
      expect_rows("2 {word}", "2 to the power Infinity", "7f800000  Infinity        no flags")
    }

    for word in ["nan", "NaN", "-nan", "-NAN"] {
      expect_rows("{word} 0", "NaN to the power 0", "3f800000  1               no flags")
      expect_rows("{word} 2", "NaN to the power 2", "7fc00000  NaN             no flags")
      expect_rows("2 {word}", "2 to the power NaN", "7fc00000  NaN             no flags")
    }
  })
}

test "a finite number may have a plus sign" with scenarios {
  with_demo(() => expect_rows("+9 +.5", "9 to the power 0.5", "40400000  3               no flags"))
}

const usage_line =
  "usage: demo [X Y], where X and Y are numbers, and Y may be a fraction such as -5/3\n"

const usage = CommandResult { exit_code: 2, stderr: usage_line }

test "anything else gets the usage line" with scenarios {
  with_demo(() => {
    for word in [
      "1e39", "-1e39", "infinit", "+inf", "+Infinity", "+nan", "--inf", "snan", "' inf'", "-", "''",
    ] {
      expect run_command("{word} 2") == usage
      expect run_command("2 {word}") == usage
    }

    expect run_command("inf") == usage
    expect run_command("1 2 3") == usage
  })
}

test "a number that isn't zero is refused if its nearest float is" with scenarios {
  with_demo(() => {
    for arguments in ["1e-50 -1", "-8 1e-50", "-7e-46 3", "2 -1e-400", "1e-50 1/3"] {
      expect run_command(arguments) == usage
    }
  })
}

test "any other number becomes its nearest float, with no flag for that" with scenarios {
  stdout = """
    2 to the power 1e-45
      nearest_even  3f800000  1               inexact
      nearest_away  3f800000  1               inexact
      toward_zero   3f800000  1               inexact
      upward        3f800001  1.0000001       inexact
      downward      3f800000  1               inexact

    """

  with_demo(() => {
    expect_rows("7.1e-46 1", "1e-45 to the power 1", "00000001  1e-45           no flags")
    expect run_command("2 7.1e-46") == CommandResult { stdout }
    expect_rows("-1 16777217", "-1 to the power 16777216", "3f800000  1               no flags")
  })
}

test "a true zero is taken, however it's written" with scenarios {
  with_demo(() => {
    expect_rows("0e-50 0.5", "0 to the power 0.5", "00000000  0               no flags")
    expect_rows("-0.0e99 3", "-0 to the power 3", "80000000  -0              no flags")
    expect_rows("2 +.0E-400", "2 to the power 0", "3f800000  1               no flags")
  })
}

test "a fraction is taken exactly, and the heading repeats it as it was typed" with scenarios {
  with_demo(() => {
    for word in ["2/6", "-1/-3", "001/00000000000000000000003"] {
      expect_rows("-8 {word}", "-8 to the power {word}", "c0000000  -2              no flags")
    }

    expect_rows("8 1/0", "8 to the power 1/0", "7fc00000  NaN             invalid")
    expect_rows("8.0 -0/5", "8 to the power -0/5", "3f800000  1               no flags")
    expect_rows(
      "-1 2147483647/1",
      "-1 to the power 2147483647/1",
      "bf800000  -1              no flags",
    )
    expect_rows(
      "-1 -2147483648/1",
      "-1 to the power -2147483648/1",
      "3f800000  1               no flags",
    )
  })
}

test "a fraction's power is shown in each direction" with scenarios {
  with_demo(() => {
    rows = run_command("2 1/3").stdout.lines()[1..].map(line => line.words().list()[1])
    expect rows.join(" ") == "3fa14518 3fa14518 3fa14517 3fa14518 3fa14517"
  })
}

test "an infinity or a NaN can be raised to a fraction" with scenarios {
  with_demo(() => {
    expect_rows("-inf -2/6", "-Infinity to the power -2/6", "80000000  -0              no flags")
    expect_rows("nan 0/5", "NaN to the power 0/5", "3f800000  1               no flags")
  })
}

test "anything else with a slash gets the usage line" with scenarios {
  with_demo(() => {
    for word in [
      "1/2147483648", "-2147483649/1", "1/99999999999999999999", "1.5/3", "1e1/3", "+1/3", "1/+3",
      "1/", "/3", "/", "-/3", "--1/3", "1/2/3", "1_0/3", "0x1/3", "inf/3", "'1 /3'", "'1/ 3'",
    ] {
      expect run_command("8 {word}") == usage
    }

    expect run_command("1/3 2") == usage
    expect run_command("1/3 1/3") == usage
  })
}

// An operand as a user would write it. Its sign is apart, so that no float has to keep it.
type Operand { has_minus: Bool, magnitude: u32 where it <= 0x7f80_0000 }

fn Operand.argument(self) -> Text {
  "{if @has_minus { "-" } else { "" }}{F32.from_bits(@magnitude)}"
}

fn Operand.bits(self) -> u32 { (u32(@has_minus) << 31) | @magnitude }

fn bits_shown(word: Str) -> u32? {
  number = word.to_f32() else F32(try word.bytes.to_inf_or_nan())
  number.bits()
}

test "every number that's shown reads back as the same bits" (x: Operand, y: Operand)
    with scenarios {
  with_demo(() => {
    output = run_command("{x.argument()} {y.argument()}").stdout
    lines = output.lines()
    heading = lines[0].words().list()
    expect (bits_shown(heading[0]), bits_shown(heading[4])) == (some(x.bits()), some(y.bits()))

    for i, direction in Rounding.all {
      row = lines[1 + i].words().list()
      bits = crpow.pow_bits(x.bits(), y.bits(), direction).bits
      expect row[1] == bits.hex(8) and bits_shown(row[2]) == bits
    }
  })
}

// The size of a number that a user types, which is digits * 10^tens.
type Typed { digits: Nat, tens: Int }

const infinity = 0x7f80_0000

fn nat(n: Int) -> Nat { Nat.from_u64(u64(n)) }

// The number that's halfway from the float with these bits to the next, in units of 2^-150.
fn tie_above(bits: Int) -> Nat {
  (field, low_bits) = (bits >> 23, bits & 0x7f_ffff)
  significand = if field == 0 { low_bits } else { (1 << 23) + low_bits }
  nat(2 * significand + 1).shl(max(field, 1) - 1)
}

// Searches the floats, with exact arithmetic. A number that's too large gets the bits of infinity.
fn Typed.nearest_bits(self) -> Int {
  (top, bottom) = (@digits.mul(nat(10).pow(max(@tens, 0))).shl(150), nat(10).pow(max(-@tens, 0)))
  var low = 0, high = infinity
  while low < high {
    middle = (low + high) / 2
    order = top.compare(tie_above(middle).mul(bottom))
    if order < 0 or (order == 0 and middle % 2 == 0) { high = middle } else { low = middle + 1 }
  }

  low
}

// A zero, a short number of any size, or one that's on or next to a tie at an end of the floats.
fn random_typed(edit rng: random.Rng) -> Typed {
  match rng.below(4) {
    0 => Typed { digits: Nat.zero(), tens: rng.between(-500, 500) }
    1 => Typed { digits: nat(rng.between(1, 9999)), tens: rng.between(-500, 500) }
    2 => Typed { digits: nat(rng.between(1, 9999)), tens: rng.between(-55, 40) }
    else => {
      tie = tie_above([0, 1, infinity - 1][rng.below(3)]).mul(nat(5).pow(150))
      digits = tie.add(nat(rng.below(3))).checked_sub(nat(1)) else panic("no tie is zero")
      Typed { digits, tens: -150 }
    }
  }
}

// Writes it with spare zeros and a point anywhere, and with an exponent unless that isn't needed.
fn Typed.spell(self, edit rng: random.Rng) -> Text {
  digits = "{"0".repeat(rng.below(3) * 100)}{@digits}"
  places = if 0 <= -@tens <= digits.size and rng.chance(0.5) {
    -@tens
  } else {
    rng.between(0, digits.size)
  }

  point = if places > 0 or rng.chance(0.5) { "." } else { "" }
  exponent = if @tens + places == 0 { "" } else { "{["e", "E"][rng.below(2)]}{@tens + places}" }
  "{digits[..digits.size - places]}{point}{digits[digits.size - places..]}{exponent}"
}

test "a number is refused if it's out of the floats' range, and is otherwise the nearest one"
    with scenarios {
  with_demo(() => {
    var rng = random.new(16)
    for _ in 0..500 {
      (typed, sign) = (random_typed(edit rng), ["", "+", "-"][rng.below(3)])
      (word, size) = ("{sign}{typed.spell(edit rng)}", typed.nearest_bits())
      is_refused = size == infinity or (size == 0 and not typed.digits.is_zero())
      bits = (u32(sign == "-") << 31) | u32(size)

      for (arguments, place) in [("{word} 2", 0), ("2 {word}", 4), ("{word} 1/3", 0)] {
        outcome = run_command(arguments)
        if is_refused {
          expect (arguments, outcome) == (arguments, usage)
        } else {
          heading = outcome.stdout.words().list()
          expect (arguments, outcome.exit_code) == (arguments, 0)
          expect (arguments, bits_shown(heading[place])) == (arguments, some(bits))
        }
      }
    }
  })
}
