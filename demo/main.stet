// Prints a power in every rounding direction. Give it x and y, or nothing to see some examples.
// y may be a fraction, such as 2/3.

import crpow { Rounded, Rounding }

const examples: List<(F32, F32)> = [
  (9.0, 0.5),
  (2.0, 0.5),
  (-257.0, 3.0),
  (10.0, 39.0),
  (2.0, -150.0),
]

fn flags(power: Rounded) -> Str {
  if power.invalid { return "invalid" }
  if power.divide_by_zero { return "divide by zero" }
  if power.overflow { return "inexact, overflow" }
  if power.underflow { return "inexact, underflow" }
  if power.inexact { "inexact" } else { "no flags" }
}

// Interpolation alone would print minus zero as "0".
fn float_text(number: F32) -> Text {
  if number.bits() == 0x8000_0000 { "-0" } else { "{number}" }
}

fn show(x: F32, y: F32) {
  show_rows(x, float_text(y), direction => crpow.pow(x, y, direction))
}

fn show_rows(x: F32, y: Str, power_in: fn(Rounding) -> Rounded) {
  Console.print("{float_text(x)} to the power {y}")
  for direction in Rounding.all {
    power = power_in(direction)
    value = float_text(power.value())
    Console.print(
      "  {direction.name.pad_end(13)} {power.bits.hex(8)}  {value.pad_end(15)} {flags(power)}"
    )
  }
}

fn operand(word: Str) -> F32? {
  // `to_f32` refuses a number that's too large, but rounds one that's too small to zero.
  if word.to_f32() is some(number) {
    return if number == 0.0 and not spells_zero(word) { none } else { number }
  }

  // An infinity or a NaN may have a minus sign, but not a plus.
  if word.starts_with("+") { return none }
  F32(try word.bytes.to_inf_or_nan())
}

fn spells_zero(decimal: Str) -> Bool {
  (before_exponent, _) = decimal.lower_ascii().cut('e')
  not before_exponent.bytes.any(byte => byte is '1'..='9')
}

fn fraction(word: Str) -> (i32, i32)? {
  (top, bottom) = word.cut('/')
  (try whole_number(top), try whole_number(try bottom))
}

fn whole_number(word: Str) -> i32? {
  if word.starts_with("+") { return none }
  i32.of(try word.to_int())
}

fn main() -> u8 {
  args = Env.args()
  if args.is_empty() {
    for (x, y) in examples { show(x, y) }
  } else if args is [first, second] and operand(first) is some(x) and operand(second) is some(y) {
    show(x, y)
  } else if args is [first, second]
      and operand(first) is some(x)
      and fraction(second) is some((p, q)) {
    show_rows(x, second, direction => crpow.pow_fraction(x, p, q, direction))
  } else {
    Log.line("usage: demo [X Y], where X and Y are numbers, and Y may be a fraction such as -5/3")
    return 2
  }

  0
}
