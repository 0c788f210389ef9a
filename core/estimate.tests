const one = 1 << places
const gap = one >> 24

fn settled(low: Int, high: Int) -> Int? {
  Estimate { low, high, exponent: 0 }.settle()?.significand
}

test "a range may reach a boundary, but not cross it" {
  expect settled(one, one + gap) == 1 << 24
  expect settled(2 * one - gap, 2 * one) == (1 << 25) - 1
  expect settled(one - 1, one + 1) is none
  expect settled(one + gap - 1, one + gap + 1) is none
  expect settled(2 * one - 1, 2 * one + 1) is none
}

test "a range with the wrong exponent isn't accepted" {
  expect settled(one - 2, one - 1) is none
  expect settled(2 * one + 1, 2 * one + 2) is none
}
