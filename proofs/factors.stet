// Facts about whole numbers and their factors of 2.

import ./arithmetic { shifts_cancel }

// How many times 2 divides n, and what that leaves.
pub spec fn twos_in(n: Int) -> Int {
  decreases n
  claim result >= 0

  if n <= 0 or n % 2 == 1 { 0 } else { 1 + twos_in(n / 2) }
}

pub spec fn odd_part(n: Int) -> Int {
  decreases n
  claim if n > 0 {
    0 < result <= n and result % 2 == 1 and result << twos_in(n) == n
  }

  if n <= 0 or n % 2 == 1 { n } else { odd_part(n / 2) }
}

pub proof fn factors_are_unique(a: Int, a_twos: Int, b: Int, b_twos: Int) {
  require a % 2 == 1, b % 2 == 1, a_twos >= 0, b_twos >= 0, a << a_twos == b << b_twos
  claim a == b and a_twos == b_twos

  shifts_cancel(a, a_twos, b, b_twos, min(a_twos, b_twos))
}

pub proof fn parity_of_product(a: Int, b: Int) {
  claim (a * b % 2 == 0) == (a % 2 == 0 or b % 2 == 0)
}

pub proof fn power_is_odd(odd: Int, n: Int) {
  require odd % 2 == 1
  decreases n
  claim odd.power(n) % 2 == 1

  if n > 0 { power_is_odd(odd, n - 1) }
}

pub proof fn twos_divide(n: Int, count: Int) {
  require n > 0, 0 <= count <= 54
  decreases count
  claim (n % (1 << count) == 0) == (twos_in(n) >= count)

  if count > 0 and n % 2 == 0 { twos_divide(n / 2, count - 1) }
}

pub proof fn twos_add(a: Int, b: Int) {
  require a > 0, b > 0
  decreases a + b
  claim twos_in(a * b) == twos_in(a) + twos_in(b)

  if a % 2 == 0 { twos_add(a / 2, b) } else if b % 2 == 0 { twos_add(a, b / 2) }
}

// If the square root of `square` is over / under, it's whole. Otherwise there'd be a smaller such
// fraction, and so on for ever.
pub proof fn root_is_whole(square: Int, root: Int, over: Int, under: Int) {
  require root >= 0, root * root <= square < (root + 1) * (root + 1)
  require over >= 0, under >= 1, square * under * under == over * over
  decreases under
  claim root * root == square

  scaling_keeps_order(root * root, square, under * under)
  if root * root < square {
    (smaller_over, smaller_under) = (square * under - root * over, over - root * under)

    // That's the same root, with a smaller denominator.
    prove square * smaller_under * smaller_under == smaller_over * smaller_over
    root_is_whole(square, root, smaller_over.abs(), smaller_under)
  }
}
