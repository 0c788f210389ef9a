// Why a refined estimate has the true power in its range, and why that range is narrow.

part of refine

// Values for ln 2 and ln x, in units of 1 / grain. They're inside the series' intervals, so every
// later interval holds exactly what follows from them, and they're within the slack of the truth.
spec data Logs { two: Int, x: Int }

spec fn nearest_logs(x: Unpacked, ln_significand: Interval, ln_2: Interval) -> Logs {
  two = nearest_in(ln_2, ln_of(2, 1, ln_2.places))
  rest = nearest_in(ln_significand, ln_of(x.significand, 1 << 23, ln_2.places))
  Logs { two, x: rest + x.exponent * two }
}

spec fn nearest_in(range: Interval, value: Int) -> Int {
  opaque

  spec place = last_place(range.places)

  claim if range.least() <= range.most() {
    range.least() * place <= result <= range.most() * place
      and (not nearly_holds(range, value) or (result - value).abs() <= slack(range.places))
  }

  unit = last_place(range.places)
  proof scaling_keeps_order(range.least(), range.most(), unit)
  min(max(value, range.least() * unit), range.most() * unit)
}

spec fn are_accurate(logs: Logs, x: Unpacked, places: Int) -> Bool {
  2 * logs.two >= grain(places)
    and (logs.two - ln(2, grain(places))).abs() <= slack(places)
    and (logs.x - ln_of(x.units(), 1 << 225, places)).abs() <= 200 * slack(places)
}

// What core/series.stet claims of ln(a / b).
spec fn is_logarithm(range: Interval, a: Int, b: Int) -> Bool {
  nearly_holds(range, ln_of(a, b, range.places))
    and 0 <= range.least() <= range.most() <= range.least() + 16 * range.places
}

proof fn places_are_few(places: Int) {
  require places >= 64
  decreases places
  claim places << 58 <= big.power(2, places)

  if places > 64 { places_are_few(places - 1) }
}

// ln 2 is ln(3/2) + ln(4/3), so it's from 1/3 + 1/4 to 1/2 + 1/3.
proof fn ln_2_is_bounded(ln_2: Interval) {
  require ln_2.places >= 64, is_logarithm(ln_2, 2, 1)
  claim 2 * ln_2.least() >= ln_2.one() and 8 * ln_2.most() <= 7 * ln_2.one()

  (fine, place, one) = (grain(ln_2.places), last_place(ln_2.places), ln_2.one())
  places_are_few(ln_2.places)
  ln_slope(2, 3, fine)
  ln_slope(3, 4, fine)
  ln_of_ratio(4, 2, 2, 1, fine)
  scaling_keeps_order(12 * ln_2.most() + 1, 7 * one, place)
  scaling_keeps_order(6 * ln_2.least() - 1, 5 * one, place)
}

proof fn log2_x_holds(
  x: Unpacked,
  ln_significand: Interval,
  ln_2: Interval,
  quotient: Interval,
  log2_x: Interval,
) {
  require ln_2.places >= 64, ln_significand.places == ln_2.places, 2 * ln_2.least() >= ln_2.one()
  require is_logarithm(ln_2, 2, 1), is_logarithm(ln_significand, x.significand, 1 << 23)
  require is_quotient(quotient, ln_significand, ln_2), is_offset(log2_x, quotient, x.exponent)

  spec logs = nearest_logs(x, ln_significand, ln_2)

  claim are_accurate(logs, x, ln_2.places)
    and log2_x.holds(logs.x, logs.two)
    and log2_x.most() - log2_x.least() <= 256 * ln_2.places

  (fine, place, one) = (grain(ln_2.places), last_place(ln_2.places), ln_2.one())
  rest = logs.x - x.exponent * logs.two
  mul_monotonic(one, 2 * ln_2.least(), place)
  true_power.ln_of_twos(0, fine)
  prove are_accurate(logs, x, ln_2.places) by {
    ln_of_units(x.significand, 23, x.exponent, fine)
    product_is_bounded(x.exponent, logs.two - ln(2, fine), 149, slack(ln_2.places))
  }

  prove rest <= 2 * logs.two by {
    ln_grows(x.significand, 1 << 24, fine)
    ln_of_ratio(1 << 24, 1 << 23, 2, 1, fine)
  }

  quotient_holds(quotient, ln_significand, rest, ln_2, logs.two)
}

proof fn offset_holds(sum: Interval, range: Interval, n: Int, top: Int, bottom: Int) {
  require is_offset(sum, range, n), range.holds(top, bottom)
  claim sum.holds(top + n * bottom, bottom)
}

proof fn quotient_holds(quotient: Interval, a: Interval, top: Int, b: Interval, bottom: Int) {
  spec (one, place) = (quotient.one(), last_place(quotient.places))
  spec width = 16 * quotient.places

  require 0 <= a.least() <= a.most() <= a.least() + width,
    a.least() * place <= top <= a.most() * place
  require b.least() <= b.most() <= b.least() + width,
    b.least() * place <= bottom <= b.most() * place
  require one <= 2 * b.least(), top <= 2 * bottom
  require is_quotient(quotient, a, b)

  claim quotient.holds(top, bottom) and quotient.most() - quotient.least() <= 8 * width + 2

  (low, high) = (quotient.least(), quotient.most())
  product_grows(1, 1, b.least(), place)
  mul_monotonic(0, a.least(), one)
  scaling_keeps_order(0, low + 1, b.most())
  scaling_keeps_order(0, high, b.least())
  mul_monotonic(bottom, b.most() * place, low)
  mul_monotonic(low * b.most(), a.least() * one, place)
  mul_monotonic(a.most() * one, high * b.least(), place)

  mul_monotonic(top, 2 * bottom, one)
  product_grows(low + 1, b.most() - b.least(), 3 * one, width)
  mul_monotonic(a.most() - a.least(), width, one)
  scaling_keeps_order(high - low - 2, 8 * width, b.least())
}

// y is the first of these over the second, just as `times_y` takes it.
spec fn parts_of(y: ExponentY) -> Ratio {
  match y {
    :float(float) => {
      twos = float.size.exponent - fraction_bits
      Ratio { top: float.signed_significand() * big.power(2, twos), bottom: big.power(2, -twos) }
    }
    :fraction(fraction) => fraction.ratio()
  }
}

proof fn parts_are_y(y: ExponentY) {
  spec parts = parts_of(y)

  claim y.ratio().top * parts.bottom == parts.top * y.ratio().bottom and parts.top.abs() <= 1 << 32

  if y is :float(float) {
    (n, twos) = (float.signed_significand(), float.size.exponent - fraction_bits)
    prove float.units() == n << (225 + twos)
    big_power_is_shift(max(-twos, 0))
    product_is_bounded(n, big.power(2, twos), 1 << 24, 256)
    if twos >= 0 { shift_of_sum(225, twos) } else { shift_of_sum(225 + twos, -twos) }
  }
}

spec fn is_times_y(product: Interval, range: Interval, y: ExponentY) -> Bool {
  is_times(product, range, parts_of(y))
}

spec fn is_times(product: Interval, range: Interval, y: Ratio) -> Bool {
  (least, most) = if y.top < 0 {
    (range.most(), range.least())
  } else {
    (range.least(), range.most())
  }

  product.places == range.places
    and is_floor(product.least(), least * y.top, y.bottom)
    and is_ceiling(product.most(), most * y.top, y.bottom)
}

// The range holds y log2 x, and is narrow.
spec fn is_log2_power(range: Interval, y: ExponentY, logs: Logs) -> Bool {
  range.holds(y.ratio().top * logs.x, y.ratio().bottom * logs.two)
    and 0 <= 16 * (range.most() - range.least()) <= range.one()
    and range.width() <= (range.places << 40) + 2
}

proof fn log2_power_holds(y: ExponentY, logs: Logs, log2_x: Interval, product: Interval) {
  require log2_x.places >= 64, log2_x.holds(logs.x, logs.two)
  require log2_x.most() - log2_x.least() <= 256 * log2_x.places
  require is_times_y(product, log2_x, y)
  claim is_log2_power(product, y, logs)

  (parts, ratio) = (parts_of(y), y.ratio())
  parts_are_y(y)
  places_are_few(log2_x.places)
  times_holds(product, log2_x, parts, logs.x, logs.two)
  mul_monotonic(parts.top.abs(), 1 << 32, log2_x.width())
  holds_any_terms(product, parts, ratio, logs.x, logs.two)
}

proof fn times_holds(product: Interval, range: Interval, y: Ratio, top: Int, bottom: Int) {
  require is_times(product, range, y), range.holds(top, bottom)
  claim product.holds(y.top * top, y.bottom * bottom)
  claim range.width() >= 0 and 0 <= product.width() <= y.top.abs() * range.width() + 2

  (least, most) = if y.top < 0 {
    (range.most(), range.least())
  } else {
    (range.least(), range.most())
  }

  mul_monotonic(range.least() * bottom, top * range.one(), y.top.abs())
  mul_monotonic(top * range.one(), range.most() * bottom, y.top.abs())
  mul_monotonic(product.least() * y.bottom, least * y.top, bottom)
  mul_monotonic(most * y.top, product.most() * y.bottom, bottom)
  ends_are_close(product.least(), product.most(), least * y.top, most * y.top, y.bottom)
}

proof fn ends_are_close(low: Int, high: Int, least: Int, most: Int, divisor: Int) {
  require least <= most,
    divisor >= 1,
    is_floor(low, least, divisor),
    is_ceiling(high, most, divisor)
  claim 0 <= high - low <= most - least + 2
}

proof fn holds_any_terms(range: Interval, a: Ratio, b: Ratio, top: Int, bottom: Int) {
  require b.top * a.bottom == a.top * b.bottom, bottom >= 1
  require range.holds(a.top * top, a.bottom * bottom)
  claim range.holds(b.top * top, b.bottom * bottom)
}

proof fn big_power_is_shift(n: Int) {
  require n >= 0
  decreases n
  claim big.power(2, n) == 1 << n

  if n > 0 { big_power_is_shift(n - 1) }
}

// By these logarithms, how far y ln x is above the logarithm of digits * 2^(whole - 61).
spec fn gap_of(y: ExponentY, logs: Logs, digits: Int, whole: Int, places: Int) -> Int {
  y.ratio().times(logs.x) - ((ln_of(digits, 1 << 61, places) + whole * logs.two) << 225)
}

// The gap tells which side of x^y that number is on.
proof fn logs_give_order(
  x: Unpacked,
  y: ExponentY,
  logs: Logs,
  digits: Int,
  whole: Int,
  places: Int,
) {
  require are_accurate(logs, x, places), digits >= 1, -164 <= whole <= 200

  spec number = digits << (164 + whole)
  spec gap = gap_of(y, logs, digits, whole, places)

  claim if gap > slack(places) << (225 + 41) { compare_power(x.units(), y.ratio(), number) > 0 }
  claim if -gap > slack(places) << (225 + 41) { compare_power(x.units(), y.ratio(), number) < 0 }

  gap_is_accurate(x, y, logs, digits, whole, places)
  true_power.logarithms_give_order(x.units(), y.ratio(), number, grain(places))
}

proof fn gap_is_accurate(
  x: Unpacked,
  y: ExponentY,
  logs: Logs,
  digits: Int,
  whole: Int,
  places: Int,
) {
  require are_accurate(logs, x, places), digits >= 1, -164 <= whole <= 200

  spec number = digits << (164 + whole)
  spec truth =
    y.ratio().times(ln_of(x.units(), 1 << 225, places)) - (ln_of(number, 1 << 225, places) << 225)

  claim number >= 1
  claim (gap_of(y, logs, digits, whole, places) - truth).abs() <= slack(places) << (225 + 40)

  fine = grain(places)
  ln_of_units(digits, 61, whole, fine)
  product_is_bounded(whole, logs.two - ln(2, fine), 200, slack(places))
  true_power.times_is_close(
    y.ratio(),
    logs.x,
    ln_of(x.units(), 1 << 225, places),
    1 << 257,
    200 * slack(places),
  )
}

proof fn whole_is_moderate(x: Unpacked, y: ExponentY, logs: Logs, range: Interval, whole: Int) {
  require is_moderate(x.units(), y.ratio()), are_accurate(logs, x, range.places)
  require is_log2_power(range, y, logs), is_floor(whole, range.least(), range.one())
  claim -163 <= whole <= 162

  logs_give_order(x, y, logs, 1 << 61, 161, range.places)
  logs_give_order(x, y, logs, 1 << 61, -161, range.places)
  times_has_bounds(y.ratio(), logs.x, -162 * logs.two, 162 * logs.two)
  floor_has_bounds(range, y.ratio().top * logs.x, y.ratio().bottom * logs.two, whole)
}

// Rounding a fraction of n down doesn't take it past a whole number.
proof fn times_has_bounds(y: Ratio, n: Int, low: Int, high: Int) {
  claim (low << 225 <= y.times(n)) == (low * y.bottom <= y.top * n)
  claim if y.times(n) < high << 225 { y.top * n < high * y.bottom }
  claim if y.top * n <= high * y.bottom { y.times(n) <= high << 225 }

  scaling_keeps_order(low << 225, y.times(n), y.bottom)
  scaling_keeps_order(high << 225, y.times(n), y.bottom)
}

proof fn floor_has_bounds(range: Interval, top: Int, bottom: Int, whole: Int) {
  require range.holds(top, bottom), top.abs() <= 162 * bottom, 16 * range.width() <= range.one()
  require is_floor(whole, range.least(), range.one())
  claim -163 <= whole <= 162

  mul_monotonic(top, 162 * bottom, range.one())
  mul_monotonic(-162 * bottom, top, range.one())
}

proof fn u_holds(
  y: Ratio,
  logs: Logs,
  whole: Int,
  fraction: Interval,
  ln_2: Interval,
  u: Interval,
) {
  spec (one, place) = (u.one(), last_place(u.places))
  spec (top, bottom) = (y.top * logs.x - whole * y.bottom * logs.two, y.bottom * logs.two)
  spec rest = y.times(logs.x) - ((whole * logs.two) << 225)

  require is_product(u, fraction, ln_2), fraction.holds(top, bottom)
  require fraction.least() >= 0, 16 * fraction.most() <= 17 * one, u.places >= 64
  require ln_2.least() >= 0, 8 * ln_2.most() <= 7 * one
  require ln_2.least() * place <= logs.two <= ln_2.most() * place

  claim (u.least() * place) << 225 <= rest <= (u.most() * place) << 225
  claim 0 <= u.least() <= u.most() < one

  product_grows(1, 1, one, place)
  mul_monotonic(ln_2.least() * place, logs.two, one)
  series.product_holds(u, fraction, top, bottom, ln_2, logs.two, grain(u.places))
  scaling_keeps_order(u.least() * place * y.bottom, top, logs.two * one)
  scaling_keeps_order(u.most() * place * y.bottom, top, logs.two * one)
  start = whole * logs.two
  times_has_bounds(y, logs.x, start + u.least() * place, start + u.most() * place)

  places_are_few(u.places)
  scaling_keeps_order(fraction.least(), fraction.most(), bottom)
  scaling_keeps_order(ln_2.least(), ln_2.most(), place)
  product_grows(16 * fraction.most(), 8 * ln_2.most(), 17 * one, 7 * one)
  scaling_keeps_order(128 * (u.most() - 1), 119 * one, one)
}

proof fn ends_are_outside(
  x: Unpacked,
  y: ExponentY,
  logs: Logs,
  u: Interval,
  power: Interval,
  whole: Int,
  low: Int,
  high: Int,
) {
  spec (one, place, unit) = (u.one(), last_place(u.places), big.power(2, u.places - 61))
  spec rest = y.ratio().times(logs.x) - ((whole * logs.two) << 225)

  require u.places >= 64, are_accurate(logs, x, u.places), -164 <= whole <= 200
  require (u.least() * place) << 225 <= rest <= (u.most() * place) << 225
  require series.is_exponential(power, u), one <= power.least() <= power.most() <= 3 * one
  require is_floor(low, power.least() - 1, unit), is_floor(high - 1, power.most(), unit)

  claim 0 < low < high <= (3 << 61) + 1
  claim compare_power(x.units(), y.ratio(), low << (164 + whole)) > 0
  claim compare_power(x.units(), y.ratio(), high << (164 + whole)) < 0

  fine = grain(u.places)
  big.exponents_add(2, u.places - 61, 61)
  big.power_of_two_is_shift(61)

  one_place_counts(power.least() - 1, u.places)
  ln_grows(low * unit, power.least() - 1, fine)
  ln_of_ratio(low * unit, one, low, 1 << 61, fine)
  logs_give_order(x, y, logs, low, whole, u.places)

  one_place_counts(power.most(), u.places)
  ln_grows(power.most() + 1, high * unit, fine)
  ln_of_ratio(high * unit, one, high, 1 << 61, fine)
  logs_give_order(x, y, logs, high, whole, u.places)
}

// One more in the last place adds far more to a logarithm than all the slack.
proof fn one_place_counts(n: Int, places: Int) {
  require 1 <= n <= 3 * big.power(2, places)
  claim 4 * (ln_of(n + 1, n, places) + 1) >= last_place(places)

  ln_slope(n, n + 1, grain(places))
}

proof fn power_is_narrow(
  fraction: Interval,
  ln_2: Interval,
  u: Interval,
  power: Interval,
  words: Int,
) {
  require words >= 2, u.places == 64 * words, is_product(u, fraction, ln_2)
  require 0 <= fraction.width() <= (u.places << 40) + 2, fraction.least() <= u.one()
  require is_logarithm(ln_2, 2, 1), ln_2.most() <= u.one()
  require power.width() <= u.places * (u.width() + 6) + 2
  claim 2 * power.width() <= big.power(2, 32 * words)

  series.product_is_narrow(u, fraction, ln_2)
  mul_monotonic(u.width() + 7, words << 47, words)
  words_are_few(words)
}

proof fn words_are_few(words: Int) {
  require words >= 2
  decreases words
  claim (words * words) << 54 <= big.power(2, 32 * words)

  if words > 2 { words_are_few(words - 1) }
}

// So an estimate never fails to settle just because its exponent is too small.
proof fn power_starts_by_two(fraction: Interval, ln_2: Interval, u: Interval, power: Interval) {
  require is_product(u, fraction, ln_2), fraction.least() <= u.one(), is_logarithm(ln_2, 2, 1)
  require series.is_exponential(power, u)
  claim power.least() <= 2 * u.one()

  (fine, one) = (grain(u.places), u.one())
  mul_monotonic(fraction.least(), one, ln_2.least())
  one_place_counts(2 * one, u.places)
  ln_of_ratio(2 * one, one, 2, 1, fine)
  if power.least() > 2 * one { ln_grows(2 * one + 1, power.least(), fine) }
}

// A boundary that's between an estimate's ends is in the interval that they were rounded from.
proof fn unsettled_is_near(
  x: Unpacked,
  y: ExponentY,
  logs: Logs,
  u: Interval,
  power: Interval,
  whole: Int,
  low: Int,
  high: Int,
) {
  spec (one, place, unit) = (u.one(), last_place(u.places), big.power(2, u.places - 61))
  spec rest = y.ratio().times(logs.x) - ((whole * logs.two) << 225)
  spec (bits, digits) = (u.places / 2, low / (1 << 37) + 1)

  require u.places >= 64, are_accurate(logs, x, u.places), -164 <= whole < 200
  require (u.least() * place) << 225 <= rest <= (u.most() * place) << 225
  require series.is_exponential(power, u), one <= power.least() <= 2 * one
  require 0 <= 2 * power.width() <= big.power(2, bits)
  require is_floor(low, power.least() - 1, unit), is_floor(high - 1, power.most(), unit)

  claim low < 1 << 62 and high > 1 << 61
  claim if digits << 37 < high { is_near_boundary(x, y, bits) }

  big.exponents_add(2, u.places - 61, 61)
  big.power_of_two_is_shift(61)
  scaling_keeps_order(low, 1 << 62, unit)
  if digits << 37 >= high { return }

  ln_is_near_ends(power, (digits << 37) * unit, u.places)
  ln_of_ratio((digits << 37) * unit, one, digits << 37, 1 << 61, grain(u.places))
  mul_monotonic(2 * power.width(), big.power(2, bits), place)
  logs_give_nearness(x, y, logs, digits << 37, whole, u.places)
  shift_of_sum(37, 164 + whole)
  (significand, exponent) = if digits < 1 << 25 { (digits, whole) } else { (1 << 24, whole + 1) }
  prove significand << (201 + exponent) == (digits << 37) << (164 + whole)
  prove is_near(x, y, Truncated { significand, exponent, is_boundary: true }, bits)
}

// From 1 up, a logarithm rises no faster than its number.
proof fn ln_is_near_ends(range: Interval, n: Int, places: Int) {
  require big.power(2, places) <= range.least() <= n <= range.most()
  claim ln_of(n, range.least(), places) <= range.width() * last_place(places) + 1
  claim ln_of(range.most(), n, places) <= range.width() * last_place(places) + 1

  (fine, limit) = (grain(places), range.width() * last_place(places))
  ln_grows(range.least(), n, fine)
  ln_grows(n, range.most(), fine)
  ln_slope(range.least(), range.most(), fine)
  mul_monotonic(big.power(2, places), range.least(), limit)
  scaling_keeps_order(ln_of(range.most(), range.least(), places) - 1, limit, range.least())
}

// A gap of about half the places leaves the other half in common.
proof fn logs_give_nearness(
  x: Unpacked,
  y: ExponentY,
  logs: Logs,
  digits: Int,
  whole: Int,
  places: Int,
) {
  spec (parts, place) = (big.power(2, places / 2), last_place(places))

  require places >= 64, are_accurate(logs, x, places), digits >= 1, -164 <= whole <= 200
  require 2 * gap_of(y, logs, digits, whole, places).abs() <= ((parts + 1) * place) << 225

  claim is_within(x.units(), y.ratio(), digits << (164 + whole), parts)

  (number, limit) = (digits << (164 + whole), (parts - 1) * place)
  gap_is_accurate(x, y, logs, digits, whole, places)
  half_leaves_half(places)
  true_power.logarithms_give_nearness(x.units(), y.ratio(), number, limit, parts, grain(places))
}

proof fn half_leaves_half(places: Int) {
  require places >= 64

  spec (parts, place) = (big.power(2, places / 2), last_place(places))

  claim parts >= 4 and 4 * place <= parts * place
  claim (parts - 1) * place * (parts + 1) <= grain(places)

  big.exponents_add(2, places / 2, places / 2)
}
