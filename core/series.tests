import big { Integer }

// `digits` is the true value times 2^256, rounded down, as mpmath computes it.
fn expect_close_around(found: Interval, digits: Str) {
  truth = Integer.parse_decimal(digits) else panic("not a number")
  spare = 256 - found.places
  expect found.low.shl(spare).compare(truth) <= 0 and truth.compare(found.high.shl(spare)) < 0
  expect found.high.sub(found.low).magnitude.bit_length() <= 9
}

test "each series closes in on its true value" {
  places = each(8..=256)
  expect_close_around(
    ln_2(places),
    "80260960185991308862233904206310070533990667611589946606122867505419956976171",
  )
  expect_close_around(
    ln_ratio(8_388_609, 8_388_608, places),
    "13803491870828914300737054919002277878606080540154582822331021414575283",
  )
  expect_close_around(
    exp(interval.whole(7, places).div_int(10)),
    "233176633205308513325169028203661053772450423573982045814400308765000961089686",
  )
}

expect ln_ratio(5, 5, 64) == interval.whole(0, 64)
expect exp(interval.whole(0, 64)) == interval.whole(1, 64)
