// Fixed-point intervals of any precision. Each operation rounds the low end down and the high end
// up, so the true value stays inside, and no error has to be worked out by hand.

import big { Integer }

// The numbers from low / 2^places to high / 2^places. Intervals that are combined must have the
// same number of places.
pub data Interval { low: Integer, high: Integer, places: Size }

// The ends and the number 1, in units of the last place.
pub spec fn Interval.least(self) -> Int {
  claim (result < 0) == @low.negative and (result == 0) == (@low.magnitude.limbs.size == 0)

  proof @low.magnitude.equals_by_value(big.Nat { limbs: [] })

  @low.value()
}

pub spec fn Interval.most(self) -> Int { @high.value() }
pub spec fn Interval.one(self) -> Int { big.power(2, @places) }

pub spec fn Interval.width(self) -> Int { @most() - @least() }

// The interval has top / bottom in it.
pub spec fn Interval.holds(self, top: Int, bottom: Int) -> Bool {
  bottom >= 1 and @least() * bottom <= top * @one() <= @most() * bottom
}

pub spec fn is_floor(quotient: Int, n: Int, divisor: Int) -> Bool {
  quotient * divisor <= n < (quotient + 1) * divisor
}

pub spec fn is_ceiling(quotient: Int, n: Int, divisor: Int) -> Bool {
  is_floor(-quotient, -n, divisor)
}

pub fn whole(n: Int, places: Size) -> Interval {
  claim result.places == places and result.least() == n * result.one()
  claim result.most() == result.least()

  scaled = Integer.from_int(n).shl(places)
  Interval { low: scaled, high: scaled, places }
}

pub fn Interval.add(self, other: Interval) -> Interval {
  require @places == other.places
  claim result.places == @places
  claim result.least() == @least() + other.least() and result.most() == @most() + other.most()

  Interval { low: @low.add(other.low), high: @high.add(other.high), places: @places }
}

pub fn Interval.add_int(self, n: Int) -> Interval {
  claim is_offset(result, self, n)

  @add(whole(n, @places))
}

pub spec fn is_offset(sum: Interval, a: Interval, n: Int) -> Bool {
  sum.places == a.places
    and sum.least() == a.least() + n * a.one()
    and sum.most() == a.most() + n * a.one()
}

pub fn Interval.mul(self, other: Interval) -> Interval {
  require @places == other.places, not @low.negative, not other.low.negative
  claim is_product(result, self, other)

  Interval { low: @low.mul(other.low), high: @high.mul(other.high), places: @places }.scale(
    -@places
  )
}

pub spec fn is_product(product: Interval, a: Interval, b: Interval) -> Bool {
  product.places == a.places
    and b.places == a.places
    and is_floor(product.least(), a.least() * b.least(), a.one())
    and is_ceiling(product.most(), a.most() * b.most(), a.one())
}

pub fn Interval.mul_int(self, n: Int) -> Interval {
  claim is_multiple(result, self, n)

  if n < 0 {
    return Interval { low: @high.mul_int(n), high: @low.mul_int(n), places: @places }
  }

  Interval { low: @low.mul_int(n), high: @high.mul_int(n), places: @places }
}

pub spec fn is_multiple(product: Interval, a: Interval, n: Int) -> Bool {
  (least, most) = if n < 0 { (a.most(), a.least()) } else { (a.least(), a.most()) }
  product.places == a.places and product.least() == n * least and product.most() == n * most
}

pub fn Interval.div(self, other: Interval) -> Interval {
  require @places == other.places, not @low.negative, other.low.sign() > 0
  claim if other.most() > 0 { is_quotient(result, self, other) }

  Interval {
    low: floor_div(@low.shl(@places), other.high),
    high: ceil_div(@high.shl(@places), other.low),
    places: @places,
  }
}

pub spec fn is_quotient(quotient: Interval, a: Interval, b: Interval) -> Bool {
  quotient.places == a.places
    and is_floor(quotient.least(), a.least() * a.one(), b.most())
    and is_ceiling(quotient.most(), a.most() * a.one(), b.least())
}

pub fn Interval.div_int(self, n: Int) -> Interval {
  require n > 0
  claim result.places == @places
  claim is_floor(result.least(), @least(), n) and is_ceiling(result.most(), @most(), n)

  divisor = Integer.from_int(n)
  Interval { low: floor_div(@low, divisor), high: ceil_div(@high, divisor), places: @places }
}

// Multiplies by 2^twos.
pub fn Interval.scale(self, twos: Int) -> Interval {
  claim is_scaled(result, self, twos)

  if twos >= 0 {
    return Interval { low: @low.shl(twos), high: @high.shl(twos), places: @places }
  }

  Interval { low: @low.shr(-twos), high: @high.sub_int(1).shr(-twos).add_int(1), places: @places }
}

pub spec fn is_scaled(scaled: Interval, a: Interval, twos: Int) -> Bool {
  // One of these is 1.
  (up, down) = (big.power(2, twos), big.power(2, -twos))
  scaled.places == a.places
    and is_floor(scaled.least(), a.least() * up, down)
    and is_ceiling(scaled.most(), a.most() * up, down)
}

fn floor_div(n: Integer, divisor: Integer) -> Integer {
  claim if divisor.value() > 0 { is_floor(result.value(), n.value(), divisor.value()) }

  division = n.div_rem_floor(divisor) else panic("every divisor is required to be positive")
  division.quotient
}

fn ceil_div(n: Integer, divisor: Integer) -> Integer { floor_div(n.sub_int(1), divisor).add_int(1) }
