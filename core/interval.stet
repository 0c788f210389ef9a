// Fixed-point intervals of any precision. Each operation rounds the low end down and the high end
// up, so the true value stays inside, and no error has to be worked out by hand.

import big { Integer }

// The numbers from low / 2^places to high / 2^places. Intervals that are combined must have the
// same number of places.
pub data Interval { low: Integer, high: Integer, places: Size }

pub fn whole(n: Int, places: Size) -> Interval {
  scaled = Integer.from_int(n).shl(places)
  Interval { low: scaled, high: scaled, places }
}

pub fn Interval.add(self, other: Interval) -> Interval {
  require @places == other.places

  Interval { low: @low.add(other.low), high: @high.add(other.high), places: @places }
}

pub fn Interval.add_int(self, n: Int) -> Interval { @add(whole(n, @places)) }

pub fn Interval.mul(self, other: Interval) -> Interval {
  require @places == other.places, not @low.negative, not other.low.negative

  Interval { low: @low.mul(other.low), high: @high.mul(other.high), places: @places }.scale(
    -@places
  )
}

pub fn Interval.mul_int(self, n: Int) -> Interval {
  if n < 0 {
    return Interval { low: @high.mul_int(n), high: @low.mul_int(n), places: @places }
  }

  Interval { low: @low.mul_int(n), high: @high.mul_int(n), places: @places }
}

pub fn Interval.div(self, other: Interval) -> Interval {
  require @places == other.places, not @low.negative, other.low.sign() > 0

  Interval {
    low: floor_div(@low.shl(@places), other.high),
    high: ceil_div(@high.shl(@places), other.low),
    places: @places,
  }
}

pub fn Interval.div_int(self, n: Int) -> Interval {
  require n > 0

  divisor = Integer.from_int(n)
  Interval { low: floor_div(@low, divisor), high: ceil_div(@high, divisor), places: @places }
}

// Multiplies by 2^twos.
pub fn Interval.scale(self, twos: Int) -> Interval {
  if twos >= 0 {
    return Interval { low: @low.shl(twos), high: @high.shl(twos), places: @places }
  }

  Interval { low: @low.shr(-twos), high: @high.sub_int(1).shr(-twos).add_int(1), places: @places }
}

fn floor_div(n: Integer, divisor: Integer) -> Integer {
  division = n.div_rem_floor(divisor) else panic("every divisor is required to be positive")
  division.quotient
}

fn ceil_div(n: Integer, divisor: Integer) -> Integer { floor_div(n.sub_int(1), divisor).add_int(1) }
