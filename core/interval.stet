// Intervals of floats. Each node has one that holds its value, which settles most comparisons
// before any multiword work. An interval can show that two numbers differ, but never that they're
// equal.
//
// A claim can't name the exact sum of two floats, so each says that the rounded one is strictly
// inside. That's enough, since rounding never carries a number past a float, and the ends are
// floats.

pub type Interval { low: F64, high: F64 }
  claim @is_whole_line() or (@low.is_finite() and @high.is_finite() and @low <= @high)

pub const whole_line = Interval { low: -F64.infinity(), high: F64.infinity() }

// The smallest normal float. A subnormal one would be as sound, but far slower.
const tiny = 2.2250738585072014e-308

spec fn Interval.is_whole_line(self) -> Bool { @low == -F64.infinity() and @high == F64.infinity() }

// An infinity stands for the numbers beyond a float's range, which only the whole line holds.
pub spec fn Interval.holds(self, x: F64) -> Bool { @low <= x <= @high }

// Says that it holds every real number that rounds to this float.
pub spec fn Interval.surrounds(self, rounded: F64) -> Bool {
  @is_whole_line() or @low < rounded < @high
}

// Takes ends that were each rounded once, and moves them out by at least a unit in the last place.
fn widened(low: F64, high: F64) -> Interval {
  proved require not (low > high)
  claim result.is_whole_line() or (result.low < low and high < result.high)

  below = low - (low.abs() * F64.epsilon() + tiny)
  above = high + (high.abs() * F64.epsilon() + tiny)

  // Finite ends always move, but the prover can't see it. Asking is faster than `nextafter`.
  if -F64.infinity() < below < low and high < above < F64.infinity() {
    Interval { low: below, high: above }
  } else {
    whole_line
  }
}

// Returns an interval for a number whose nearest float is x.
pub fn around(x: F64) -> Interval {
  claim result.surrounds(x)

  widened(x, x)
}

fn hull(a: F64, b: F64, c: F64, d: F64) -> Interval {
  proved require not a.is_nan() and not b.is_nan() and not c.is_nan() and not d.is_nan()
  claim result.surrounds(a) and result.surrounds(b) and result.surrounds(c) and result.surrounds(d)

  widened(min(min(a, b), min(c, d)), max(max(a, b), max(c, d)))
}

pub fn Interval.is_positive(self) -> Bool {
  claim every x: F64 {
    if result and @holds(x) { x > 0.0 }
  }

  @low > 0.0
}

pub fn Interval.is_negative(self) -> Bool {
  claim every x: F64 {
    if result and @holds(x) { x < 0.0 }
  }

  @high < 0.0
}

pub fn Interval.is_below(self, other: Interval) -> Bool {
  claim every x: F64, y: F64 {
    if result and @holds(x) and other.holds(y) { x < y }
  }

  @high < other.low
}

pub fn Interval.add(self, other: Interval) -> Interval {
  claim every x: F64, y: F64 {
    if @holds(x) and other.holds(y) { result.surrounds(x + y) }
  } by {
    sum_is_between(self, other, x, y)
  }

  proof sum_is_between(self, other, @low, other.low)
  widened(@low + other.low, @high + other.high)
}

proof fn sum_is_between(a: Interval, b: Interval, x: F64, y: F64) {
  claim if a.low.is_finite() and b.low.is_finite() and a.holds(x) and b.holds(y) {
    a.low + b.low <= x + b.low <= x + y <= x + b.high <= a.high + b.high
  }
}

pub fn Interval.sub(self, other: Interval) -> Interval {
  claim every x: F64, y: F64 {
    if @holds(x) and other.holds(y) { result.surrounds(x - y) }
  } by {
    difference_is_between(self, other, x, y)
  }

  proof difference_is_between(self, other, @low, other.low)
  widened(@low - other.high, @high - other.low)
}

proof fn difference_is_between(a: Interval, b: Interval, x: F64, y: F64) {
  claim if a.low.is_finite() and b.low.is_finite() and a.holds(x) and b.holds(y) {
    a.low - b.high <= x - b.high <= x - y <= x - b.low <= a.high - b.low
  }
}

pub fn Interval.mul(self, other: Interval) -> Interval {
  claim every x: F64, y: F64 {
    if @holds(x) and other.holds(y) { result.surrounds(x * y) }
  } by {
    if @low.is_finite() and other.low.is_finite() and @holds(x) and other.holds(y) {
      product_is_between(@low, x, @high, y)
      product_is_between(other.low, y, other.high, @low)
      product_is_between(other.low, y, other.high, @high)
    }
  }

  // Infinity times zero is NaN, which `min` and `max` might drop.
  if not @low.is_finite() or not other.low.is_finite() { return whole_line }
  hull(@low * other.low, @low * other.high, @high * other.low, @high * other.high)
}

spec fn is_between(x: F64, a: F64, b: F64) -> Bool { a <= x <= b or b <= x <= a }

proof fn product_is_between(low: F64, x: F64, high: F64, factor: F64) {
  require low.is_finite(), high.is_finite(), factor.is_finite(), low <= x <= high
  claim is_between(x * factor, low * factor, high * factor)
  claim is_between(factor * x, factor * low, factor * high)
}

pub fn Interval.div(self, divisor: Interval) -> Interval {
  claim every x: F64, y: F64 {
    if @holds(x) and divisor.holds(y) { result.surrounds(x / y) }
  } by {
    if (divisor.low > 0.0 or divisor.high < 0.0) and @holds(x) and divisor.holds(y) {
      // x/y is between the quotients of x's two ends, and each of those is between two corners.
      quotient_is_between(@low, x, @high, y)
      inverse_is_between(divisor.low, y, divisor.high, @low)
      inverse_is_between(divisor.low, y, divisor.high, @high)  // The same goes for the other end.
    }
  }

  if not divisor.is_positive() and not divisor.is_negative() { return whole_line }
  hull(@low / divisor.low, @low / divisor.high, @high / divisor.low, @high / divisor.high)
}

proof fn quotient_is_between(low: F64, x: F64, high: F64, divisor: F64) {
  require divisor.is_finite(), divisor != 0.0, low <= x <= high
  claim is_between(x / divisor, low / divisor, high / divisor)
}

proof fn inverse_is_between(low: F64, y: F64, high: F64, dividend: F64) {
  require low.is_finite(),
    high.is_finite(),
    not dividend.is_nan(),
    low <= y <= high,
    low > 0.0 or high < 0.0
  claim is_between(dividend / y, dividend / low, dividend / high)
}

// Encloses the roots of those numbers in the interval that aren't negative.
pub fn Interval.sqrt(self) -> Interval {
  claim every x: F64 {
    if @holds(x) and x >= 0.0 { result.surrounds(x.sqrt()) }
  }

  widened(max(@low, 0.0).sqrt(), @high.sqrt())
}
