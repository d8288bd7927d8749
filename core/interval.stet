// Intervals of floats. Each node has one that holds its value, which settles most comparisons
// before any multiword work. An interval can show that two numbers differ, but never that they're
// equal.

// Either both ends are finite, or it's the whole line.
pub type Interval { low: F64, high: F64 }

pub const whole_line = Interval { low: -F64.infinity(), high: F64.infinity() }

// The smallest normal float. A subnormal one would be as sound, but far slower.
const tiny = 2.2250738585072014e-308

// Takes ends that were each rounded once, and moves them out by at least a unit in the last place.
fn widened(low: F64, high: F64) -> Interval {
  below = low - (low.abs() * F64.epsilon() + tiny)
  above = high + (high.abs() * F64.epsilon() + tiny)
  if below.is_finite() and above.is_finite() {
    Interval { low: below, high: above }
  } else {
    whole_line
  }
}

// Returns an interval for a number whose nearest float is x.
pub fn around(x: F64) -> Interval { widened(x, x) }

fn hull(a: F64, b: F64, c: F64, d: F64) -> Interval {
  widened(min(min(a, b), min(c, d)), max(max(a, b), max(c, d)))
}

pub fn Interval.is_positive(self) -> Bool { @low > 0.0 }
pub fn Interval.is_negative(self) -> Bool { @high < 0.0 }
pub fn Interval.is_below(self, other: Interval) -> Bool { @high < other.low }

pub fn Interval.add(self, other: Interval) -> Interval {
  widened(@low + other.low, @high + other.high)
}

pub fn Interval.sub(self, other: Interval) -> Interval {
  widened(@low - other.high, @high - other.low)
}

pub fn Interval.mul(self, other: Interval) -> Interval {
  // Infinity times zero is NaN, which `min` and `max` might drop.
  if not @low.is_finite() or not other.low.is_finite() { return whole_line }
  hull(@low * other.low, @low * other.high, @high * other.low, @high * other.high)
}

pub fn Interval.div(self, divisor: Interval) -> Interval {
  if not divisor.is_positive() and not divisor.is_negative() { return whole_line }
  hull(@low / divisor.low, @low / divisor.high, @high / divisor.low, @high / divisor.high)
}

// Encloses the roots of those numbers in the interval that aren't negative.
pub fn Interval.sqrt(self) -> Interval { widened(max(@low, 0.0).sqrt(), @high.sqrt()) }
