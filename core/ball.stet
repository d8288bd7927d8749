// Multiword fixed-point numbers that carry a bound on their own error.
//
// If real numbers lie in the balls that an operation is given, their exact result lies in the ball
// that it returns. `bits` is the most binary places that the result may have.

import big
import ./magnitude { Magnitude }
import ./memory
import ./ratio { Ratio, dyadic }

part proofs/ball

// The numbers within `radius` of center / 2^scale. A short number, such as 3 or 1/2, keeps a short
// center at any precision, so multiplying or dividing by it takes only linear time.
pub data Ball { center: big.Integer, scale: Size, radius: Magnitude }

pub spec fn Ball.middle(self) -> Ratio { dyadic(@center.value(), -@scale) }

pub spec fn Ball.holds(self, x: Ratio) -> Bool { @radius.is_upper_bound(x.minus(@middle())) }

// Says that it holds √x. That needn't be a fraction, so x is compared with the ends' squares.
pub spec fn Ball.holds_root_of(self, x: Ratio) -> Bool {
  @radius is :huge
    or is_root_between(x, @middle().minus(@radius.value()), @middle().plus(@radius.value()))
}

spec fn is_root_between(x: Ratio, low: Ratio, high: Ratio) -> Bool {
  (low.top <= 0 or low.times(low).is_within(x)) and high.top >= 0 and x.is_within(high.times(high))
}

// `big` has proofs of its arithmetic, but only tests of these two, so the claims that need them
// suppose this.
pub spec fn is_big_right() -> Bool {
  opaque
  every n: big.Nat {
    root = n.sqrt().value()
    root * root <= n.value() < (root + 1) * (root + 1)
      and if n.trailing_zeros() is some(zeros) {
        zeros >= 0 and n.value() % (1 << zeros) == 0
      } else {
        n.is_zero()
      }
  }
}

pub fn exact(take n: big.Integer) -> Ball {
  claim result.holds(ratio.whole((old n).value()))

  Ball { center: n, scale: 0, radius: :zero }
}

fn around_zero(radius: Magnitude) -> Ball {
  Ball { center: big.Integer.from_int(0), scale: 0, radius }
}

// Returns the ball that holds every number.
pub fn unknown() -> Ball {
  claim every x: Ratio { result.holds(x) }

  around_zero(:huge)
}

fn last_place(scale: Size) -> Magnitude { magnitude.round_up(1, -scale) }

fn Ball.center_above(self) -> Magnitude {
  claim result.is_upper_bound(@middle())

  magnitude.above(@center.magnitude, @scale)
}

fn Ball.center_below(self) -> Magnitude {
  claim result.is_lower_bound(@middle())

  magnitude.below(@center.magnitude, @scale)
}

// No number in the ball is farther from zero than this.
pub fn Ball.max_abs(self) -> Magnitude {
  claim every x: Ratio {
    if @holds(x) { result.is_upper_bound(x) }
  } by {
    ratio.distance_basics(x, @middle())
  }

  @center_above().add_up(@radius)
}

// Returns true only if all the numbers in the ball have the center's sign.
pub fn Ball.excludes_zero(self) -> Bool {
  claim every x: Ratio {
    if result and @holds(x) {
      if @center.negative { x.top < 0 } else { x.top > 0 }
    }
  } by {
    ratio.near_keeps_sign(x, @middle())
  }

  @radius.is_below(@center_below())
}

// Returns how many bits the center has before the point.
pub fn Ball.whole_bits(self) -> Int { max(@center.magnitude.bit_length() - @scale, 0) }

pub fn Ball.words(self) -> Size { @center.magnitude.limbs.size }

// Returns a float that's within a unit in its last place of every number in the ball, or none if
// the ball is too wide for that. It's infinite if the center is beyond a float's range.
pub fn Ball.to_float(self) -> F64? {
  // No float but zero is this small, so even a value of zero needs only so many bits.
  if @max_abs().is_below(last_place(1075)) { return 0.0 }
  if not @radius.mul_up(magnitude.round_up(1, 60)).is_below(@center_below()) { return none }
  nearest = @center.divide_to_float(big.Integer.from_int(1).shl(@scale))
  nearest else (F64(@center.sign()) * F64.infinity())
}

// Returns this ball with at most `bits` places.
pub fn Ball.shortened(self, bits: Size) -> Ball {
  claim every x: Ratio {
    if @holds(x) { result.holds(x) }
  } by {
    ratio.distances_add(x, @middle(), result.middle())
  }

  if @scale <= bits { return self }
  center = @center.shr(@scale - bits)
  proof cut_is_within_last_place(@center.value(), @scale, center.value(), bits)
  Ball { center, scale: bits, radius: @radius.add_up(last_place(bits)) }
}

// Returns a ball that holds this one and has no digits. It's up to twice as wide if this holds 0.
pub fn Ball.centered_on_zero(self) -> Ball {
  claim every x: Ratio {
    if @holds(x) { result.holds(x) }
  }

  around_zero(@max_abs())
}

pub fn Ball.add(self, other: Ball) -> Ball {
  claim every x: Ratio, y: Ratio {
    if @holds(x) and other.holds(y) { result.holds(x.plus(y)) }
  } by {
    ratio.same_distance(x.plus(y), @middle().plus(other.middle()), result.middle())
    ratio.distance_of_sums(x, y, @middle(), other.middle())
  }

  proof centers_line_up(self, other)
  @aligned(other, (a, b) => a.add(b))
}

pub fn Ball.sub(self, other: Ball) -> Ball {
  claim every x: Ratio, y: Ratio {
    if @holds(x) and other.holds(y) { result.holds(x.minus(y)) }
  } by {
    ratio.same_distance(x.minus(y), @middle().minus(other.middle()), result.middle())
    ratio.distance_of_sums(x, y, @middle(), other.middle())
    ratio.distance_basics(other.middle(), y)
  }

  proof centers_line_up(self, other)
  @aligned(other, (a, b) => a.sub(b))
}

// Lines up the two points, and adds or subtracts the centers.
fn Ball.aligned(self, other: Ball, combine: fn(big.Integer, big.Integer) -> big.Integer) -> Ball {
  center = if @scale == other.scale {
    combine(@center, other.center)
  } else if @scale < other.scale {
    combine(@center.shl(other.scale - @scale), other.center)
  } else {
    combine(@center, other.center.shl(@scale - other.scale))
  }

  Ball {
    center: memory.fitted(center, @center, other.center),
    scale: max(@scale, other.scale),
    radius: @radius.add_up(other.radius),
  }
}

// If x is within r of a, and y is within s of b, then |xy - ab| <= |a|s + (|b| + s)r.
pub fn Ball.mul(self, other: Ball, bits: Size) -> Ball {
  claim every x: Ratio, y: Ratio {
    if @holds(x) and other.holds(y) { result.holds(x.times(y)) }
  }

  radius = @center_above().mul_up(other.radius).add_up(other.max_abs().mul_up(@radius))
  if radius is :huge { return unknown() }
  product = Ball { center: @center.mul(other.center), scale: @scale + other.scale, radius }
  proof ratio.dyadic_product(@center.value(), -@scale, other.center.value(), -other.scale)
  prove every x: Ratio, y: Ratio {
    if @holds(x) and other.holds(y) { product.holds(x.times(y)) }
  } by {
    product_error(x, y, @middle(), other.middle())
    ratio.same_distance(x.times(y), @middle().times(other.middle()), product.middle())
  }

  if product.scale <= bits { product } else { product.shortened(bits) }
}

pub fn Ball.div(self, divisor: Ball, bits: Size) -> Ball {
  require @scale <= bits
  claim every x: Ratio, y: Ratio {
    if is_big_right() and @holds(x) and divisor.holds(y) and y.top != 0 { result.holds(x.over(y)) }
  }

  radius = @quotient_radius(divisor)
  if radius is :huge { return unknown() }

  dividend = @center.shl(bits - @scale + divisor.scale)
  division = dividend.div_rem_truncated(divisor.center) else panic("the divisor excludes zero")
  spec quotient = division.quotient.value()
  proof remainder_is_within_last_place(self, divisor, quotient, division.remainder.value(), bits)
  proof center_can_move(radius, @middle().over(divisor.middle()), dyadic(quotient, -bits), bits)
  if division.remainder.is_zero() {
    return without_trailing_zeros(division.quotient, bits, radius)
  }

  Ball { center: division.quotient, scale: bits, radius: radius.add_up(last_place(bits)) }
}

// If x is within r of a, and y is within s of b, then |x/y - a/b| <= (r + |a/b|s) / (|b| - s).
fn Ball.quotient_radius(self, divisor: Ball) -> Magnitude {
  claim result is :huge or divisor.middle().top != 0
  claim every x: Ratio, y: Ratio {
    if @holds(x) and divisor.holds(y) and y.top != 0 {
      result.is_upper_bound(x.over(y).minus(@middle().over(divisor.middle())))
    }
  } by {
    if result is not :huge and divisor.holds(y) and y.top != 0 {
      divisor_is_beyond(divisor, y)
      quotient_error(x, y, @middle(), divisor.middle())
    }
  }

  largest_ratio = @center_above().div_up(divisor.center_below())
  least_divisor = divisor.center_below().sub_down(divisor.radius)
  @radius.add_up(largest_ratio.mul_up(divisor.radius)).div_up(least_divisor)
}

fn without_trailing_zeros(center: big.Integer, scale: Size, radius: Magnitude) -> Ball {
  claim every x: Ratio {
    if is_big_right() and radius.is_upper_bound(x.minus(dyadic(center.value(), -scale))) {
      result.holds(x)
    }
  } by {
    if is_big_right() {
      ratio.same_distance(x, result.middle(), dyadic(center.value(), -scale))
    }
  }

  zeros = center.magnitude.trailing_zeros() else return around_zero(radius)
  dropped = min(zeros, scale)
  proof if is_big_right() { zeros_can_go(center, scale, zeros, dropped) }
  Ball { center: center.shr(dropped), scale: scale - dropped, radius }
}

// Encloses the roots of those numbers in the ball that aren't negative.
// If x >= 0 is within r of a > 0, then |√x - √a| = |x - a| / (√x + √a) <= r / √a.
pub fn Ball.sqrt(self, bits: Size) -> Ball {
  require @scale <= bits
  claim every x: Ratio {
    if is_big_right() and @holds(x) { result.holds_root_of(x) }
  }

  if @center.negative or not @excludes_zero() { return around_zero(@max_abs().sqrt_up()) }
  root = @center.magnitude.shl(2 * bits - @scale).sqrt()
  error = @radius.div_up(magnitude.below(root, bits))
  radius = error.add_up(last_place(bits))
  spec rounded = dyadic(root.value(), -bits)
  prove every x: Ratio {
    if is_big_right() and @holds(x) and radius is not :huge {
      is_root_between(x, rounded.minus(radius.value()), rounded.plus(radius.value()))
    }
  } by {
    if is_big_right() and @holds(x) and radius is not :huge {
      root_is_within_last_place(self, root.value(), bits)
      ratio.product_is_within(
        error.value(),
        magnitude.below(root, bits).value(),
        error.value(),
        rounded,
      )
      ratio.sum_is_within(error.value(), dyadic(1, -bits), error.value(), last_place(bits).value())
      root_error(x, @middle(), rounded, dyadic(1, -bits), error.value(), radius.value())
    }
  }

  Ball { center: root.to_integer(), scale: bits, radius }
}
