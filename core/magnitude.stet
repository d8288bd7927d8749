// Rough sizes: numbers that are never negative, with 31 significant bits and a very wide exponent.
//
// They hold error radii and separation bounds, which are far outside an F64's range. Each operation
// says which way it rounds, so that a bound stays a bound.

import big
import ./ratio { Ratio, dyadic }

part proofs/magnitude

const mantissa_bits = 31
const min_mantissa = 1 << 30
const max_mantissa = (1 << 31) - 1
const max_exponent = 1 << 60

type Mantissa = Int where min_mantissa <= it <= max_mantissa
type Exponent = Int where -max_exponent <= it <= max_exponent

// A mantissa and an exponent as they come out of an operation, before they're rounded.
type WideMantissa = Int where it >= 0
type WideExponent = Int where -(1 << 62) <= it <= 1 << 62

// `finite(m, e)` is m · 2^e. `huge` is an upper bound that says nothing: it stands for a real
// number of unknown size, so zero times `huge` is zero.
pub type Magnitude = zero | finite(Mantissa, Exponent) | huge

pub const one: Magnitude = :finite(min_mantissa, -30)

// It means nothing for `huge`.
pub spec fn Magnitude.value(self) -> Ratio {
  claim result.top >= 0

  if self is :finite(mantissa, exponent) { dyadic(mantissa, exponent) } else { ratio.whole(0) }
}

// Says that this is at least |x|.
pub spec fn Magnitude.is_upper_bound(self, x: Ratio) -> Bool {
  self is :huge or x.is_within(@value())
}

// Says that this is at most |x|.
pub spec fn Magnitude.is_lower_bound(self, x: Ratio) -> Bool {
  self is not :huge and @value().is_within(x)
}

// Returns at least mantissa · 2^exponent.
pub fn round_up(mantissa: WideMantissa, exponent: WideExponent) -> Magnitude {
  claim result.is_upper_bound(dyadic(mantissa, exponent))

  if mantissa == 0 { return :zero }
  var excess = u64(mantissa).bit_width() - mantissa_bits
  var rounded = if excess > 0 { ((mantissa - 1) >> excess) + 1 } else { mantissa << -excess }
  if rounded > max_mantissa {
    rounded = min_mantissa
    excess += 1
  }

  if exponent + excess > max_exponent { return :huge }
  proof ratio.dyadic_order(mantissa, exponent, rounded, exponent + excess)
  proof ratio.dyadic_order(
    rounded,
    exponent + excess,
    rounded,
    max(exponent + excess, -max_exponent),
  )
  :finite(rounded, max(exponent + excess, -max_exponent))
}

// Returns at most mantissa · 2^exponent.
fn round_down(mantissa: WideMantissa, exponent: WideExponent) -> Magnitude {
  claim result.is_lower_bound(dyadic(mantissa, exponent))

  excess = u64(mantissa).bit_width() - mantissa_bits
  if mantissa == 0 or exponent + excess < -max_exponent { return :zero }
  rounded = if excess > 0 { mantissa >> excess } else { mantissa << -excess }
  proof ratio.dyadic_order(rounded, exponent + excess, mantissa, exponent)
  proof ratio.dyadic_order(
    rounded,
    min(exponent + excess, max_exponent),
    rounded,
    exponent + excess,
  )
  :finite(rounded, min(exponent + excess, max_exponent))
}

// Returns the top 62 bits of n, and how many bits are below them.
fn leading_bits(n: big.Nat) -> (WideMantissa, Int) {
  claim 0 <= result.1 <= 1 << 54 and result.0 < 1 << 62
  claim result.0 * (1 << result.1) <= n.value() < (result.0 + 1) * (1 << result.1)

  dropped = max(n.bit_length() - 62, 0)
  proof ratio.big_power_is_shift(dropped + 62)
  proof big.power_of_two_is_monotonic(n.bit_length(), dropped + 62)
  (word, bit) = (dropped / 64, dropped % 64)
  low = n.limbs.get(word) else return (0, 0)
  high = if bit > 0 and word + 1 < n.limbs.size { n.limbs[word + 1] <<% (64 - bit) } else { 0 }
  proof top_limbs_hold_the_rest(n, dropped)
  proof limbs_join(low, n.limbs.get(word + 1) else 0, bit)
  (Int(high | (low >> bit)), dropped)
}

// Returns at least n / 2^scale.
pub fn above(n: big.Nat, scale: Size) -> Magnitude {
  claim result.is_upper_bound(dyadic(n.value(), -scale))

  (top, dropped) = leading_bits(n)
  proof ratio.dyadic_order(n.value(), -scale, top + Int(dropped > 0), dropped - scale)
  round_up(top + Int(dropped > 0), dropped - scale)
}

// Returns at most n / 2^scale.
pub fn below(n: big.Nat, scale: Size) -> Magnitude {
  claim result.is_lower_bound(dyadic(n.value(), -scale))

  (top, dropped) = leading_bits(n)
  proof ratio.dyadic_order(top, dropped - scale, n.value(), -scale)
  round_down(top, dropped - scale)
}

// Returns true only if this is certainly less than `other`, which `huge` never shows.
pub fn Magnitude.is_below(self, other: Magnitude) -> Bool {
  claim result
    == (self is not :huge and other is not :huge and not other.value().is_within(@value()))

  :finite(m2, e2) = other else return false
  proof if self is :finite(m1, e1) { order_is_by_exponent(m2, e2, m1, e1) }
  match self {
    :zero => true
    :finite(m1, e1) => e1 < e2 or (e1 == e2 and m1 < m2)
    :huge => false
  }
}

pub fn Magnitude.add_up(self, other: Magnitude) -> Magnitude {
  claim if self is :huge or other is :huge { result is :huge }
  claim result.is_upper_bound(@value().plus(other.value()))
  claim every x: Ratio, y: Ratio {
    if @is_upper_bound(x) and other.is_upper_bound(y) { result.is_upper_bound(x.plus(y)) }
  } by {
    if x.is_within(@value()) and y.is_within(other.value()) {
      ratio.sum_is_within(x, y, @value(), other.value())
    }
  }

  :finite(m1, e1) = self else return if self is :zero { other } else { :huge }
  :finite(m2, e2) = other else return if other is :zero { self } else { :huge }
  if e1 >= e2 {
    proof aligned_sum(m1, e1, m2, e2)
    round_up(m1 + shift_up(m2, e1 - e2), e1)
  } else {
    proof aligned_sum(m2, e2, m1, e1)
    round_up(m2 + shift_up(m1, e2 - e1), e2)
  }
}

// Returns at most this minus `other`, or zero if `other` may be as large.
pub fn Magnitude.sub_down(self, other: Magnitude) -> Magnitude {
  claim result is :zero
    or (other.is_below(self) and result.is_lower_bound(@value().minus(other.value())))

  :finite(m1, e1) = self else return :zero
  if not other.is_below(self) { return :zero }
  :finite(m2, e2) = other else return self
  proof aligned_difference(m1, e1, m2, e2)
  round_down(m1 - shift_up(m2, e1 - e2), e1)
}

// Returns mantissa / 2^places, rounded up.
fn shift_up(mantissa: Mantissa, places: Int) -> Int {
  require places >= 0
  claim 0 < result <= mantissa <= result * (1 << places)

  if places >= mantissa_bits { 1 } else { ((mantissa - 1) >> places) + 1 }
}

pub fn Magnitude.mul_up(self, other: Magnitude) -> Magnitude {
  claim every x: Ratio, y: Ratio {
    if @is_upper_bound(x) and other.is_upper_bound(y) { result.is_upper_bound(x.times(y)) }
  } by {
    if x.is_within(@value()) and y.is_within(other.value()) {
      ratio.product_is_within(x, y, @value(), other.value())
    }
  }

  if self is :zero or other is :zero { return :zero }
  :finite(m1, e1) = self else return :huge
  :finite(m2, e2) = other else return :huge
  proof ratio.dyadic_product(m1, e1, m2, e2)
  round_up(m1 * m2, e1 + e2)
}

// `divisor` is a lower bound, so if it's zero then nothing is known about the quotient.
pub fn Magnitude.div_up(self, divisor: Magnitude) -> Magnitude {
  claim result is :huge
    or (self is not :huge
      and divisor is :finite(_, _)
      and @value().is_within(result.value().times(divisor.value())))

  claim every x: Ratio, y: Ratio {
    if @is_upper_bound(x) and divisor.is_lower_bound(y) and y.top != 0 {
      result.is_upper_bound(x.over(y))
    }
  } by {
    if divisor.is_lower_bound(y) and y.top != 0 {
      ratio.product_is_within(result.value(), divisor.value(), result.value(), y)
      ratio.quotient_is_within(x, y, result.value())
    }
  }

  :finite(m2, e2) = divisor else return :huge
  :finite(m1, e1) = self else return self
  (quotient, exponent) = ((m1 << mantissa_bits).ceil_div(m2), e1 - e2 - mantissa_bits)
  rounded = round_up(quotient, exponent)
  proof if rounded is not :huge {
    ratio.dyadic_order(m1, e1, quotient * m2, exponent + e2)
    ratio.dyadic_product(quotient, exponent, m2, e2)
    ratio.product_is_within(
      dyadic(quotient, exponent),
      divisor.value(),
      rounded.value(),
      divisor.value(),
    )
  }

  rounded
}

pub fn Magnitude.sqrt_up(self) -> Magnitude {
  claim result is :huge
    or (self is not :huge and @value().is_within(result.value().times(result.value())))

  :finite(mantissa, exponent) = self else return self

  // The exponent has to be even to be halved.
  places = 30 + exponent.floor_mod(2)
  (root, half) = (((mantissa << places) - 1).isqrt() + 1, (exponent - places) / 2)
  rounded = round_up(root, half)
  proof if rounded is not :huge {
    ratio.dyadic_order(mantissa, exponent, root * root, half + half)
    ratio.dyadic_product(root, half, root, half)
    ratio.product_is_within(
      dyadic(root, half),
      dyadic(root, half),
      rounded.value(),
      rounded.value(),
    )
  }

  rounded
}

pub fn Magnitude.pow_up(self, power: Size) -> Magnitude {
  claim every x: Ratio {
    if @is_upper_bound(x) { result.is_upper_bound(x.power(power)) }
  }

  if power == 1 { return self }
  var product = one
  for bit in reverse 0..u64(power).bit_width() {
    invariant every x: Ratio {
      if @is_upper_bound(x) { product.is_upper_bound(x.power(power >> bit)) }
    }

    spec done = power >> (bit + 1)
    prove power >> bit == 2 * done + (power >> bit) % 2
    prove every x: Ratio {
      x.power(done).times(x.power(done)) == x.power(2 * done)
        and x.power(2 * done).times(x) == x.power(2 * done + 1)
    } by {
      ratio.powers_multiply(x, done, done)
      ratio.powers_multiply(x, 2 * done, 1)
    }

    product = product.mul_up(product)
    if (power >> bit) % 2 == 1 { product = product.mul_up(self) }
  }

  product
}

// Returns the least n such that this is below 2^n, or none for zero and `huge`.
pub fn Magnitude.bit_length(self) -> Int? {
  :finite(_, exponent) = self else return none
  exponent + mantissa_bits
}
