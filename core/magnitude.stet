// Rough sizes: numbers that are never negative, with 31 significant bits and a very wide exponent.
//
// They hold error radii and separation bounds, which are far outside an F64's range. Each operation
// says which way it rounds, so that a bound stays a bound.

import big

const mantissa_bits = 31
const min_mantissa = 1 << 30
const max_mantissa = (1 << 31) - 1
const max_exponent = 1 << 60

type Mantissa = Int where min_mantissa <= it <= max_mantissa
type Exponent = Int where -max_exponent <= it <= max_exponent

// A mantissa and an exponent as they come out of an operation, before they're rounded.
type WideMantissa = Int where it >= 0
type WideExponent = Int where -(1 << 62) <= it <= 1 << 62

// `finite(m, e)` is m · 2^e. `huge` is an upper bound that says nothing: it stands for a real
// number of unknown size, so zero times `huge` is zero.
pub type Magnitude = zero | finite(Mantissa, Exponent) | huge

pub const one: Magnitude = :finite(min_mantissa, -30)

// Returns at least mantissa · 2^exponent.
pub fn round_up(mantissa: WideMantissa, exponent: WideExponent) -> Magnitude {
  if mantissa == 0 { return :zero }
  var excess = u64(mantissa).bit_width() - mantissa_bits
  var rounded = if excess > 0 { ((mantissa - 1) >> excess) + 1 } else { mantissa << -excess }
  if rounded > max_mantissa {
    rounded = min_mantissa
    excess += 1
  }

  if exponent + excess > max_exponent { return :huge }
  :finite(rounded, max(exponent + excess, -max_exponent))
}

// Returns at most mantissa · 2^exponent.
fn round_down(mantissa: WideMantissa, exponent: WideExponent) -> Magnitude {
  excess = u64(mantissa).bit_width() - mantissa_bits
  if mantissa == 0 or exponent + excess < -max_exponent { return :zero }
  rounded = if excess > 0 { mantissa >> excess } else { mantissa << -excess }
  :finite(rounded, min(exponent + excess, max_exponent))
}

// Returns the top 62 bits of n, and how many bits are below them.
fn leading_bits(n: big.Nat) -> (WideMantissa, Int) {
  dropped = max(n.bit_length() - 62, 0)
  (word, bit) = (dropped / 64, dropped % 64)
  low = n.limbs.get(word) else return (0, 0)
  high = if bit > 0 and word + 1 < n.limbs.size { n.limbs[word + 1] <<% (64 - bit) } else { 0 }
  (Int(high | (low >> bit)), dropped)
}

// Returns at least n / 2^scale.
pub fn above(n: big.Nat, scale: Size) -> Magnitude {
  (top, dropped) = leading_bits(n)
  round_up(top + Int(dropped > 0), dropped - scale)
}

// Returns at most n / 2^scale.
pub fn below(n: big.Nat, scale: Size) -> Magnitude {
  (top, dropped) = leading_bits(n)
  round_down(top, dropped - scale)
}

// Returns true only if this is certainly less than `other`, which `huge` never shows.
pub fn Magnitude.is_below(self, other: Magnitude) -> Bool {
  :finite(m2, e2) = other else return false
  match self {
    :zero => true
    :finite(m1, e1) => e1 < e2 or (e1 == e2 and m1 < m2)
    :huge => false
  }
}

pub fn Magnitude.add_up(self, other: Magnitude) -> Magnitude {
  :finite(m1, e1) = self else return if self is :zero { other } else { :huge }
  :finite(m2, e2) = other else return if other is :zero { self } else { :huge }
  if e1 >= e2 {
    round_up(m1 + shift_up(m2, e1 - e2), e1)
  } else {
    round_up(m2 + shift_up(m1, e2 - e1), e2)
  }
}

// Returns at most this minus `other`, or zero if `other` may be as large.
pub fn Magnitude.sub_down(self, other: Magnitude) -> Magnitude {
  :finite(m1, e1) = self else return :zero
  if not other.is_below(self) { return :zero }
  :finite(m2, e2) = other else return self
  round_down(m1 - shift_up(m2, e1 - e2), e1)
}

// Returns mantissa / 2^places, rounded up.
fn shift_up(mantissa: Mantissa, places: Int) -> Int {
  require places >= 0

  if places >= mantissa_bits { 1 } else { ((mantissa - 1) >> places) + 1 }
}

pub fn Magnitude.mul_up(self, other: Magnitude) -> Magnitude {
  if self is :zero or other is :zero { return :zero }
  :finite(m1, e1) = self else return :huge
  :finite(m2, e2) = other else return :huge
  round_up(m1 * m2, e1 + e2)
}

// `divisor` is a lower bound, so if it's zero then nothing is known about the quotient.
pub fn Magnitude.div_up(self, divisor: Magnitude) -> Magnitude {
  :finite(m2, e2) = divisor else return :huge
  :finite(m1, e1) = self else return self
  round_up((m1 << mantissa_bits).ceil_div(m2), e1 - e2 - mantissa_bits)
}

pub fn Magnitude.sqrt_up(self) -> Magnitude {
  :finite(mantissa, exponent) = self else return self

  // The exponent has to be even to be halved.
  places = 30 + exponent.floor_mod(2)
  round_up(((mantissa << places) - 1).isqrt() + 1, (exponent - places) / 2)
}

pub fn Magnitude.pow_up(self, power: Size) -> Magnitude {
  if power == 1 { return self }
  var product = one
  for bit in reverse 0..u64(power).bit_width() {
    product = product.mul_up(product)
    if (power >> bit) % 2 == 1 { product = product.mul_up(self) }
  }

  product
}

// Returns the least n such that this is below 2^n, or none for zero and `huge`.
pub fn Magnitude.bit_length(self) -> Int? {
  :finite(_, exponent) = self else return none
  exponent + mantissa_bits
}
