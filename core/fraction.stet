// Fractions whose parts fit in a machine word. An operation whose result doesn't fit returns none.

import ./ratio { Ratio }

pub type Numerator = Int where it > Int.min_value()
type Denominator = Int where it > 0

// It's in lowest terms, so that equal fractions are stored once.
pub type Fraction { pub readonly numerator: Numerator, pub readonly denominator: Denominator }

pub spec fn Fraction.value(self) -> Ratio { Ratio { top: @numerator, bottom: @denominator } }

spec fn Fraction.equals(self, top: Int, bottom: Int) -> Bool {
  @numerator * bottom == top * @denominator
}

pub fn whole(n: Numerator) -> Fraction { Fraction { numerator: n, denominator: 1 } }

fn narrowed(numerator: i128, denominator: i128) -> Fraction? {
  Fraction {
    numerator: try Numerator.of(try Int.of(numerator)),
    denominator: try Denominator.of(try Int.of(denominator)),
  }
}

// Most denominators are 1, which needs no search.
fn common_factor(n: Numerator, denominator: Denominator) -> Int {
  if denominator == 1 { 1 } else { n.gcd(denominator) }
}

pub fn Fraction.is_whole(self, n: Int) -> Bool { @numerator == n and @denominator == 1 }

pub fn Fraction.neg(self) -> Fraction { Fraction { ..self, numerator: -@numerator } }

pub fn Fraction.inverse(self) -> Fraction {
  require @numerator != 0
  claim result.equals(@denominator, @numerator)

  Fraction { numerator: @denominator * @numerator.sign(), denominator: @numerator.abs() }
}

pub fn Fraction.add(self, other: Fraction) -> Fraction? {
  claim if result is some(sum) {
    sum.equals(
      @numerator * other.denominator + other.numerator * @denominator,
      @denominator * other.denominator,
    )
  }

  shared = common_factor(@denominator, other.denominator)
  (left, right) = (@denominator / shared, other.denominator / shared)
  top = i128(@numerator) * right + i128(other.numerator) * left
  if shared == 1 { return narrowed(top, i128(left) * right) }

  // Only a factor that the denominators share can cancel.
  canceled = common_factor(Int(top % shared), shared)
  proof divides_through(Int(top), shared, canceled)
  proof divides_through(other.denominator, shared, canceled)
  prove @denominator == left * shared and other.denominator == right * shared
  narrowed(top / canceled, i128(left) * (other.denominator / canceled))
}

// What divides a divisor and its remainder also divides the dividend.
proof fn divides_through(n: Int, divisor: Int, factor: Int) {
  require divisor > 0, factor > 0, divisor % factor == 0, n % divisor % factor == 0
  claim n / factor * factor == n

  prove n == factor * (n / divisor * (divisor / factor) + n % divisor / factor)
}

pub fn Fraction.mul(self, other: Fraction) -> Fraction? {
  claim if result is some(product) {
    product.equals(@numerator * other.numerator, @denominator * other.denominator)
  }

  first = common_factor(@numerator, other.denominator)
  second = common_factor(other.numerator, @denominator)
  narrowed(
    i128(@numerator / first) * (other.numerator / second),
    i128(@denominator / second) * (other.denominator / first),
  )
}

// Returns none if the root isn't a fraction.
pub fn Fraction.sqrt(self) -> Fraction? {
  require @numerator >= 0
  claim if result is some(root) {
    root.numerator >= 0
      and @equals(root.numerator * root.numerator, root.denominator * root.denominator)
  }

  (top, bottom) = (@numerator.isqrt(), @denominator.isqrt())
  if top * top != @numerator or bottom * bottom != @denominator { return none }
  Fraction { numerator: top, denominator: bottom }
}
