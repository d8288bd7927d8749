// Fractions whose parts fit in a machine word. An operation whose result doesn't fit returns none.

pub type Numerator = Int where it > Int.min_value()
type Denominator = Int where it > 0

// It's in lowest terms, so that equal fractions are stored once.
pub type Fraction { pub readonly numerator: Numerator, pub readonly denominator: Denominator }

pub fn whole(n: Numerator) -> Fraction { Fraction { numerator: n, denominator: 1 } }

fn narrowed(numerator: i128, denominator: i128) -> Fraction? {
  Fraction {
    numerator: try Numerator.of(try Int.of(numerator)),
    denominator: try Denominator.of(try Int.of(denominator)),
  }
}

// Most denominators are 1, which needs no search.
fn common_factor(n: Numerator, denominator: Denominator) -> Int {
  if denominator == 1 { 1 } else { n.gcd(denominator) }
}

pub fn Fraction.is_whole(self, n: Int) -> Bool { @numerator == n and @denominator == 1 }

pub fn Fraction.neg(self) -> Fraction { Fraction { ..self, numerator: -@numerator } }

pub fn Fraction.inverse(self) -> Fraction {
  require @numerator != 0

  Fraction { numerator: @denominator * @numerator.sign(), denominator: @numerator.abs() }
}

pub fn Fraction.add(self, other: Fraction) -> Fraction? {
  shared = common_factor(@denominator, other.denominator)
  (left, right) = (@denominator / shared, other.denominator / shared)
  sum = i128(@numerator) * right + i128(other.numerator) * left
  if shared == 1 { return narrowed(sum, i128(left) * right) }

  // Only a factor that the denominators share can cancel.
  canceled = common_factor(Int(sum % shared), shared)
  narrowed(sum / canceled, i128(left) * (other.denominator / canceled))
}

pub fn Fraction.mul(self, other: Fraction) -> Fraction? {
  first = common_factor(@numerator, other.denominator)
  second = common_factor(other.numerator, @denominator)
  narrowed(
    i128(@numerator / first) * (other.numerator / second),
    i128(@denominator / second) * (other.denominator / first),
  )
}

// Returns none if the root isn't a fraction.
pub fn Fraction.sqrt(self) -> Fraction? {
  require @numerator >= 0

  (top, bottom) = (@numerator.isqrt(), @denominator.isqrt())
  if top * top != @numerator or bottom * bottom != @denominator { return none }
  Fraction { numerator: top, denominator: bottom }
}
