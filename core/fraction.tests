import big { Integer }

fn ratio(top: Numerator, bottom: Denominator) -> Fraction {
  whole(top).mul(whole(bottom).inverse()) else panic("canceling can't overflow")
}

// Reduces top / bottom with big integers.
fn reduced(top: Integer, bottom: Integer) -> Fraction? {
  common = top.magnitude.gcd(bottom.magnitude).to_integer()
  numerator = try (try top.div_rem_truncated(common)).quotient.to_int()
  denominator = try (try bottom.div_rem_truncated(common)).quotient.to_int()
  Fraction { numerator: try Numerator.of(numerator), denominator }
}

fn product(a: Int, b: Int) -> Integer { Integer.from_int(a).mul_int(b) }

fn check_arithmetic(a: Numerator, b: Denominator, c: Numerator, d: Denominator) {
  expect ratio(a, b).add(ratio(c, d)) == reduced(product(a, d).add(product(c, b)), product(b, d))
  expect ratio(a, b).mul(ratio(c, d)) == reduced(product(a, c), product(b, d))
}

test "results are exact and in lowest terms, or too large" (
  a: Numerator,
  b: Denominator,
  c: Numerator,
  d: Denominator,
) {
  check_arithmetic(a, b, c, d)
}

test "all small fractions" {
  for a in -6..=6 {
    for b in 1..=6 {
      for c in -6..=6 {
        for d in 1..=6 { check_arithmetic(a, b, c, d) }
      }
    }
  }
}

test "the largest parts" {
  most = Int.max_value()
  check_arithmetic(each(most, -most, -1), each(1, most - 1, most), each(most, -most), each(1, most))
}

test "inverses and roots" {
  expect ratio(-2, 3).inverse() == ratio(-3, 2)
  expect ratio(18, 8).sqrt() == ratio(3, 2) and whole(0).sqrt() == whole(0)
  expect ratio(4, 3).sqrt() is none and whole(Int.max_value()).sqrt() is none
}
