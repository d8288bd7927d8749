// Exact fractions of any size, for claims to speak of. Nothing here is ever run.
//
// The prover has no real numbers, so a claim that a bound holds is made of every fraction.

import big

// It needn't be in lowest terms, so compare two with `is_same`.
pub spec data Ratio { top: Int, bottom: Int } where bottom > 0

pub spec fn whole(n: Int) -> Ratio { Ratio { top: n, bottom: 1 } }

// Returns n · 2^exponent.
pub spec fn dyadic(n: Int, exponent: Int) -> Ratio {
  opaque

  claim (result.top > 0) == (n > 0) and (result.top < 0) == (n < 0)

  if exponent >= 0 { whole(n * (1 << exponent)) } else { Ratio { top: n, bottom: 1 << -exponent } }
}

pub spec fn Ratio.plus(self, other: Ratio) -> Ratio {
  opaque

  claim if @top >= 0 and other.top >= 0 { result.top >= 0 }

  Ratio { top: @top * other.bottom + other.top * @bottom, bottom: @bottom * other.bottom }
}

pub spec fn Ratio.minus(self, other: Ratio) -> Ratio {
  opaque
  Ratio { top: @top * other.bottom - other.top * @bottom, bottom: @bottom * other.bottom }
}

pub spec fn Ratio.times(self, other: Ratio) -> Ratio {
  opaque

  claim if @top >= 0 and other.top >= 0 { result.top >= 0 }
  claim (result.top == 0) == (@top == 0 or other.top == 0)

  Ratio { top: @top * other.top, bottom: @bottom * other.bottom }
}

// A quotient by zero has no meaning, so each claim about one rules that out.
pub spec fn Ratio.over(self, divisor: Ratio) -> Ratio {
  opaque
  if divisor.top == 0 { return divisor }
  top = @top * divisor.bottom
  Ratio { top: if divisor.top > 0 { top } else { -top }, bottom: @bottom * size(divisor.top) }
}

pub spec fn Ratio.power(self, n: Int) -> Ratio {
  opaque
  Ratio { top: @top.power(n), bottom: @bottom.power(n) }
}

spec fn size(n: Int) -> Int { max(n, -n) }

// Says that |self| <= |other|.
pub spec fn Ratio.is_within(self, other: Ratio) -> Bool {
  opaque
  size(@top) * other.bottom <= size(other.top) * @bottom
}

pub spec fn Ratio.is_same(self, other: Ratio) -> Bool {
  opaque
  @top * other.bottom == other.top * @bottom
}

pub spec fn Ratio.is_root_of(self, square: Ratio) -> Bool {
  opaque
  @top >= 0 and @times(self).is_same(square)
}

// The laws of sizes. The prover applies those with an `about` by itself.

pub proof fn within_is_transitive(a: Ratio, b: Ratio, c: Ratio) {
  about a.is_within(b), b.is_within(c)
  claim if a.is_within(b) and b.is_within(c) { a.is_within(c) }
}

pub proof fn same_is_within(a: Ratio, b: Ratio) {
  about a.is_same(b)
  claim if a.is_same(b) { a.is_within(b) and b.is_within(a) }
}

pub proof fn zero_is_least(a: Ratio, b: Ratio) {
  about a.is_within(b)
  claim if a.top == 0 or a == b { a.is_within(b) }
  claim if b.top == 0 and a.is_within(b) { a.top == 0 }
}

pub proof fn sum_basics(a: Ratio, b: Ratio, c: Ratio) {
  claim if a.top >= 0 and b.top >= 0 { a.is_within(a.plus(b)) }
  claim a.plus(b).plus(c).is_same(a.plus(c.plus(b)))
  claim a.plus(b).times(c).is_same(a.times(c).plus(b.times(c)))
}

pub proof fn difference_basics(a: Ratio, b: Ratio, c: Ratio) {
  claim if b.top >= 0 and a.minus(b).top > 0 { b.is_within(a) and a.minus(b).is_within(a) }
  claim a.minus(b).times(c).is_same(a.times(c).minus(b.times(c)))
}

pub proof fn sum_is_within(x: Ratio, y: Ratio, a: Ratio, b: Ratio) {
  require x.is_within(a), y.is_within(b), a.top >= 0, b.top >= 0
  claim x.plus(y).is_within(a.plus(b))

  sums_keep_order(x, y, a, b)
  sums_keep_order(x.negated(), y.negated(), a, b)
}

// If |x| >= a and |y| <= b <= a, then |x + y| >= a - b.
pub proof fn sum_is_beyond(x: Ratio, y: Ratio, a: Ratio, b: Ratio) {
  require a.is_within(x), y.is_within(b), b.is_within(a), a.top >= 0, b.top >= 0
  claim a.minus(b).is_within(x.plus(y)) and a.minus(b).is_within(x.minus(y))

  larger = Ratio { top: size(x.top), bottom: x.bottom }
  sums_keep_order(a, b.negated(), larger, y)
  sums_keep_order(a, b.negated(), larger, y.negated())
}

pub proof fn product_is_within(x: Ratio, y: Ratio, a: Ratio, b: Ratio) {
  require x.is_within(a), y.is_within(b)
  claim x.times(y).is_within(a.times(b))

  product_grows(
    size(x.top) * a.bottom,
    size(y.top) * b.bottom,
    size(a.top) * x.bottom,
    size(b.top) * y.bottom,
  )
  prove size(x.top * y.top) == size(x.top) * size(y.top)
  prove size(a.top * b.top) == size(a.top) * size(b.top)
}

spec fn Ratio.negated(self) -> Ratio { Ratio { top: -@top, bottom: @bottom } }
spec fn Ratio.is_at_most(self, other: Ratio) -> Bool { @top * other.bottom <= other.top * @bottom }

proof fn sums_keep_order(x: Ratio, y: Ratio, a: Ratio, b: Ratio) {
  require x.is_at_most(a), y.is_at_most(b)
  claim x.plus(y).is_at_most(a.plus(b))
}

pub proof fn quotient_is_within(x: Ratio, y: Ratio, limit: Ratio) {
  require y.top != 0
  claim x.over(y).is_within(limit) == x.is_within(limit.times(y))
  claim x.over(y).times(y).is_same(x) and (x.over(y).top == 0) == (x.top == 0)
}

pub proof fn powers_multiply(x: Ratio, m: Int, n: Int) {
  require m >= 0, n >= 0
  claim x.power(m).times(x.power(n)) == x.power(m + n)
  claim x.power(0) == whole(1) and x.power(1) == x

  power_of_sum(x.top, m, n)
  power_of_sum(x.bottom, m, n)
}

// The laws of distances.

pub proof fn distance_basics(x: Ratio, y: Ratio) {
  claim (x.minus(y).top == 0) == x.is_same(y)
  claim x.minus(y).is_within(y.minus(x))
  claim x.is_same(y.plus(x.minus(y)))
  claim if y.top == 0 { x.minus(y).is_same(x) }
}

// A number that's closer to c than zero is has the sign of c.
pub proof fn near_keeps_sign(x: Ratio, c: Ratio) {
  claim c.is_within(x.minus(c)) or (c.top > 0 and x.top > 0) or (c.top < 0 and x.top < 0)
}

pub proof fn same_distance(x: Ratio, a: Ratio, b: Ratio) {
  require a.is_same(b)
  claim x.minus(a).is_same(x.minus(b)) and a.minus(x).is_same(b.minus(x))
}

pub proof fn distances_add(x: Ratio, y: Ratio, z: Ratio) {
  claim x.minus(z).is_same(x.minus(y).plus(y.minus(z)))
}

pub proof fn distance_of_sums(x: Ratio, y: Ratio, a: Ratio, b: Ratio) {
  claim x.plus(y).minus(a.plus(b)).is_same(x.minus(a).plus(y.minus(b)))
  claim x.minus(y).minus(a.minus(b)).is_same(x.minus(a).plus(b.minus(y)))
}

pub proof fn distance_of_products(x: Ratio, y: Ratio, factor: Ratio) {
  claim factor.times(x).minus(factor.times(y)).is_same(factor.times(x.minus(y)))
  claim factor.times(x) == x.times(factor) and factor.times(y) == y.times(factor)
}

pub proof fn distance_of_quotient(x: Ratio, y: Ratio, z: Ratio) {
  require y.top != 0
  claim x.over(y).minus(z).is_same(x.minus(z.times(y)).over(y))
  claim x.over(y).times(y).is_same(x)
}

// The laws of n · 2^exponent.

pub proof fn dyadic_size(n: Int, exponent: Int) {
  claim dyadic(n, exponent).is_within(dyadic(max(n, -n), exponent))
  claim dyadic(max(n, -n), exponent).is_within(dyadic(n, exponent))
}

// Lines up two numbers at an exponent that's above neither of theirs.
pub proof fn dyadic_aligned(m: Int, e: Int, n: Int, f: Int, low: Int) {
  require low <= e, low <= f

  spec left = m * (1 << (e - low))
  spec right = n * (1 << (f - low))
  claim dyadic(m, e).plus(dyadic(n, f)).is_same(dyadic(left + right, low))
  claim dyadic(m, e).minus(dyadic(n, f)).is_same(dyadic(left - right, low))

  dyadic_shift(m, e, e - low)
  dyadic_shift(n, f, f - low)
  same_sums(dyadic(left, low), dyadic(right, low), dyadic(m, e), dyadic(n, f))
  dyadic_sum(left, right, low)
  same_is_transitive(
    dyadic(m, e).plus(dyadic(n, f)),
    dyadic(left, low).plus(dyadic(right, low)),
    dyadic(left + right, low),
  )
}

pub proof fn same_sums(x: Ratio, y: Ratio, a: Ratio, b: Ratio) {
  require x.is_same(a), y.is_same(b)
  claim a.plus(b).is_same(x.plus(y)) and a.minus(b).is_same(x.minus(y))
}

pub proof fn same_products(x: Ratio, y: Ratio, a: Ratio, b: Ratio) {
  require x.is_same(a), y.is_same(b)
  claim x.times(y).is_same(a.times(b))
}

pub proof fn same_is_transitive(a: Ratio, b: Ratio, c: Ratio) {
  require a.is_same(b), b.is_same(c)
  claim a.is_same(c)
}

pub proof fn same_roots(x: Ratio, z: Ratio, a: Ratio, root: Ratio) {
  spec is_given = x.is_same(a) and z.is_root_of(x) and root.is_root_of(a)
  claim if is_given { z.is_same(root) }

  if is_given {
    same_is_transitive(z.times(z), x, a)
    squares_differ(z.top * root.bottom, root.top * z.bottom)
  }
}

proof fn squares_differ(m: Int, n: Int) {
  require m >= 0, n >= 0
  claim m == n or m * m != n * n
}

// `big` states its claims with a power of its own.
pub proof fn big_power_is_shift(n: Int) {
  require n >= 0
  claim big.power(2, n) == 1 << n
}

pub proof fn dyadic_shift(n: Int, exponent: Int, places: Int) {
  require places >= 0
  claim dyadic(n * (1 << places), exponent - places).is_same(dyadic(n, exponent))
}

// Lines up two numbers at the lower exponent.
pub proof fn dyadic_order(m: Int, e: Int, n: Int, f: Int) {
  require m >= 0, n >= 0
  claim dyadic(m, e).is_within(dyadic(n, f))
    == if e >= f { m * (1 << (e - f)) <= n } else { m <= n * (1 << (f - e)) }

  if e >= f {
    dyadic_shift(m, e, e - f)
    same_exponent_order(m * (1 << (e - f)), n, f)
  } else {
    dyadic_shift(n, f, f - e)
    same_exponent_order(m, n * (1 << (f - e)), e)
  }
}

proof fn same_exponent_order(m: Int, n: Int, exponent: Int) {
  require m >= 0, n >= 0
  claim dyadic(m, exponent).is_within(dyadic(n, exponent)) == (m <= n)
}

pub proof fn dyadic_sum(m: Int, n: Int, exponent: Int) {
  claim dyadic(m, exponent).plus(dyadic(n, exponent)).is_same(dyadic(m + n, exponent))
  claim dyadic(m, exponent).minus(dyadic(n, exponent)).is_same(dyadic(m - n, exponent))
}

pub proof fn dyadic_product(m: Int, e: Int, n: Int, f: Int) {
  claim dyadic(m, e).times(dyadic(n, f)).is_same(dyadic(m * n, e + f))

  if (e >= 0) == (f >= 0) {
    shift_of_sum(size(e), size(f))
  } else {
    shift_of_sum(min(size(e), size(f)), size(e + f))
  }
}
