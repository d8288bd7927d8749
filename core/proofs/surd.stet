// Lemmas for the claims in surd.stet.

part of surd

// Says that a / b is x / y.
spec fn is_proportion(a: Ratio, b: Ratio, x: Ratio, y: Ratio) -> Bool {
  opaque
  a.times(y).is_same(b.times(x))
}

// c and d are a and b, each times the factor.
proof fn proportion_scales(
  a: Ratio,
  b: Ratio,
  c: Ratio,
  d: Ratio,
  factor: Ratio,
  x: Ratio,
  y: Ratio,
) {
  about is_proportion(a, b, x, y), c.is_same(a.times(factor)), d.is_same(b.times(factor))
  spec is_scaled =
    is_proportion(a, b, x, y) and c.is_same(a.times(factor)) and d.is_same(b.times(factor))
  claim if is_scaled { is_proportion(c, d, x, y) }
  claim if is_scaled and d == ratio.whole(1) { c.times(y).is_same(x) }

  if not is_scaled { return }
  ratio.same_products(c, y, a.times(factor), y)
  ratio.same_products(a.times(y), factor, b.times(x), factor)
  ratio.same_is_transitive(c.times(y), a.times(factor).times(y), b.times(factor).times(x))
  ratio.same_is_transitive(c.times(y), b.times(factor).times(x), d.times(x))
}
