// Lemmas for the claims in tower.stet.

part of tower

spec fn is_integer(x: Ratio, n: Int) -> Bool {
  opaque
  x.is_same(ratio.whole(n))
}

proof fn only_one_root(x: Ratio, square: Ratio, n: Int) {
  claim if x.is_root_of(square) and n > 0 and is_integer(square, n * n) { is_integer(x, n) }

  if x.is_root_of(square) and n > 0 and is_integer(square, n * n) {
    ratio.same_is_transitive(x.times(x), square, ratio.whole(n * n))
  }
}

proof fn integer_products(x: Ratio, y: Ratio, z: Ratio, m: Int, n: Int) {
  about is_integer(x, m), is_integer(y, n), z.is_same(x.times(y))
  claim if is_integer(x, m) and is_integer(y, n) and z.is_same(x.times(y)) { is_integer(z, m * n) }

  if is_integer(x, m) and is_integer(y, n) and z.is_same(x.times(y)) {
    ratio.same_is_transitive(z, x.times(y), ratio.whole(m).times(ratio.whole(n)))
  }
}

proof fn integer_sums(x: Ratio, y: Ratio, z: Ratio, m: Int, n: Int) {
  about is_integer(x, m), is_integer(y, n), z.is_same(x.plus(y))
  claim if is_integer(x, m) and is_integer(y, n) and z.is_same(x.plus(y)) { is_integer(z, m + n) }
}

proof fn integer_quotients(x: Ratio, y: Ratio, z: Ratio, m: Int) {
  about is_integer(x, m), z.times(y).is_same(x)
  claim if is_integer(x, m) and y.bottom == 1 and y.top > 0 and z.times(y).is_same(x) {
    z.is_same(Ratio { top: m, bottom: y.top })
  }
}
