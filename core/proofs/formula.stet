// Lemmas for the claims in formula.stet.

part of formula

// It's `is_same` under a name of this module's, so that the prover applies these lemmas by itself.
spec fn matches(x: Ratio, value: Ratio) -> Bool {
  opaque

  claim if x == value { result }

  x.is_same(value)
}

// In each lemma, x and y match a and b, which a graph may have stored in the other order.
proof fn sums_match(x: Ratio, y: Ratio, a: Ratio, b: Ratio) {
  about matches(x, a), matches(y, b), x.plus(y)
  claim if matches(x, a) and matches(y, b) {
    matches(x.plus(y), a.plus(b)) and a.plus(b) == b.plus(a)
  }
}

proof fn differences_match(x: Ratio, y: Ratio, a: Ratio, b: Ratio) {
  about matches(x, a), matches(y, b), x.minus(y)
  claim if matches(x, a) and matches(y, b) { matches(x.minus(y), a.minus(b)) }
}

proof fn products_match(x: Ratio, y: Ratio, a: Ratio, b: Ratio) {
  about matches(x, a), matches(y, b), x.times(y)
  claim if matches(x, a) and matches(y, b) {
    matches(x.times(y), a.times(b)) and a.times(b) == b.times(a)
  }
}

proof fn quotients_match(x: Ratio, y: Ratio, a: Ratio, b: Ratio) {
  about matches(x, a), matches(y, b), x.over(y)
  claim if matches(x, a) and matches(y, b) { matches(x.over(y), a.over(b)) }
}

proof fn roots_match(x: Ratio, z: Ratio, a: Ratio, root: Ratio) {
  about matches(x, a), z.is_root_of(x), root.is_root_of(a)
  claim if matches(x, a) and z.is_root_of(x) and root.is_root_of(a) { matches(z, root) }

  ratio.same_roots(x, z, a, root)
}
