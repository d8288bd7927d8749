// Lemmas for the claims in simplifier.stet.

part of simplifier

// It's `is_same` under a name of this module's, so that the prover applies these lemmas by itself.
pub spec fn agrees(x: Ratio, value: Ratio) -> Bool {
  opaque
  x.is_same(value)
}

// In each lemma, z is worked out from x and y, which agree with a and b.
proof fn copies_agree(x: Ratio, z: Ratio, a: Ratio) {
  about agrees(x, a), z.is_same(x)
  claim if agrees(x, a) and z.is_same(x) { agrees(z, a) }
}

proof fn sums_agree(x: Ratio, y: Ratio, z: Ratio, a: Ratio, b: Ratio) {
  about agrees(x, a), agrees(y, b), z.is_same(x.plus(y))
  spec is_given = agrees(x, a) and agrees(y, b) and z.is_same(x.plus(y))
  claim if is_given { agrees(z, a.plus(b)) }
}

proof fn differences_agree(x: Ratio, y: Ratio, z: Ratio, a: Ratio, b: Ratio) {
  about agrees(x, a), agrees(y, b), z.is_same(x.minus(y))
  spec is_given = agrees(x, a) and agrees(y, b) and z.is_same(x.minus(y))
  claim if is_given { agrees(z, a.minus(b)) }
}

proof fn products_agree(x: Ratio, y: Ratio, z: Ratio, a: Ratio, b: Ratio) {
  about agrees(x, a), agrees(y, b), z.is_same(x.times(y))
  spec is_given = agrees(x, a) and agrees(y, b) and z.is_same(x.times(y))
  claim if is_given { agrees(z, a.times(b)) }
}

proof fn quotients_agree(x: Ratio, y: Ratio, z: Ratio, a: Ratio, b: Ratio) {
  about agrees(x, a), agrees(y, b), z.times(y).is_same(x)
  spec is_given = agrees(x, a) and agrees(y, b) and z.times(y).is_same(x) and b.top != 0
  claim if is_given { agrees(z, a.over(b)) }

  if is_given {
    ratio.same_products(z, y, z, b)
    ratio.same_is_transitive(z.times(b), x, a)
  }
}

proof fn roots_agree(x: Ratio, z: Ratio, a: Ratio, root: Ratio) {
  about agrees(x, a), z.is_root_of(x), root.is_root_of(a)
  claim if agrees(x, a) and z.is_root_of(x) and root.is_root_of(a) { agrees(z, root) }

  ratio.same_roots(x, z, a, root)
}
