// Lemmas for the claims in graph.stet.

part of graph

// What the identities need to know about the values of two operands and a result.
proof fn identities_hold(graph: Graph, values: [Ratio], a: Id, b: Id, c: Id) {
  spec is_known = graph.has_constants(values) and max(max(a, b), c) < values.size
  spec one = ratio.whole(1)
  claim if is_known {
    (x, y) = (values[a], values[b])
    (if x.top == 0 { y.is_same(x.plus(y)) and x.is_same(x.times(y)) })
      and (if y.top == 0 {
        x.is_same(x.plus(y)) and x.is_same(x.minus(y)) and y.is_same(x.times(y))
      })
      and (if values[c].top == 0 { values[c].is_same(x.minus(x)) })
      and (if x.is_same(one) { y.is_same(x.times(y)) })
      and (if y.is_same(one) { x.is_same(x.times(y)) })
  }

  claim if is_known
      and graph.op(a) is :fraction(p)
      and graph.op(b) is :fraction(q)
      and graph.nodes[c].op is :fraction(r) {
    (x, y, z) = (values[a], values[b], values[c])
    (if r.value().is_same(p.value().plus(q.value())) { z.is_same(x.plus(y)) })
      and (if r.value().is_same(p.value().minus(q.value())) { z.is_same(x.minus(y)) })
      and (if r.value().is_same(p.value().times(q.value())) { z.is_same(x.times(y)) })
      and (if r.value().times(r.value()).is_same(p.value()) { z.times(z).is_same(x) })
  }

  if is_known
      and graph.op(a) is :fraction(p)
      and graph.op(b) is :fraction(q)
      and graph.nodes[c].op is :fraction(r) {
    same_results(values[a], values[b], values[c], p.value(), q.value(), r.value())
  }
}

proof fn same_results(x: Ratio, y: Ratio, z: Ratio, p: Ratio, q: Ratio, r: Ratio) {
  require x.is_same(p), y.is_same(q), z.is_same(r)
  claim if r.is_same(p.plus(q)) { z.is_same(x.plus(y)) } by {
    same_through(z, r, p.plus(q), x.plus(y))
  }

  claim if r.is_same(p.minus(q)) { z.is_same(x.minus(y)) } by {
    same_through(z, r, p.minus(q), x.minus(y))
  }

  claim if r.is_same(p.times(q)) { z.is_same(x.times(y)) } by {
    same_through(z, r, p.times(q), x.times(y))
  }

  claim if r.times(r).is_same(p) { z.times(z).is_same(x) } by {
    same_through(z.times(z), r.times(r), p, x)
  }
}

proof fn same_through(a: Ratio, b: Ratio, c: Ratio, d: Ratio) {
  require a.is_same(b), b.is_same(c), c.is_same(d)
  claim a.is_same(d)
}
