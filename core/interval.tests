import ./graph { Graph }
import ./model { Model, Value }
import ./samples

fn holds(exact: Model, found: Interval, x: Value) -> Bool {
  if found == whole_line { return true }
  exact.compare(model.float(found.low), x) <= 0 and exact.compare(x, model.float(found.high)) <= 0
}

fn check_ends(a: Interval, b: Interval) {
  var exact = Model.new()
  for x in [a.low, a.high].map(end => model.float(end)) {
    if exact.sqrt(x) is some(root) { expect holds(exact, a.sqrt(), root) }
    for y in [b.low, b.high].map(end => model.float(end)) {
      expect holds(exact, a.add(b), exact.add(x, y))
      expect holds(exact, a.sub(b), exact.sub(x, y))
      expect holds(exact, a.mul(b), exact.mul(x, y))
      if exact.div(x, y) is some(quotient) { expect holds(exact, a.div(b), quotient) }
    }
  }
}

fn between(a: F64, b: F64) -> Interval { Interval { low: min(a, b), high: max(a, b) } }

test "results are enclosed" (a: F64, b: F64, c: F64, d: F64) {
  if [a, b, c, d].all(end => end.is_finite()) { check_ends(between(a, b), between(c, d)) }
}

test "results are enclosed where floats overflow and underflow" {
  edges = [0.0, 5e-324, -tiny, 1e-200, -0.1, 3.0, 1e200, F64.max_value(), -F64.max_value()]
  a = each(edges)
  for b in edges { check_ends(between(a, a), between(b, b)) }
}

test "an interval is only a few units wide, unless a float overflows" (x: F64) {
  if not (x.abs() < 1e308) { return }
  expect around(x).high - around(x).low <= 4.0 * (x.abs() * F64.epsilon() + tiny)
}

test "nothing is known after an overflow, or a division by what may be zero" {
  zero = Interval { low: 0.0, high: 0.0 }
  expect whole_line.mul(zero) == whole_line and whole_line.sub(whole_line) == whole_line
  expect whole_line.sqrt() == whole_line and whole_line.div(around(2.0)) == whole_line
  expect around(1.0).div(between(-1.0, 1.0)) == whole_line and zero.div(zero) == whole_line
}

test "a node's interval holds its exact value" (seed: u64) {
  sample = samples.generate(seed)
  var graph = Graph.new()
  for at, id in sample.build(edit graph) {
    expect holds(sample.model, graph.interval(id), sample.values[at])
  }
}

test "a fraction's interval allows for rounding its parts" (top: Int, bottom: Int) {
  exact = Model.new()
  value = exact.div(model.integer(top), model.integer(bottom)) else return
  var graph = Graph.new()
  id = graph.div(graph.integer(top), graph.integer(bottom))
  expect holds(exact, graph.interval(id), value)
}
