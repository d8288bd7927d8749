import big { Integer }
import random
import ./close_calls
import ./model { Model, Value }
import ./samples

const ample_room = 1 << 30

// Says whether |x| · bound >= 1, as it must be for any x but zero.
fn is_separated(exact: Model, x: Value, found: Magnitude) -> Bool {
  :finite(mantissa, exponent) = found else return false

  // A bound can have a million bits, which is slow in the model, and a smaller one usually does.
  if exponent > 2000 and is_separated(exact, x, :finite(mantissa, 2000)) { return true }
  scaled = exact.mul(exact.abs(x), model.dyadic(Integer.from_int(mantissa), exponent))
  exact.compare(scaled, model.integer(1)) >= 0
}

fn bound_bits(graph: Graph, id: Id) -> Int {
  bound(graph, id, ample_room).bit_length() else panic("it's finite")
}

test "no value but zero is inside its bound" (seed: u64) {
  sample = samples.generate(seed)
  var graph = Graph.new()
  ids = sample.build(edit graph)
  last = ids.size - 1
  for at, id in ids {
    difference = sample.model.sub(sample.values[at], sample.values[last])
    for (node, value) in [(id, sample.values[at]), (graph.sub(id, ids[last]), difference)] {
      if sample.model.sign(value) == 0 { continue }
      expect is_separated(sample.model, value, bound(graph, node, ample_room))
    }
  }
}

// Random values are far from their bounds. The next tests use values that nearly meet them.

test "the bound is right and nearly exact for the best fractions for √2" {
  var graph = Graph.new(), exact = Model.new(), p = 1, q = 1
  root = exact.sqrt(model.integer(2)) else panic("it's positive")
  for _ in 0..48 {
    (p, q) = (p + 2 * q, p + q)
    ratio = exact.div(model.integer(p), model.integer(q)) else panic("q is positive")
    error = exact.sub(root, ratio)
    node = graph.sub(graph.sqrt(graph.integer(2)), graph.div(graph.integer(p), graph.integer(q)))
    expect is_separated(exact, error, bound(graph, node, ample_room))
    expect not is_separated(
      exact,
      error,
      bound(graph, node, ample_room).mul_up(magnitude.round_up(1, -1)),
    )
  }
}

// Lattice reduction found these weights. They make a + b√2 + (c + d√2)t about 2^-173.
test "the bound is right and nearly exact with two roots" {
  (is_nested, weights) = each(
    (false, [-107588072528028976, 109344687560948463, -152912930687694477, 88918232106478102]),
    (true, [-219592560396170783, -22932625498359993, 134989185475149975, 19241885229649209]),
  )

  // t is √3 or √(1 + √2).
  var graph = Graph.new(), exact = Model.new()
  s = graph.sqrt(graph.integer(2))
  t = graph.sqrt(if is_nested { graph.add(graph.integer(1), s) } else { graph.integer(3) })
  exact_s = exact.sqrt(model.integer(2)) else panic("it's positive")
  radicand = if is_nested { exact.add(model.integer(1), exact_s) } else { model.integer(3) }
  exact_t = exact.sqrt(radicand) else panic("it's positive")

  terms = [graph.integer(1), s, t, graph.mul(s, t)]
  exact_terms = [model.integer(1), exact_s, exact_t, exact.mul(exact_s, exact_t)]
  var node = graph.integer(0), value = model.integer(0)
  for at, weight in weights {
    node = graph.add(node, graph.mul(graph.integer(weight), terms[at]))
    value = exact.add(value, exact.mul(model.integer(weight), exact_terms[at]))
  }

  expect is_separated(exact, value, bound(graph, node, ample_room))
  expect 173 < bound_bits(graph, node) <= 180
}

test "the bound is right with three to six roots, where half of its bits wouldn't be" {
  sample = each(close_calls.all).sample(each(false, true))
  var graph = Graph.new()
  last = sample.steps.size - 1
  ids = sample.build(edit graph)
  found = bound(graph, ids[last], ample_room)
  expect is_separated(sample.model, sample.values[last], found)
  expect not is_separated(sample.model, sample.values[last], found.sqrt_up())
}

// Returns (n^D + 1)^(1/D) - n, where D is 2^roots. By Bernoulli's inequality, it's positive and at
// most 1 / (D · n^(D - 1)).
fn Graph.root_of_power(edit self, n: Int, roots: Int) -> Id {
  var node = @integer(n)
  for _ in 0..roots { node = @mul(node, node) }
  node = @add(node, @integer(1))
  for _ in 0..roots { node = @sqrt(node) }
  @sub(node, @integer(n))
}

test "the bound is large enough and nearly exact with any number of nested roots" {
  for roots in 1..=50 {
    var graph = Graph.new()
    node = graph.root_of_power((1 << 40) + 1, roots)
    others = (1 << roots) - 1
    expect 40 * others + roots < bound_bits(graph, node) <= 42 * others
  }
}

test "each independent root doubles the bound's bits, however many there are" {
  primes = List.filled_by(230, n => n).filter(n => n > 1 and every d in 2..n { n % d != 0 })
  var graph = Graph.new(), height = 0.0
  var total = graph.integer(0)
  for at, prime in primes {
    total = graph.add(total, graph.sqrt(graph.integer(prime)))
    height += F64(prime).sqrt()
    expected = height.log2() * F64((2 << at) - 1)
    expect expected <= F64(bound_bits(graph, total)) <= expected * 1.000001 + 1.0
  }

  expect primes.size == 50
}

test "merging a long product loses none of its denominator" {
  var graph = Graph.new(), exact = Model.new()
  var node = graph.integer(1), value = model.integer(1)
  for n in 0..3 * max_factors {
    divisor = (1 << 40) + 2 * n + 1
    node = graph.div(node, graph.integer(divisor))
    value = exact.div(value, model.integer(divisor)) else panic("it's positive")
  }

  expect is_separated(exact, value, bound(graph, node, ample_room))
  expect bound_bits(graph, node) == 40 * 3 * max_factors + 1
}

test "a power too large to count keeps its size, until the bound is huge" {
  var graph = Graph.new()
  var node = graph.div(graph.integer(1), graph.integer(2))
  for squarings in 1..=70 {
    node = graph.mul(node, node)
    if squarings < 60 { expect bound_bits(graph, node) == (1 << squarings) + 1 }
  }

  expect bound(graph, node, ample_room) == :huge
}

test "shared denominators aren't multiplied together" {
  var graph = Graph.new()
  var a = graph.sqrt(graph.integer(2)), b = graph.integer(1)
  for _ in 0..100 { (a, b) = (b, graph.div(graph.add(a, b), graph.integer(2))) }
  difference = graph.sub(a, b)
  expect bound_bits(graph, difference) < 210
}

// If every root comes out exactly, then U and L are whole numbers, so the heights are at least the
// value's numerator and denominator. That's close enough to check each rule of the factored form,
// which can't tell such a root from any other.

// A node, and its value in lowest terms.
data Known { id: Id, top: Integer, bottom: Integer }

fn known(id: Id, top: Integer, bottom: Integer) -> Known {
  common = top.magnitude.gcd(bottom.magnitude).to_integer().mul_int(bottom.sign())
  parts = [top, bottom].map(n => n.div_rem_floor(common) else panic("the bottom isn't zero"))
  Known { id, top: parts[0].quotient, bottom: parts[1].quotient }
}

fn Graph.constant(edit self, n: Integer) -> Known { known(@big_integer(n), n, Integer.from_int(1)) }

fn Graph.product(edit self, x: Known, y: Known) -> Known {
  known(@mul(x.id, y.id), x.top.mul(y.top), x.bottom.mul(y.bottom))
}

fn Graph.quotient(edit self, x: Known, y: Known) -> Known {
  known(@div(x.id, y.id), x.top.mul(y.bottom), x.bottom.mul(y.top))
}

fn Graph.exact_root(edit self, x: Known) -> Known {
  (top, bottom) = (x.top.magnitude.sqrt().to_integer(), x.bottom.magnitude.sqrt().to_integer())
  expect top.mul(top) == x.top and bottom.mul(bottom) == x.bottom
  known(@sqrt(x.id), top, bottom)
}

// Neither x nor y is zero.
fn Graph.random_step(edit self, edit rng: random.Rng, x: Known, y: Known) -> Known {
  (left, right, bottom) = (x.top.mul(y.bottom), y.top.mul(x.bottom), x.bottom.mul(y.bottom))
  match rng.below(9) {
    0 | 1 => known(@add(x.id, y.id), left.add(right), bottom)
    2 => known(@sub(x.id, y.id), left.sub(right), bottom)
    3 => @product(x, y)
    4 | 5 => @quotient(x, y)

    // If x is p/q, then these are the roots of x², of p² and of 1/q². The last two have odd powers.
    6 => @exact_root(@product(x, x))
    7 => @exact_root(@product(x, @constant(x.top.mul(x.bottom))))
    else => @exact_root(@quotient(x, @constant(x.top.mul(x.bottom))))
  }
}

fn is_at_least(height: Magnitude, n: Integer) -> Bool {
  :finite(mantissa, exponent) = height else return false
  Model.new().compare(model.dyadic(Integer.from_int(mantissa), exponent), model.dyadic(n.abs(), 0))
    >= 0
}

test "the heights are at least a fraction's own numerator and denominator" (seed: u64) {
  var rng = random.new(seed), graph = Graph.new(), found = List<Known>()
  for _ in 0..3 {
    odd = Integer.from_int(1).shl(rng.below(90) + 1).add_int(2 * rng.below(9) + 1)
    found.push(graph.constant(odd.shl(rng.below(3) * rng.below(20))))
  }

  for _ in 0..12 {
    (x, y) = (found[found.size - 1 - rng.below(3)], found[rng.below(found.size)])
    next = graph.random_step(edit rng, x, y)
    if next.top.is_zero() { continue }
    (numerator, denominator) =
      heights(graph, next.id, schedule.of(graph, next.id, _ => false), ample_room)
    expect is_at_least(numerator, next.top) and is_at_least(denominator, next.bottom)
    found.push(next)
  }
}

test "a bound needs room for the parts that wait, and for its list of parts" {
  var graph = Graph.new()
  terms = List.filled_by(1000, n => graph.sqrt(graph.integer(4 * n + 2)))
  var up = graph.integer(0), down = graph.integer(0)
  for term in terms { up = graph.add(up, term) }
  for term in reverse terms { down = graph.add(down, term) }
  gap = graph.sub(up, down)
  expect bound(graph, gap, 600_000) succeeds and bound(graph, up, 400_000) succeeds
  expect bound(graph, gap, 400_000) fails OutOfRoom {}
  expect bound(graph, up, 100_000) fails OutOfRoom {}
}
