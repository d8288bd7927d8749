import random
import ./magnitude
import ./model { Model, Value }
import ./samples

fn holds(exact: Model, found: Ball, x: Value) -> Bool {
  error = exact.abs(exact.sub(x, model.dyadic(found.center, -found.scale)))
  match found.radius {
    :zero => exact.sign(error) == 0
    :finite(mantissa, exponent) =>
      exact.compare(error, model.dyadic(big.Integer.from_int(mantissa), exponent)) <= 0
    :huge => true
  }
}

test "an estimate holds the exact value, whatever is in the cache" (
  seed: u64,
  first: u8,
  second: u8,
) {
  sample = samples.generate(seed)
  var graph = Graph.new()
  ids = sample.build(edit graph)
  var evaluator = Evaluator { max_bits: 400, cache: Cache.new(each(0, 625, default_cache_bytes)) }
  for at, id in ids {
    bits = if (seed >> (at % 64)) % 2 == 0 { first } else { second }
    found = evaluator.estimate(graph, id, bits)
    expect found.bits >= bits and holds(sample.model, found.ball, sample.values[at])
  }
}

test "more bits give a smaller ball" {
  var graph = Graph.new(), evaluator = Evaluator.new(5000)
  x = graph.div(
    graph.integer(1),
    graph.sqrt(graph.add(graph.integer(1), graph.sqrt(graph.integer(2)))),
  )
  for bits in [64, 500, 5000] {
    expect evaluator.estimate(graph, x, bits).ball.radius.is_below(magnitude.round_up(8, -bits))
  }

  expect evaluator.estimate(graph, x, 64).bits == 5000
}

test "a value that's too large for the limit is unknown, and doesn't fill memory" {
  var graph = Graph.new(), evaluator = Evaluator.new(1000)
  var x = graph.integer(3)
  for _ in 0..100 { x = graph.mul(x, x) }
  expect evaluator.estimate(graph, x, 1000).ball == ball.unknown()
}

test "the cache doesn't grow with the length of an expression" {
  var graph = Graph.new(), evaluator = Evaluator { max_bits: 1000, cache: Cache.new(12_500) }
  root = graph.sqrt(graph.integer(2))
  var x = root
  for _ in 0..1000 { x = graph.add(x, root) }
  _ = evaluator.estimate(graph, x, 1000)
  expect evaluator.cache.entries.size <= 55
}

// Asks for an estimate, and returns how many nodes had to be evaluated for it.
fn Evaluator.work_for(edit self, graph: Graph, root: Id, bits: Size) -> Int {
  plan = schedule.of(graph, root, id => @is_ready(id, bits))
  _ = @estimate(graph, root, bits)
  plan.order.size
}

test "two long sums that grow by turns don't push each other out of the cache" {
  var graph = Graph.new(), evaluator = Evaluator { max_bits: 128, cache: Cache.new(12_500) }
  roots = [2, 3].map(n => graph.sqrt(graph.integer(n)))
  var sums = copy roots, work = 0
  for _ in 0..300 {
    for at, root in roots {
      sums[at] = graph.add(sums[at], root)
      work += evaluator.work_for(graph, sums[at], 128)
    }
  }

  expect work <= 2 * graph.size()
}

test "a construction isn't pushed out by another's long run of short questions" {
  var graph = Graph.new(), evaluator = Evaluator { max_bits: 128, cache: Cache.new(12_500) }
  roots = [2, 3].map(n => graph.sqrt(graph.integer(n)))
  var sums = copy roots, work = 0
  for _ in 0..10 {
    for at, root in roots {
      evaluator.turn_to(u32(at))
      for _ in 0..300 {
        sums[at] = graph.add(sums[at], root)
        work += evaluator.work_for(graph, sums[at], 128)
      }
    }
  }

  expect work <= 2 * graph.size()
}

// Returns the questions that a program would ask as it extends a few constructions by turns. Each
// has a few numbers that are made from each other, like coordinates, and only one is asked about.
fn constructions(edit graph: Graph, edit rng: random.Rng, steps: Int) -> List<Id> {
  var states = List<List<Id>>(), questions = List<Id>()
  for _ in 0..2 + rng.below(4) {
    states.push(
      List.filled_by(1 + rng.below(3), _ => graph.sqrt(graph.integer(graph.size() * 4 + 2)))
    )
  }

  for step in 0..steps {
    edit state = states[step % states.size]
    mean = graph.div(graph.add(state[0], state[state.size - 1]), graph.integer(2))
    _ = state.remove(0)
    state.push(mean)
    if rng.below(3) > 0 { questions.push(mean) }
  }

  questions
}

test "a full cache doesn't make a program redo its constructions" (seed: u64) {
  var rng = random.new(seed), graph = Graph.new()
  var evaluator = Evaluator { max_bits: 256, cache: Cache.new(125_000) }, work = 0
  questions = constructions(edit graph, edit rng, 5000)

  // Partway through, all of them have to be worked out again with more bits, and so flood the
  // cache.
  rise = rng.below(questions.size)
  for at, question in questions {
    work += evaluator.work_for(graph, question, if at < rise { 128 } else { 256 })
    expect work <= 3 * graph.size()
  }
}

test "powers of a rough estimate of 1 stay short, however high the limit is" {
  var graph = Graph.new(), evaluator = Evaluator.new(1 << 20)
  roots = [2, 7, 14].map(n => graph.sqrt(graph.integer(n)))
  zero = graph.sub(graph.mul(roots[0], roots[1]), roots[2])
  large = graph.big_integer(big.Integer.from_int(1).shl(200))
  var one = graph.add(graph.mul(zero, large), graph.integer(1))
  for _ in 0..10 { one = graph.mul(one, one) }
  expect evaluator.estimate(graph, one, 128).ball.whole_bits() <= 128
}

test "an estimate's length follows its value and its precision, and not the limit" (
  seed: u64,
  bits: u8,
) {
  var rng = random.new(seed), graph = Graph.new(), evaluator = Evaluator.new(1 << 14)

  // Each of these is 1, with an error that has been magnified by up to 2^400.
  var ones = List<Id>()
  for _ in 0..3 {
    radicand = graph.integer(4 * rng.below(1000) + 2)
    root = graph.sqrt(radicand)
    zero = graph.sub(graph.div(radicand, root), root)
    large = graph.big_integer(big.Integer.from_int(1).shl(rng.below(400)))
    ones.push(graph.add(graph.mul(zero, large), graph.integer(1)))
  }

  for _ in 0..40 {
    (x, y) = (ones[ones.size - 1], ones[ones.size - 1 - rng.below(3)])
    one = match rng.below(8) {
      0 => graph.sub(graph.add(x, x), y)
      1 => graph.div(x, y)
      2 => graph.sqrt(x)
      else => graph.mul(x, y)
    }

    // A radius has 31 bits, so a ball that holds 1 and not 0 may have a center of about 2^31.
    expect evaluator.estimate(graph, one, bits).ball.whole_bits() <= max(bits, 32)
    ones.push(one)
  }
}

test "results that wait need room, unless they're constants, and are gone afterward" {
  var graph = Graph.new()
  var evaluator = Evaluator { max_bits: 8000, room: 800_000, cache: Cache.new(25_000) }
  n = each(1, 2)
  top = graph.sqrt(graph.integer(n))
  terms = List.filled_by(1000, k => graph.div(top, graph.integer(k + 1)))
  var up = graph.integer(0), down = graph.integer(0)
  for term in terms { up = graph.add(up, term) }
  for term in reverse terms { down = graph.add(down, term) }
  gap = graph.sub(up, down)

  expect evaluator.estimate(graph, gap, 500) succeeds
  expect evaluator.cache.entries.size < 200
  expect (evaluator.estimate(graph, gap, 8000) fails OutOfRoom {}) == (n == 2)
  expect evaluator.cache.entries.size < 200
  expect evaluator.estimate(graph, up, 8000) succeeds
}
