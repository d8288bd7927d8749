import ./samples { Sample }

// Adds a node's expression to the sample, and returns its last step.
fn add_steps(edit sample: Sample, graph: Graph, root: Id) -> Int {
  var steps = Map<Id, Int>()
  for id in schedule.of(graph, root, _ => false).order {
    (a, b) =
      graph.op(id).operands().map(((a, b)) => (step_of(steps, a), step_of(steps, b))) else (0, 0)
    steps[id] = sample.must(match graph.op(id) {
      :fraction(x) => :div(sample.integer(x.numerator), sample.integer(x.denominator))
      :large(position) => :integer(graph.large_integer(position))
      :add(_, _) => :add(a, b)
      :sub(_, _) => :sub(a, b)
      :mul(_, _) => :mul(a, b)
      :div(_, _) => :div(a, b)
      :sqrt(_) => :sqrt(a)
    })
  }

  step_of(steps, root)
}

fn step_of(steps: Map<Id, Int>, id: Id) -> Int { steps.get(id) else panic("it comes earlier") }

fn Simplifier.must(edit self, edit graph: Graph, id: Id) -> Id {
  @simplify(edit graph, id) else panic("it's small enough")
}

// Adds the roots of the first few primes to x.
fn plus_roots(edit graph: Graph, take x: Id, count: Size) -> Id {
  for p in [2, 3, 5, 7, 11, 13, 17][..count] { x = graph.add(x, graph.sqrt(graph.integer(p))) }
  x
}

fn roots_in(graph: Graph, id: Id) -> List<Id> {
  schedule.of(graph, id, _ => false).order.filter(part => graph.op(part) is :sqrt(_))
}

test "a difference simplifies to 0 exactly when the model says that it's zero" (seed: u64) {
  sample = samples.generate(seed)
  var graph = Graph.new(), simplifier = Simplifier.new(1 << 20)
  ids = sample.build(edit graph)
  for a, x in ids {
    for b in max(a - 4, 0)..a {
      simple = simplifier.must(edit graph, graph.sub(x, ids[b]))
      expect graph.is_whole(simple, 0)
        == (sample.model.compare(sample.values[a], sample.values[b]) == 0)
    }
  }
}

test "a simplified number has the same value in the model" (seed: u64) {
  var sample = samples.generate(seed), graph = Graph.new(), simplifier = Simplifier.new(1 << 20)
  ids = sample.build(edit graph)

  // The model takes the simplified number's roots as new ones, and can only afford a few.
  at = ids.find_last_where(id => roots_in(graph, id).size <= 3) else panic("the first has none")
  node = simplifier.must(edit graph, ids[at])
  simple = add_steps(edit sample, graph, node)
  expect sample.model.compare(sample.values[at], sample.values[simple]) == 0
}

test "a root that follows from the roots before it is gone" {
  var graph = Graph.new(), simplifier = Simplifier.new(1 << 20)
  (two, three) = (graph.sqrt(graph.integer(2)), graph.sqrt(graph.integer(3)))
  eight = graph.sqrt(graph.integer(8))
  first = simplifier.must(edit graph, graph.add(two, eight))
  expect roots_in(graph, first) == [two]

  plain = graph.add(two, three)
  nested = graph.sqrt(graph.add(graph.integer(5), graph.sqrt(graph.integer(24))))
  second = simplifier.must(edit graph, graph.add(plain, nested))
  expect roots_in(graph, second).sorted() == [two, three]
}

test "what's built on a part that's too large fails at once, unless that part is proved zero" {
  var graph = Graph.new(), simplifier = Simplifier.new(100)
  large = graph.big_integer(big.Integer.from_int(1).shl(100))
  root = graph.sqrt(graph.integer(2))
  zero = graph.sub(graph.sub(graph.add(large, root), root), large)
  expect simplifier.value(graph, zero) is none

  size = simplifier.cache.entries.size
  sum = graph.add(zero, graph.sqrt(graph.integer(3)))
  expect simplifier.value(graph, sum) is none and simplifier.cache.entries.size == size

  graph.mark_zero(zero)
  expect simplifier.must(edit graph, zero) == graph.integer(0)

  simplifier.note_zero(zero)
  expect simplifier.must(edit graph, sum) == graph.sqrt(graph.integer(3))
}

test "a tiny cache gives the same results" (seed: u64) {
  var graph = Graph.new(), roomy = Simplifier.new(1 << 20)
  var tiny = Simplifier { max_bits: 1 << 20, cache: Cache.new(each(0, 4000)) }
  for id in samples.generate(seed).build(edit graph) {
    expect tiny.must(edit graph, id) == roomy.must(edit graph, id)
  }
}

// Returns (x² + xy) / (x + y), which is x.
fn disguised(edit graph: Graph, x: Id, y: Id) -> Id {
  graph.div(graph.add(graph.mul(x, x), graph.mul(x, y)), graph.add(x, y))
}

test "constructions that take turns in a full cache don't redo their steps, or a part they share" {
  var graph = Graph.new(), simplifier = Simplifier { max_bits: 1 << 20, cache: Cache.new(200_000) }
  var shared = graph.sqrt(graph.integer(2))
  for _ in 0..500 { shared = disguised(edit graph, shared, graph.integer(1)) }
  expect simplifier.value(graph, shared) is not none

  var ends = [3, 5, 7].map(n => graph.sqrt(graph.integer(n)))
  for _ in 0..300 {
    for edit end in ends {
      end = disguised(edit graph, end, shared)
      asked = graph.mul(end, end)
      expect schedule.of(graph, asked, id => simplifier.cache.has(id)).order.size <= 8
      expect simplifier.value(graph, asked) is some(value) and value.last_root() == no_root
      expect simplifier.cache.entries.size < 600
    }
  }
}

// Returns the running totals of ten ones, each of which takes a third of the terms for 8,000 bits.
fn costly_totals(edit graph: Graph) -> List<Id> {
  s = plus_roots(edit graph, graph.integer(0), 7)
  var total = graph.integer(0), totals = List<Id>()
  for k in 1..=10 {
    t = graph.add(s, graph.integer(k))
    total = graph.add(total, graph.mul(graph.div(graph.integer(1), t), t))
    totals.push(total)
  }

  totals
}

test "a part that would run out of terms in the same way fails at once, until there's progress" {
  var graph = Graph.new(), simplifier = Simplifier.new(8000)
  totals = costly_totals(edit graph)
  expect simplifier.value(graph, totals[9]) is none
  _ = simplifier.must(edit graph, graph.sqrt(graph.integer(19)))
  gap = graph.sub(totals[8], graph.integer(9))
  expect simplifier.start(graph, gap) is none
  for at in 0..9 {
    expect simplifier.must(edit graph, totals[at]) == graph.integer(at + 1)
  }
}

test "a number that was simplified a step at a time still is, after giving up emptied the cache" {
  var graph = Graph.new(), simplifier = Simplifier { max_bits: 8000, cache: Cache.new(0) }
  totals = costly_totals(edit graph)
  for step in totals { expect simplifier.value(graph, step) is not none }

  total = totals[9]
  var large = total, fresh = Simplifier.new(8000)
  for _ in 0..5000 { large = graph.mul(large, graph.integer(7)) }
  expect simplifier.value(graph, large) is none and not simplifier.cache.has(total)
  expect fresh.value(graph, total) is none
  expect simplifier.must(edit graph, total) == graph.integer(10)
}

test "an attempt in short turns ends just as one that's never paused does" (limit: u16) {
  var graph = Graph.new()
  t = plus_roots(edit graph, graph.integer(1), 6)
  x = graph.sqrt(graph.mul(t, t))

  var steady = Simplifier.new(1000 + limit % 6000)
  var paused = copy steady
  var attempt = paused.start(graph, x) else panic("nothing is known yet")
  var progress: Progress = :paused
  while progress is :paused {
    progress = paused.advance(graph, edit attempt, 2000 + attempt.work)
  }

  expect (progress is :done) == (steady.value(graph, x) is not none)
}

test "what's cached or left half done doesn't change how many costly parts a number may have" {
  var graph = Graph.new()
  totals = costly_totals(edit graph)
  total = totals[each(3..10)]
  var fresh = Simplifier.new(8000), used = Simplifier.new(8000)
  if each(false, true) {
    for k in 1..=10 { _ = used.must(edit graph, graph.integer(k)) }
  } else {
    var attempt = used.start(graph, total) else panic("nothing is known yet")
    expect used.advance(graph, edit attempt, 60_000) == :paused
    used.close(graph, total)
  }

  expect used.value(graph, total) == fresh.value(graph, total)
}

test "a failed attempt's roots are freed without losing earlier results" {
  var graph = Graph.new(), simplifier = Simplifier { max_bits: 100, failures: Failures.new(0) }
  earlier = graph.add(graph.sqrt(graph.integer(2)), graph.sqrt(graph.integer(3)))
  _ = simplifier.must(edit graph, earlier)
  mark = simplifier.tower.mark()

  sum = graph.add(earlier, graph.sqrt(graph.integer(5)))
  large = graph.add(sum, graph.big_integer(big.Integer.from_int(1).shl(100)))
  expect simplifier.value(graph, large) is none
  expect simplifier.tower.mark() == mark and simplifier.cache.has(earlier)

  _ = simplifier.must(edit graph, graph.add(earlier, graph.sqrt(graph.integer(7))))
  expect simplifier.must(edit graph, sum) == sum
}

test "a number that's out of room leaves its parts all of theirs" {
  var graph = Graph.new()
  x = graph.add(graph.sqrt(graph.integer(2)), graph.sqrt(graph.integer(3)))
  terms = List.filled_by(400, k => graph.mul(x, graph.integer(k + 2)))

  // Each of these has more terms waiting than the one before.
  var up = graph.integer(0), total = graph.integer(0), gaps = List<Id>()
  for at, term in terms {
    up = graph.add(up, term)
    if at % 20 != 19 { continue }
    var down = graph.integer(0)
    for earlier in reverse terms[..at + 1] { down = graph.add(down, earlier) }
    gaps.push(graph.sub(up, down))
    total = graph.add(total, graph.sub(up, down))
  }

  fresh = Simplifier { max_bits: 1 << 20, room: 330_000, cache: Cache.new(each(10_000, 100_000)) }
  var simplifier = copy fresh
  expect simplifier.value(graph, total) is none and not simplifier.cache.is_full()
  for at, gap in gaps {
    var unasked = copy fresh, asked = copy simplifier
    if at >= 10 and unasked.value(graph, gap) is none { continue }
    expect asked.must(edit graph, gap) == graph.integer(0)
  }
}

test "running totals that share their terms don't each need room for all of them" {
  var graph = Graph.new()
  var x = graph.integer(0), total = graph.integer(0), totals = List<Id>()
  for _ in 0..500 {
    x = graph.sqrt(graph.add(x, graph.integer(2)))
    total = graph.add(total, x)
    totals.push(total)
  }

  var zero = graph.sub(graph.add(total, total), graph.mul(total, graph.integer(2)))
  for waiting in totals { zero = graph.mul(zero, waiting) }
  var simplifier = Simplifier { max_bits: 1 << 20, room: 5_000_000, cache: Cache.new(100_000) }
  expect simplifier.must(edit graph, zero) == graph.integer(0)
}
