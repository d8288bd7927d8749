// Evaluates expressions in fixed point, and keeps the results for later questions.

import big
import bitset { BitSet }
import ./ball { Ball }
import ./budget { product_terms }
import ./cache { Cache }
import ./fraction { Fraction }
import ./graph { Graph, Id, Op }
import ./lineage { Construction }
import ./memory { OutOfRoom }
import ./ratio { Ratio }
import ./schedule { Schedule }

// The cache is trimmed when it passes this size (32 MB), apart from what the evaluation in hand
// still needs. Otherwise memory would grow as nodes times precision.
const default_cache_bytes = 1 << 25

// About what an entry costs apart from its digits.
const entry_bytes = 128

// About how many terms it takes as long to work out as a short estimate does.
const entry_work = 12

// A ball that holds a node's value, and the precision that it was worked out at.
pub data Estimate { ball: Ball, bits: Size }

// An evaluator has to be used with one graph, since its cache goes by position.
pub type Evaluator {
  pub readonly max_bits: Size,  // The most bits that a value may have on either side of the point.
  pub readonly room: Int = memory.room_for(0),
  pub readonly work: Int = 0,  // All that it has done, in the simplifier's terms.
  cache: Cache<Estimate> = Cache.new(default_cache_bytes),
  last_undecided: Id = 0,
  at_limit: BitSet = BitSet.new(),  // The nodes that have been estimated with `max_bits`.
}

pub fn Evaluator.new(max_bits: Size) -> Evaluator {
  Evaluator { max_bits, room: memory.room_for(max_bits) }
}

pub fn Evaluator.turn_to(edit self, construction: Construction) { @cache.turn_to(construction) }

pub fn Evaluator.note_undecided(edit self, id: Id) { @last_undecided = max(@last_undecided, id) }

// An estimate at the limit is never redone. So the zero's own is dropped, and so are those that an
// undecided question left, if knowing this zero could narrow them.
pub fn Evaluator.note_zero(edit self, zero: Id) {
  if not @at_limit.remove(zero) { return }
  @cache.remove(zero)
  if zero >= @last_undecided { return }

  var id: Size = zero
  while @at_limit.first_from(id) is some(later) {
    @at_limit.remove(later)
    @cache.remove(Id(later))
    id = later
  }

  @last_undecided = zero
}

// Says that `values` has a value for each node, which is what its op gives for its operands'
// values.
pub spec fn are_values(graph: Graph, values: [Ratio]) -> Bool {
  ball.is_big_right() and values.size == graph.size() and every id: Id {
    if id < values.size { is_result(graph, graph.op(id), values, values[id]) }
  }
}

// A root needn't be a fraction, so a fraction stands in for it, which no ball can tell from it.
// There's always one, since balls have a limited number of places.
spec fn is_result(graph: Graph, op: Op, values: [Ratio], x: Ratio) -> Bool {
  if op.operands() is some((a, b)) and max(a, b) >= values.size { return false }
  match op {
    :fraction(constant) => x == constant.value()
    :large(position) => graph.large_value(position) is some(n) and x == ratio.whole(n)
    :add(a, b) => x == values[a].plus(values[b])
    :sub(a, b) => x == values[a].minus(values[b])
    :mul(a, b) => x == values[a].times(values[b])
    :div(a, b) => values[b].top != 0 and x == values[a].over(values[b])
    :sqrt(a) => every found: Ball {
      if found.holds_root_of(values[a]) { found.holds(x) }
    }
  }
}

// Says that each ball in the cache holds its node's value.
pub spec fn Evaluator.holds(self, values: [Ratio]) -> Bool {
  every id, known in @cache.entries { id < values.size and known.value.ball.holds(values[id]) }
}

spec fn Evaluator.has_precision(self, id: Id, bits: Size) -> Bool {
  @cache.entries.get(id) is some(known) and known.value.bits == bits
}

// Returns an estimate that was worked out with at least `bits` places. It fails with OutOfRoom if
// that won't fit beside the `held_bytes` that the question is using for other things.
pub fn Evaluator.estimate(
  edit self,
  graph: Graph,
  root: Id,
  bits: Size,
  held_bytes: Int = 0,
) -> Estimate {
  require bits <= @max_bits
  claim every values: List<Ratio> {
    if are_values(graph, values) and (old self).holds(values) {
      @holds(values) and if succeeds { root < values.size and result.ball.holds(values[root]) }
    }
  }

  // An estimate's `bits` say whether the limit was reached, so they have to be the ones it had.
  claim before Evaluator.evaluate(bits: used) { used == bits }
  claim if succeeds {
    result.bits == bits or (old self).has_precision(root, result.bits)
  }

  claim every id, known in @cache.entries {
    known.value.bits == bits or (old self).has_precision(id, known.value.bits)
  }

  @cache.start_question()
  room = @room - held_bytes
  plan = schedule.in_room(graph, root, room, id => @is_ready(id, bits)) else fail OutOfRoom {}
  var waiting_bytes = 0
  for position, id in plan.order {
    invariant every values: List<Ratio> {
      if are_values(graph, values) and (old self).holds(values) { @holds(values) }
    }

    invariant every seen, known in @cache.entries {
      known.value.bits == bits or (old self).has_precision(seen, known.value.bits)
    }

    if @cache.is_full() {
      @cache.trim(kept => plan.is_read_after(kept, position - 1) and not graph.is_constant(kept))

      // The map may have to grow by as many entries again.
      waiting_bytes = @cache.waiting.bytes + entry_bytes * @cache.waiting.count
      if waiting_bytes + @cache.max_bytes + plan.bytes() > room {
        @cache.clear_construction()
        fail OutOfRoom {}
      }
    }

    // A constant doesn't wait for its next use, since it's one step to work out again.
    if graph.op(id).operands() is some((a, b)) {
      if graph.is_constant(a) and not @cache.has(a) { @work_out(graph, plan, a, bits) }
      if graph.is_constant(b) and not @cache.has(b) { @work_out(graph, plan, b, bits) }
    }

    @work_out(graph, plan, id, bits)
  }

  if waiting_bytes > @cache.max_bytes / 4 { @cache.shrink(root) }
  @cache.value(root)
}

fn Evaluator.is_ready(self, id: Id, bits: Size) -> Bool {
  @cache.entries.get(id) is some(known) and known.value.bits >= bits
}

fn Evaluator.work_out(edit self, graph: Graph, plan: Schedule, id: Id, bits: Size) {
  claim every values: List<Ratio> {
    if are_values(graph, values) and (old self).holds(values) { @holds(values) }
  }

  claim every seen, known in @cache.entries {
    known.value.bits == bits or (old self).has_precision(seen, known.value.bits)
  }

  var found = @evaluate(graph, graph.op(id), bits)
  if found.whole_bits() > @max_bits { found = ball.unknown() }

  // Such a center may be all rounding error, which products would grow up to the limit.
  if found.whole_bits() > bits and not found.excludes_zero() { found = found.centered_on_zero() }

  work = @work_of(graph.op(id), found)
  @work += work
  @cache.add_work(work)
  bytes = entry_bytes + memory.size_of(found.center)
  @cache.put(id, Estimate { ball: found, bits }, bytes, plan)
  if bits >= @max_bits { @at_limit.add(id) }
}

// Returns about how many of the simplifier's terms take as long as finding this result did.
fn Evaluator.work_of(self, op: Op, found: Ball) -> Int {
  words = found.words()
  if words <= 8 { return entry_work }

  entry_work + match op {
    :mul(a, b) => product_terms(words, min(words, min(@ball_of(a).words(), @ball_of(b).words())))
    :div(_, b) => product_terms(words, min(words, @ball_of(b).words()))
    :sqrt(_) => 2 * product_terms(words, words)
    else => words / 32
  }
}

fn Evaluator.ball_of(self, id: Id) -> read Ball { @cache.value(id).ball }

fn Evaluator.evaluate(self, graph: Graph, op: Op, bits: Size) -> Ball {
  claim every values: List<Ratio>, x: Ratio {
    if are_values(graph, values) and @holds(values) and is_result(graph, op, values, x) {
      result.holds(x)
    }
  }

  match op {
    :fraction(x) => over(word(x.numerator), x.denominator, bits)
    :large(position) => ball.exact(graph.large_integer(position))
    :add(a, b) => @with_operands(a, b, bits, (x, y) => x.add(y))
    :sub(a, b) => @with_operands(a, b, bits, (x, y) => x.sub(y))
    :mul(a, b) => match (graph.op(a), graph.op(b)) {
      (:fraction(x), _) => times_fraction(@ball_of(b), x, bits)
      (_, :fraction(x)) => times_fraction(@ball_of(a), x, bits)
      else => @with_operands(a, b, bits, (x, y) => x.mul(y, bits))
    }
    :div(a, b) => @with_operands(a, b, bits, (x, y) => x.div(y, bits))
    :sqrt(a) => @ball_of(a).shortened(bits).sqrt(bits)
  }
}

fn word(n: Int) -> Ball { ball.exact(big.Integer.from_int(n)) }

fn over(take x: Ball, denominator: Int, bits: Size) -> Ball {
  claim every value: Ratio {
    if ball.is_big_right() and (old x).holds(value) and denominator > 0 {
      result.holds(Ratio { top: value.top, bottom: value.bottom * denominator })
    }
  } by {
    if denominator > 0 {
      prove value.over(ratio.whole(denominator))
        == Ratio { top: value.top, bottom: value.bottom * denominator }
    }
  }

  if denominator == 1 { x } else { x.div(word(denominator), bits) }
}

// This takes linear time, where multiplying by the fraction's endless digits wouldn't.
fn times_fraction(x: Ball, factor: Fraction, bits: Size) -> Ball {
  claim every value: Ratio {
    if ball.is_big_right() and x.holds(value) {
      result.holds(value.times(factor.value())) and result.holds(factor.value().times(value))
    }
  } by {
    spec scaled = value.times(ratio.whole(factor.numerator))
    prove value.times(factor.value())
      == Ratio { top: scaled.top, bottom: scaled.bottom * factor.denominator }
    prove value.times(factor.value()) == factor.value().times(value)
  }

  over(x.mul(word(factor.numerator), bits), factor.denominator, bits)
}

// Lends `apply` both operands with at most `bits` places, and copies them only if one has more.
fn Evaluator.with_operands(self, a: Id, b: Id, bits: Size, apply: fn(Ball, Ball) -> Ball) -> Ball {
  x = @ball_of(a)
  y = @ball_of(b)
  if max(x.scale, y.scale) <= bits {
    apply(x, y)
  } else {
    apply(x.shortened(bits), y.shortened(bits))
  }
}
