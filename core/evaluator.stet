// Evaluates expressions in fixed point, and keeps the results for later questions.

import big
import ./ball { Ball }
import ./fraction { Fraction }
import ./graph { Graph, Id, Op }
import ./schedule

// Each time that this much has been added to the cache (32 MB), the results that the evaluation in
// hand doesn't need are dropped. Otherwise memory would grow as nodes times precision.
const default_cache_bits = 1 << 28

// About what an entry costs apart from its digits.
const entry_bits = 1024

// A ball that holds a node's value, and the precision that it was worked out at.
pub data Estimate { ball: Ball, bits: Size }

// An evaluator has to be used with one graph, since its cache goes by position.
pub type Evaluator {
  pub readonly max_bits: Size,  // The most bits that a value may have on either side of the point.
  cache: Map<Id, Estimate> = Map(),
  cache_bits: Size = default_cache_bits,
  added_bits: Int = 0,
}

pub fn Evaluator.new(max_bits: Size) -> Evaluator { Evaluator { max_bits } }

// Returns an estimate that was worked out with at least `bits` places.
pub fn Evaluator.estimate(edit self, graph: Graph, root: Id, bits: Size) -> Estimate {
  require bits <= @max_bits

  plan = schedule.of(graph, root, id => @cache.get(id) is some(known) and known.bits >= bits)
  for position, id in plan.order {
    var found = @evaluate(graph, graph.op(id), bits)
    if found.whole_bits() > @max_bits { found = ball.unknown() }

    if @added_bits > @cache_bits {
      @cache.retain((kept, _) => plan.is_read_after(kept, position))
      @added_bits = 0
    }

    @added_bits += entry_bits + found.center.magnitude.bit_length()
    @cache[id] = Estimate { ball: found, bits }
  }

  @cached(root)
}

fn Evaluator.cached(self, id: Id) -> read Estimate {
  @cache.get(id) else panic("a result is kept until its last use")
}

fn Evaluator.evaluate(self, graph: Graph, op: Op, bits: Size) -> Ball {
  match op {
    :fraction(x) => over(word(x.numerator), x.denominator, bits)
    :large(position) => ball.exact(graph.large_integer(position))
    :add(a, b) => @with_operands(a, b, bits, (x, y) => x.add(y))
    :sub(a, b) => @with_operands(a, b, bits, (x, y) => x.sub(y))
    :mul(a, b) => match (graph.op(a), graph.op(b)) {
      (:fraction(x), _) => times_fraction(@cached(b).ball, x, bits)
      (_, :fraction(x)) => times_fraction(@cached(a).ball, x, bits)
      else => @with_operands(a, b, bits, (x, y) => x.mul(y, bits))
    }
    :div(a, b) => @with_operands(a, b, bits, (x, y) => x.div(y, bits))
    :sqrt(a) => @cached(a).ball.shortened(bits).sqrt(bits)
  }
}

fn word(n: Int) -> Ball { ball.exact(big.Integer.from_int(n)) }

fn over(take x: Ball, denominator: Int, bits: Size) -> Ball {
  if denominator == 1 { x } else { x.div(word(denominator), bits) }
}

// This takes linear time, where multiplying by the fraction's endless digits wouldn't.
fn times_fraction(x: Ball, factor: Fraction, bits: Size) -> Ball {
  over(x.mul(word(factor.numerator), bits), factor.denominator, bits)
}

// Lends `apply` both operands with at most `bits` places, and copies them only if one has more.
fn Evaluator.with_operands(self, a: Id, b: Id, bits: Size, apply: fn(Ball, Ball) -> Ball) -> Ball {
  x = @cached(a).ball
  y = @cached(b).ball
  if max(x.scale, y.scale) <= bits {
    apply(x, y)
  } else {
    apply(x.shortened(bits), y.shortened(bits))
  }
}
