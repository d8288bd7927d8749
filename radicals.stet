// Exact comparison of numbers that are built from integers, the four operations and square roots.
//
//     var pool = radicals.Pool.new()
//     product = pool.mul(pool.sqrt(pool.integer(2)), pool.sqrt(pool.integer(3)))
//     order = pool.compare(product, pool.sqrt(pool.integer(6)))  // :equal

pub module

import big
import ./core/decision
import ./core/evaluator { Evaluator }
import ./core/graph { Graph, Id, are_exact }
import ./core/lineage { Lineage }
import ./core/notation
import ./core/race { Race }
import ./core/ratio { Ratio }
import ./core/runner
import ./core/simplifier { Simplifier }

// A number that's marked as zero is equal to 0 from then on, so only a proof of that may mark one.
claim never uses Graph.mark_zero except [Pool.sign]

// A precision limit: the most bits that an evaluation keeps on either side of the point. At the
// upper end, one value takes 128 GB. Above the default, it also raises the memory that a question
// may use.
pub type Bits = Int where 1 <= it <= 1 << 40

pub const default_max_bits: Bits = 1 << 20

// `undecided` means that the precision limit was reached. It says nothing about the numbers.
pub type Order = less | equal | greater | undecided

// Its cases are `negative`, `zero`, `positive` and `undecided`.
pub type Sign = decision.Sign

// `fraction(numerator, denominator)` is in lowest terms, and its denominator is positive.
// `undecided` means that the number is too large to simplify, and says nothing about its value.
pub type Rationality = fraction(big.Integer, big.Integer) | irrational | undecided

// Why a call was refused. `undecided` means that the precision limit was reached before the sign of
// the divisor, or of the number under the root, was known, or before a number was simplified.
pub type Problem = division_by_zero | negative_root | undecided

Problem is Shown {
  fn text(self) -> Text {
    match self {
      :division_by_zero => "division by zero"
      :negative_root => "square root of a negative number"
      :undecided => "undecided within the precision limit (max_bits)"
    }
  }
}

// Refers to a real number in a Pool. It has no `==`, since only `Pool.compare` can tell whether two
// numbers are equal. Passing it to a pool that doesn't have it is a panic.
pub type Number { id: Id, tag: u32 }

// Holds numbers and the parts that they share. It only grows, so use one for each construction.
pub type Pool {
  graph: Graph,
  evaluator: Evaluator,
  simplifier: Simplifier,
  race: Race,
  lineage: Lineage,
  is_simplifying: Bool,
}

// A simplifying pool simplifies a number by itself, when that answers a question sooner than
// estimates.
pub fn Pool.new(max_bits: Bits = default_max_bits, simplifying: Bool = false) -> Pool {
  claim result.evaluator.max_bits == max_bits and result.simplifier.max_bits == max_bits
  claim result.race.quick.max_bits == max_bits and result.is_simplifying == simplifying

  Pool {
    graph: Graph.new(),
    evaluator: Evaluator.new(max_bits),
    simplifier: Simplifier.new(max_bits),
    race: Race.new(max_bits),
    lineage: Lineage.new(),
    is_simplifying: simplifying,
  }
}

pub fn Pool.max_bits(self) -> Int { @evaluator.max_bits }

// Changes the precision limit, as when you want to retry what was undecided. Numbers stay valid.
pub fn Pool.set_max_bits(edit self, max_bits: Bits) {
  claim @evaluator.max_bits == max_bits and identical(@graph, old @graph)
  claim @simplifier.max_bits == max_bits and @is_simplifying == old @is_simplifying
  claim @race.quick.max_bits == max_bits

  @evaluator = Evaluator.new(max_bits)
  @simplifier = Simplifier.new(max_bits)
  @race = Race.new(max_bits)
}

// Returns how many distinct parts the pool holds.
pub fn Pool.size(self) -> Size { @graph.size() }

pub fn Pool.integer(edit self, n: Int) -> Number {
  claim @graph.is_integer(result.id, n)

  @number(@graph.integer(n))
}

pub fn Pool.big_integer(edit self, n: big.Integer) -> Number {
  claim @graph.is_integer(result.id, n.value())

  @number(@graph.big_integer(n))
}

pub fn Pool.add(edit self, a: Number, b: Number) -> Number {
  claim (old self).has(a) and (old self).has(b)
  claim last Graph.add(a: a.id, b: b.id) returned sum and result.id == sum

  @number(@graph.add(@id(a), @id(b)))
}

pub fn Pool.sub(edit self, a: Number, b: Number) -> Number {
  claim (old self).has(a) and (old self).has(b)
  claim last Graph.sub(a: a.id, b: b.id) returned difference and result.id == difference

  @number(@graph.sub(@id(a), @id(b)))
}

pub fn Pool.mul(edit self, a: Number, b: Number) -> Number {
  claim (old self).has(a) and (old self).has(b)
  claim last Graph.mul(a: a.id, b: b.id) returned product and result.id == product

  @number(@graph.mul(@id(a), @id(b)))
}

pub fn Pool.neg(edit self, x: Number) -> Number {
  claim (old self).has(x)
  claim last Graph.integer(n: -1) returned minus_one
    and last Graph.mul(a: x.id, b: minus_one) returned product
    and result.id == product

  @number(@graph.mul(@id(x), @graph.integer(-1)))
}

// Decides the divisor's sign first, so every Number has a value.
pub fn Pool.div(edit self, a: Number, divisor: Number) -> Number fails Problem {
  claim (old self).has(a) and (old self).has(divisor)
  claim if succeeds { Pool.sign(x: divisor) returned :negative | :positive }
  claim if succeeds {
    last Graph.div(a: a.id, divisor: divisor.id) returned quotient and result.id == quotient
  }

  claim (fails :division_by_zero) == (Pool.sign(x: divisor) returned :zero)
  claim (fails :undecided) == (Pool.sign(x: divisor) returned :undecided)
  claim never fails :negative_root

  dividend = @id(a)
  match @sign(divisor) {
    :negative | :positive => @number(@graph.div(dividend, divisor.id))
    :zero => fail :division_by_zero
    :undecided => fail :undecided
  }
}

pub fn Pool.fraction(edit self, numerator: Int, denominator: Int) -> Number fails Problem {
  claim before Pool.div(_, top, bottom) {
    Pool.integer(n: numerator) returned top and Pool.integer(n: denominator) returned bottom
  }

  claim if succeeds {
    last Pool.div returned quotient and result == quotient
  } else {
    Pool.div failed _
  }

  @div(@integer(numerator), @integer(denominator))
}

// Returns the root that isn't negative. Like `div`, it decides a sign first.
pub fn Pool.sqrt(edit self, x: Number) -> Number fails Problem {
  claim (old self).has(x)
  claim if succeeds { Pool.sign(x: x) returned :zero | :positive }
  claim if succeeds {
    (last Graph.sqrt(a: x.id) returned root and result.id == root)
      or (Pool.sign returned :zero and last Graph.integer(n: 0) returned zero and result.id == zero)
  }

  claim (fails :negative_root) == (Pool.sign(x: x) returned :negative)
  claim (fails :undecided) == (Pool.sign(x: x) returned :undecided)
  claim never fails :division_by_zero

  match @sign(x) {
    :positive => @number(@graph.sqrt(x.id))
    :zero => @integer(0)
    :negative => fail :negative_root
    :undecided => fail :undecided
  }
}

// Returns the exact sign of x, or `:undecided`. It edits the pool only to remember its work.
pub fn Pool.sign(edit self, x: Number) -> Sign {
  claim (old self).has(x)
  claim if not old @is_simplifying {
    Simplifier.simplify never called and Simplifier.start never called
  }

  claim last decision.sign(id: asked) returned answer
    and result == answer
    and (asked == x.id
      or (result != :undecided and Simplifier.simplify(id: x.id) returned some(asked)))
  claim before Graph.mark_zero(_, marked) { marked == x.id and last decision.sign returned :zero }

  id = @id(x)
  sign = @settle(id, :sign, decided_sign) else return :undecided
  if sign is :zero and not @graph.is_whole(id, 0) {
    @graph.mark_zero(id)
    @evaluator.note_zero(id)
    @simplifier.note_zero(id)
  }

  sign
}

// Returns `:less` if a < b, and so on, or `:undecided`.
pub fn Pool.compare(edit self, a: Number, b: Number) -> Order {
  claim (old self).has(a) and (old self).has(b)
  claim (result == :equal) == (Pool.sign returned :zero)
  claim (result == :undecided) == (Pool.sign returned :undecided)
  claim before Pool.sign(_, asked) {
    last Pool.sub(a: a, b: b) returned difference and asked == difference
  }

  // The order follows the sign of a - b, or else holds of all the numbers in the two intervals.
  claim if Pool.sign called {
    (result == :less) == (Pool.sign returned :negative)
      and (result == :greater) == (Pool.sign returned :positive)
  } else {
    every x: F64, y: F64 {
      if (old @graph).interval(a.id).holds(x) and (old @graph).interval(b.id).holds(y) {
        (result == :less and x < y) or (result == :greater and x > y)
      }
    }
  }

  // Most pairs are far apart, and don't need a node for their difference.
  (left, right) = (@graph.interval(@id(a)), @graph.interval(@id(b)))
  if left.is_below(right) { return :less }
  if right.is_below(left) { return :greater }

  match @sign(@sub(a, b)) {
    :negative => :less
    :zero => :equal
    :positive => :greater
    :undecided => :undecided
  }
}

// Returns x as a float, for drawing or printing. It's within one unit in the last place, and is
// infinite beyond a float's range. Returns none if the precision limit is too low for that.
pub fn Pool.to_float(edit self, x: Number) -> F64? {
  claim (old self).has(x)
  claim if not old @is_simplifying {
    Simplifier.simplify never called and Simplifier.start never called
  }

  @settle(@id(x), :float, decision.to_float)
}

// Returns a number with the same value, in which no root follows from the others. If the value is a
// fraction, it's that plain fraction. Fails with `:undecided` if x is too large to simplify.
pub fn Pool.simplify(edit self, x: Number) -> Number fails Problem {
  claim (old self).has(x)
  claim last Simplifier.simplify(id: x.id) returned found
    and if succeeds { found == result.id } else { found is none and fails :undecided }

  @turn_to(@id(x))
  simple = @simplifier.simplify(edit @graph, x.id) else fail :undecided
  @number(simple)
}

// Returns x's exact numerator and denominator, or `:irrational` if it has none, or `:undecided`.
pub fn Pool.to_fraction(edit self, x: Number) -> Rationality {
  claim (old self).has(x)
  claim last Simplifier.value(root: x.id) returned found and match result {
    :fraction(_, _) => found is not none
    :irrational => found is some(surd) and surd.top is :pair(_, _, _)
    :undecided => found is none
  }

  claim every values: List<Ratio>, roots: List<Int> {
    if are_exact(@graph, values)
        and @simplifier.has_roots(roots)
        and (old @simplifier).holds(values, roots)
        and result is :fraction(top, bottom) {
      bottom.value() > 0
        and values[x.id].is_same(Ratio { top: top.value(), bottom: bottom.value() })
    }
  }

  @turn_to(@id(x))
  value = @simplifier.value(@graph, x.id) else return :undecided
  if value.top is :whole(numerator) { :fraction(numerator, value.bottom) } else { :irrational }
}

// Returns x as a formula with exactly its value, such as `(1 + √5)/2`. It doesn't simplify x, and
// the limit makes no difference. README.md gives the notation.
pub fn Pool.show(self, x: Number) -> Text {
  claim @has(x)

  notation.show(@graph, @id(x))
}

// Returns what `decide` finds about the node, or none if that's undecided.
fn Pool.settle<Answer: Owned>(
  edit self,
  id: Id,
  question: runner.Question,
  decide: fn(edit Evaluator, Graph, Id) -> Answer?,
) -> Answer? {
  if not @is_simplifying or question.is_plain(@graph, id) {
    return decide(edit @evaluator, @graph, id)
  }

  @turn_to(id)
  @race.answer(edit @evaluator, edit @simplifier, edit @graph, id, question, decide)
}

fn decided_sign(edit evaluator: Evaluator, graph: Graph, id: Id) -> Sign? {
  sign = decision.sign(edit evaluator, graph, id)
  if sign is :undecided { none } else { sign }
}

// Counts the work that follows as that of the node's construction. An ordinary pool counts as one.
fn Pool.turn_to(edit self, id: Id) {
  if not @is_simplifying { return }

  construction = @lineage.assign(@graph, id)
  @evaluator.turn_to(construction)
  @simplifier.turn_to(construction)
  @race.turn_to(construction)
}

fn Pool.number(self, id: Id) -> Number { Number { id, tag: @graph.tag(id) } }

// A call that claims this of an argument never returns or fails when it's given a stranger.
spec fn Pool.has(self, x: Number) -> Bool { x.id < @graph.size() and @graph.tag(x.id) == x.tag }

// Without this test, a number from another pool would silently stand for some other value.
fn Pool.id(self, x: Number) -> Id {
  if x.id >= @graph.size() or @graph.tag(x.id) != x.tag {
    panic("this number is from another pool")
  }

  x.id
}
