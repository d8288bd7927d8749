// Counts the roots that can raise the degree of an expression's field.
//
// Each distinct root doubles the degree at most. But if a fraction is a square times a product of
// fractions whose roots are already there, as 6 is for 2 and 3, its root adds nothing. Each root
// that's left out halves the precision that a proof of zero needs.

import ./fraction { Fraction }
import ./graph { Graph, Id }

// Larger primes aren't split apart. That can only hide a relation, and so overstate the degree.
const max_trial_divisor = 255

// A fraction is a square times a set of factors, and the set is kept as a mask with a bit for each.
// Multiplying fractions is then an exclusive or.
type Relations {
  factors: List<Int> = [],  // The factor that each bit stands for.
  basis: List<u64> = [],    // No mask has the highest bit of one that comes before it.
}

// Returns a k such that the roots among these nodes generate a field of degree at most 2^k.
pub fn doublings(graph: Graph, ids: [Id]) -> Int {
  // A root is left out only if it's of a fraction that was found to be related to the others.
  claim result == ids.count(id => graph.op(id) is :sqrt(_)) - related_count()
  claim result >= ids.count(id => is_nested_root(graph, id))

  var relations = Relations {}, count = 0
  for at, id in ids {
    invariant count == ids[..at].count(seen => graph.op(seen) is :sqrt(_)) - related_count()

    :sqrt(radicand) = graph.op(id) else continue
    if graph.op(radicand) is :fraction(x) and not relations.add(x) { continue }
    count += 1
  }

  count
}

spec fn is_nested_root(graph: Graph, id: Id) -> Bool {
  graph.op(id) is :sqrt(radicand) and graph.op(radicand) is not :fraction(_)
}

spec fn related_count() -> Int { Relations.add.calls.count(call => call.result == false) }

// Returns false only if x is a square times a product of the fractions that were added before.
fn Relations.add(edit self, x: Fraction) -> Bool {
  top = @mask_of(x.numerator) else return true
  bottom = @mask_of(x.denominator) else return true
  var mask = top ^ bottom
  for known in @basis { mask = min(mask, mask ^ known) }
  if mask != 0 { @basis.push(mask) }
  mask != 0
}

// Returns none if n needs a new bit, and all 64 are taken.
fn Relations.mask_of(edit self, n: Int) -> u64? {
  require n >= 0

  var mask: u64 = 0, rest = n
  for divisor in 2..=max_trial_divisor {
    if divisor * divisor > rest { break }
    while rest % (divisor * divisor) == 0 { rest /= divisor * divisor }
    if rest % divisor != 0 { continue }
    rest /= divisor
    mask ^= try @bit_of(divisor)
  }

  if rest.isqrt().pow(2) == rest { mask } else { mask ^ try @bit_of(rest) }
}

fn Relations.bit_of(edit self, factor: Int) -> u64? {
  position = @factors.find(factor) else @factors.size
  if position >= 64 { return none }
  if position == @factors.size { @factors.push(factor) }
  u64(1) << position
}
