// Decides a node's sign, by evaluating it at rising precision.

import ./ball { Ball }
import ./climb { Climb }
import ./evaluator { Evaluator, are_values }
import ./graph { Graph, Id }
import ./magnitude { Magnitude }
import ./memory { OutOfRoom }
import ./ratio { Ratio }
import ./separation

pub type Sign = negative | zero | positive | undecided

pub fn sign(edit evaluator: Evaluator, graph: Graph, id: Id) -> Sign {
  claim evaluator.max_bits == old evaluator.max_bits
  claim before Evaluator.estimate(bits: asked) { asked <= old evaluator.max_bits }

  // Zero takes this node's own estimate, inside this node's own bound.
  claim if result == :zero and not graph.is_whole(id, 0) {
    last Evaluator.estimate(root: id) returned estimate
      and last separation.bound(root: id) returned bound
      and proves_zero(estimate.ball, bound)
  }

  // Any other sign takes an interval or a ball that's wholly on that side of zero.
  claim if result == :positive and not graph.interval(id).is_positive() {
    last Evaluator.estimate(root: id) returned estimate
      and estimate.ball.excludes_zero()
      and not estimate.ball.center.negative
  }

  claim if result == :negative and not graph.interval(id).is_negative() {
    last Evaluator.estimate(root: id) returned estimate
      and estimate.ball.excludes_zero()
      and estimate.ball.center.negative
  }

  // Unless the interval settled it, the answer is true of the node's value.
  claim every values: List<Ratio> {
    if are_values(graph, values) and (old evaluator).holds(values) {
      evaluator.holds(values) and match result {
        :positive => graph.interval(id).is_positive() or values[id].top > 0
        :negative => graph.interval(id).is_negative() or values[id].top < 0
        :zero => values[id].top == 0
          or (last separation.bound(root: id) returned bound and is_inside(values[id], bound))
        :undecided => true
      }
    }
  }

  // Unless it's out of room, it gives up only at the limit, if the last estimate settles nothing.
  claim if result == :undecided and not (Evaluator.estimate failed _ or separation.bound failed _) {
    last Evaluator.estimate(root: id) returned estimate
      and last separation.bound(root: id) returned bound
      and estimate.bits >= evaluator.max_bits
      and not estimate.ball.excludes_zero()
      and not proves_zero(estimate.ball, bound)
  }

  if plain_sign(graph, id) is some(known) { return known }

  var climb = Climb.new(id), bound: Magnitude? = none
  loop {
    invariant if bound is some(known) { last separation.bound(root: id) returned r and r == known }
    invariant every values: List<Ratio> {
      if are_values(graph, values) and (old evaluator).holds(values) { evaluator.holds(values) }
    }

    found = climb.estimate(edit evaluator, graph) else return :undecided
    if found.excludes_zero() {
      return if found.center.negative { :negative } else { :positive }
    }

    // The bound takes a walk of the whole expression, so it waits until the value looks like zero.
    if bound is none and (climb.is_at_limit or looks_like_zero(found)) {
      bound = separation.bound(graph, id, evaluator.room) catch OutOfRoom {} { return :undecided }
    }

    if bound is some(known) and proves_zero(found, known) { return :zero }

    missing_bits = found.max_abs().mul_up(bound else :huge).bit_length()
    if not climb.rise(edit evaluator, missing_bits) { return :undecided }
  }
}

// Returns the node's sign if that needs no estimate.
pub fn plain_sign(graph: Graph, id: Id) -> Sign? {
  if graph.is_whole(id, 0) { return :zero }
  if graph.interval(id).is_positive() { return :positive }
  if graph.interval(id).is_negative() { return :negative }
  none
}

// Any value but zero is at least 1 / bound in size.
fn proves_zero(found: Ball, bound: Magnitude) -> Bool {
  claim if result { is_product_below_one(found.max_abs(), bound) }
  claim every x: Ratio {
    if result and found.holds(x) { is_inside(x, bound) }
  }

  found.max_abs().mul_up(bound).is_below(magnitude.one)
}

// Says that x is zero, or less than 1 / bound in size.
spec fn is_inside(x: Ratio, bound: Magnitude) -> Bool {
  x.top == 0 or (bound is not :huge and not ratio.whole(1).is_within(x.times(bound.value())))
}

// The exact test, with no rounding. The product of two mantissas is from 2^60 up to 2^62.
spec fn is_product_below_one(a: Magnitude, b: Magnitude) -> Bool {
  match (a, b) {
    (:zero, _) | (_, :zero) => true
    (:finite(m1, e1), :finite(m2, e2)) => e1 + e2 <= -62 or (e1 + e2 == -61 and m1 * m2 < 1 << 61)
    else => false
  }
}

// Returns a float next to the node's value, or none if the precision limit is too low to find one.
pub fn to_float(edit evaluator: Evaluator, graph: Graph, id: Id) -> F64? {
  claim every values: List<Ratio> {
    if are_values(graph, values) and (old evaluator).holds(values) { evaluator.holds(values) }
  }

  if graph.is_whole(id, 0) { return 0.0 }

  var climb = Climb.new(id)
  loop {
    found = try climb.estimate(edit evaluator, graph)
    if found.to_float() is some(x) { return x }
    if not climb.rise(edit evaluator) { return none }
  }
}

// Returns true if `sign` will find that this estimate of the node proves it zero.
pub fn is_proof_of_zero(graph: Graph, id: Id, found: Ball, room: Int) -> Bool {
  proves_zero(found, separation.bound(graph, id, room) catch OutOfRoom {} { return false })
}

pub fn looks_like_zero(found: Ball) -> Bool { found.max_abs().is_below(magnitude.round_up(1, -32)) }
