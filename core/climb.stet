// Estimates of one node at rising precision, up to the limit.
//
// Every question climbs in this way. decision.stet goes straight to an answer, and runner.stet
// stops after each estimate so that simplifying can have a turn.

import ./ball { Ball }
import ./evaluator { Evaluator }
import ./graph { Graph, Id }
import ./memory { OutOfRoom }

pub const first_bits = 128

pub type Climb {
  pub readonly id: Id,
  bits: Size,
  pub readonly is_at_limit: Bool = false,  // Whether the last estimate had all the bits allowed.
}

pub fn Climb.new(id: Id, bits: Size = first_bits) -> Climb { Climb { id, bits } }

// Returns an estimate with at least the precision that has been reached, or none if there's no room
// for one beside the `held_bytes` that the question is using for other things.
pub fn Climb.estimate(
  edit self,
  edit evaluator: Evaluator,
  graph: Graph,
  held_bytes: Int = 0,
) -> Ball? {
  bits = min(@bits, evaluator.max_bits)
  found = evaluator.estimate(graph, @id, bits, held_bytes) catch OutOfRoom {} { return none }
  (@bits, @is_at_limit) = (found.bits, found.bits >= evaluator.max_bits)
  found.ball
}

// Raises the precision after an estimate that settled nothing, or returns false at the limit.
// `missing_bits` is how far that estimate was from proving zero, if that's known.
pub fn Climb.rise(edit self, edit evaluator: Evaluator, missing_bits: Int? = none) -> Bool {
  if @is_at_limit {
    evaluator.note_undecided(@id)
    return false
  }

  @bits = next_bits(@bits, missing_bits, evaluator.max_bits)
  true
}

// Doubles the precision, so that a value that isn't zero is found cheaply. Once a proof of zero is
// within reach, it goes straight there, with a margin that lets similar questions use the cache.
fn next_bits(bits: Size, missing_bits: Int?, max_bits: Size) -> Size {
  require 0 < bits < max_bits
  claim bits < result <= max_bits

  wanted = if missing_bits is some(missing) and 0 <= missing <= 15 * bits {
    needed = bits + missing
    (needed + needed / 16 + 1).round_up(64)
  } else {
    2 * bits
  }

  min(wanted, max_bits)
}
