// Which question pays for simplifying each part.
//
// Each question has its own allowance of terms, so a long construction may be simplified a step at
// a time, though not all at once. If its steps have to be done again, they still count against the
// questions that first needed them.

import ./graph { Graph, Id }

// A question is named by the node that it was about.
pub type Ledger { payers: List<Id?> = [] }

pub fn Ledger.new() -> Ledger { Ledger {} }

pub fn Ledger.payer(self, id: Id) -> Id? {
  if id < @payers.size { @payers[id] } else { none }
}

// Makes `root` the payer for each of its parts that has none, and returns the earliest of those.
pub fn Ledger.record(edit self, graph: Graph, root: Id) -> Id? {
  @payers.grow_to(graph.size(), none)
  var pending: List<Id> = [root], earliest: Id? = none
  while pending.pop() is some(id) {
    if @payers[id] is not none { continue }
    @payers[id] = root
    earliest = min(earliest else id, id)
    if graph.op(id).operands() is some((a, b)) { pending.extend([a, b]) }
  }

  earliest
}
