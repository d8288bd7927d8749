// Which question pays for simplifying each part.
//
// Each question has its own allowance of terms, so a long construction may be simplified a step at
// a time, though not all at once. If its steps have to be done again, they still count against the
// questions that first needed them.
//
// A simplifying pool may leave an attempt half done. Its parts stay *unpaid*, so that the attempt
// that finishes the job has no more terms than if it had done them all.

import bitset { BitSet }
import ./budget { debt_after }
import ./graph { Graph, Id }
import ./schedule

// A question is named by the node that it was about.
pub type Ledger {
  payers: List<Id?> = [],
  unpaid: BitSet = BitSet.new(),
  charges: Map<Id, Charge> = Map(),  // For the unpaid parts that left a debt.
  max_debts: Map<Id, Int> = Map(),   // By payer: what its charges come to, in the worst order.
}

type Charge { payer: Id, terms: Int }

pub fn Ledger.new() -> Ledger { Ledger {} }

pub fn Ledger.payer(self, id: Id) -> Id? {
  if id < @payers.size { @payers[id] } else { none }
}

// Makes `root` the payer for each of its parts that has none. Returns true if it met one of the
// `watched` nodes on the way.
pub fn Ledger.record(edit self, graph: Graph, root: Id, watched: BitSet) -> Bool {
  @payers.grow_to(graph.size(), none)
  var has_met = false
  schedule.explore(graph, root, id => {
    if watched.has(id) { has_met = true }
    if @payers[id] is not none { return false }
    @payers[id] = root
    true
  })

  has_met
}

pub fn Ledger.leave_unpaid(edit self, id: Id) { @unpaid.add(id) }

// Notes a part that has been worked out, and returns what it turns the payer's debt into.
pub fn Ledger.charge(edit self, id: Id, payer: Id, terms: Int, debt: Int) -> Int {
  @unpaid.add(id)
  @cancel(id)
  if debt_after(debt, terms) > 0 { @charges[id] = Charge { payer, terms } }
  @add_debt(payer, debt_after(0, terms))
  debt_after(debt, terms)
}

pub fn Ledger.max_debt(self, payer: Id) -> Int { @max_debts.get(payer) else 0 }

// Returns the payer's debt after these parts. Those that it isn't charged for help to pay it off.
pub fn Ledger.debt_over(self, ids: [Id], payer: Id) -> Int {
  var debt = 0
  for id in ids {
    terms = if @charges.get(id) is some(charge) and charge.payer == payer {
      charge.terms
    } else {
      0
    }

    debt = debt_after(debt, terms)
  }

  debt
}

// Returns the node's unpaid parts, which cost later attempts nothing from now on.
pub fn Ledger.settle(edit self, graph: Graph, root: Id) -> List<Id> {
  var parts = List<Id>()
  schedule.explore(graph, root, id => {
    if not @unpaid.remove(id) { return false }
    @cancel(id)
    parts.push(id)
    true
  })

  parts
}

fn Ledger.cancel(edit self, id: Id) {
  charge = @charges.swap_remove(id) else return
  @add_debt(charge.payer, -debt_after(0, charge.terms))
}

fn Ledger.add_debt(edit self, payer: Id, terms: Int) {
  debt = @max_debt(payer) + terms
  if debt > 0 { @max_debts[payer] = debt } else { @max_debts.swap_remove(payer) }
}
