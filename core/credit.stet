// How much simplifying may do in a race, before the estimates get their turn.
//
// A credit carries over, as a construction asks many small questions. Each construction has its
// own, since what's quick for one may be slow for another.

import ./lineage { Construction }

// A construction's credit during one question. It's a debt if it's negative.
pub type Credit { pub readonly terms: Int, head_start: Int = 0 }

pub fn Credit.earn(edit self, terms: Int) { @terms += terms }

pub fn Credit.spend(edit self, terms: Int) { @terms -= terms }

// A construction that closes will likely close again, so its next question gets a head start.
pub fn Credit.note_closed(edit self, work: Int) {
  @terms = max(@terms, 2 * work)
  @head_start = max(2 * work, 0)
}

pub type Credits {
  balances: Map<Construction, Int> = Map(),
  opening: Int = 0,  // For the next construction that has no balance yet.
}

pub fn Credits.new() -> Credits { Credits {} }

pub fn Credits.get(self, construction: Construction) -> Credit {
  Credit { terms: @balances.get(construction) else @opening }
}

// Keeps what's left of a credit after a question.
//
// Many constructions ask only one question, and the next new one is likely to be of the same kind.
// So that takes on a first question's debt or head start. The one that asked keeps just the debt
// that it ran up itself.
pub fn Credits.put(edit self, construction: Construction, credit: Credit) {
  is_first = not @balances.has(construction)
  if is_first and credit.terms < 0 {
    @balances[construction] = min(credit.terms - min(@opening, 0), 0)
    @opening = credit.terms
  } else {
    @balances[construction] = credit.terms
    if is_first { @opening = credit.head_start }
  }
}
