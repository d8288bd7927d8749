// How a simplifying pool chooses what to estimate.
//
// Simplifying is far quicker than estimating for some numbers, and far slower for others, and
// nothing says which beforehand. So the two take turns, until one of them settles the question.

import ./evaluator { Evaluator }
import ./graph { Graph, Id }
import ./lineage { Construction }
import ./runner { Question, Runner }
import ./simplifier { Simplifier }

// An estimate this short costs less than simplifying, and settles most questions but equalities.
const quick_bits = 512

// An estimate that settles nothing earns simplifying as much work, or this many times as much if
// the value looks like zero.
const zero_share = 2

// A part that's interrupted has to start again. So a turn may run into debt by this many terms, or
// by as many as the question's earlier turns took.
const overdraft = 2048

// Building a value as nodes, and estimating them, takes about a term for this many of its bytes.
const bytes_per_built_term = 4

pub type Race {
  pub quick: Evaluator,  // For short estimates and for simplified numbers.
  credit: Int = 0,       // In terms, for the question in hand.

  // A credit carries over, as a construction asks many small questions. Each construction has its
  // own, since what's quick for one may be slow for another.
  credits: Map<Construction, Int> = Map(),
  opening_credit: Int = 0,  // For the next construction that has none yet.
}

pub fn Race.new(max_bits: Size) -> Race { Race { quick: Evaluator.new(max_bits) } }

// Returns the node, or its simplified form, if `quick` will settle the question about that at once.
// Otherwise it's for `ordinary` to answer.
pub fn Race.shortcut(
  edit self,
  edit ordinary: Evaluator,
  edit simplifier: Simplifier,
  edit graph: Graph,
  id: Id,
  question: Question,
  construction: Construction,
) -> Id? {
  claim if result is some(found) {
    found == id or Simplifier.simplify(id: id) returned some(found)
  }

  var short = Runner.new(id, question, quick_bits)
  _ = short.step(edit @quick, graph)
  if short.standing is :settled { return id }

  is_new = not @credits.has(construction)
  opening = if is_new { replace(edit @opening_credit, 0) } else { 0 }
  @credit = @credits.get(construction) else opening
  found = @take_turns(edit ordinary, edit simplifier, edit graph, id, question, is_new)

  // Many constructions ask only one question, so the next new one takes on a first question's debt.
  // This one keeps just the part that it ran up itself.
  if is_new and @credit < 0 {
    @opening_credit = @credit
    @credit = min(@credit - min(opening, 0), 0)
  }

  @credits[construction] = @credit
  found
}

// Returns the node's simplified form, if that settles the question before `ordinary` does.
fn Race.take_turns(
  edit self,
  edit ordinary: Evaluator,
  edit simplifier: Simplifier,
  edit graph: Graph,
  id: Id,
  question: Question,
  is_new: Bool,
) -> Id? {
  claim if result is some(found) { Simplifier.simplify(id: id) returned some(found) }

  var rival = Runner.new(id, question)
  work = @simplifying_work(edit rival, edit ordinary, edit simplifier, graph) else {
    if rival.standing is :settled { simplifier.close(graph, id) }
    return none
  }

  building = simplifier.bytes_of(id) / bytes_per_built_term
  @spend(building, rival)
  if building > overdraft and @is_beaten(edit rival, edit ordinary, graph) { return none }

  var simple = Runner.new(try simplifier.simplify(edit graph, id), question)

  // A construction that closes will likely close again, so its next question gets a head start. If
  // this was its first, the next new construction is likely to be of the same kind.
  if graph.is_whole(simple.id(), 0) {
    @credit = max(@credit, 2 * work)
    if is_new { @opening_credit = max(2 * work, 0) }
  }

  loop {
    @spend(simple.step(edit @quick, graph), rival)
    if simple.standing is :settled { return simple.id() }
    if simple.standing is :stuck or @is_beaten(edit rival, edit ordinary, graph) { return none }
  }
}

// Returns the work that it took to find the node's value, or none if that's too large or the rival
// settled the question first.
fn Race.simplifying_work(
  edit self,
  edit rival: Runner,
  edit ordinary: Evaluator,
  edit simplifier: Simplifier,
  graph: Graph,
) -> Int? {
  if @is_beaten(edit rival, edit ordinary, graph) { return none }

  var attempt = try simplifier.start(graph, rival.id()), paid = 0
  loop {
    turn: Int? = if rival.standing is :stuck { none } else { @credit + max(paid, overdraft) }
    progress = simplifier.advance(graph, edit attempt, turn)
    @spend(attempt.work - paid, rival)
    paid = attempt.work
    if progress is :done { return paid }
    if progress is :too_large
        or @is_beaten(edit rival, edit ordinary, graph, simplifier.held_for(attempt)) {
      return none
    }
  }
}

// Work is free once only simplifying can answer.
fn Race.spend(edit self, work: Int, rival: Runner) {
  if rival.standing is :rising { @credit -= work }
}

// Runs the rival until simplifying is out of debt, and returns true if it settles the question.
fn Race.is_beaten(
  edit self,
  edit rival: Runner,
  edit ordinary: Evaluator,
  graph: Graph,
  held_bytes: Int = 0,
) -> Bool {
  while @credit < 0 and rival.standing is :rising {
    work = rival.step(edit ordinary, graph, held_bytes)
    if rival.looks_like_zero {
      @credit += zero_share * work
    } else if rival.standing is not :settled {
      @credit += work
    }
  }

  rival.standing is :settled
}
