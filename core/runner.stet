// A climb that's taken a step at a time, in a race. It says what each step cost, and puts off the
// separation bound until the estimates have cost as much.

import ./ball { Ball }
import ./climb { Climb, first_bits }
import ./decision
import ./evaluator { Evaluator }
import ./graph { Graph, Id }
import ./schedule

// A separation bound takes about as long as this many terms for each part.
const bound_terms = 32

pub type Question = sign | float

// Returns true if the answer needs no estimate.
pub fn Question.is_plain(self, graph: Graph, id: Id) -> Bool {
  self is :sign and decision.plain_sign(graph, id) is not none
}

fn Question.is_settled_by(self, found: Ball) -> Bool {
  match self {
    :sign => found.excludes_zero()
    :float => found.to_float() is not none
  }
}

// Once a runner is `settled`, its evaluator has the estimate that answers the question.
pub type Standing = rising | settled | stuck

pub type Runner {
  climb: Climb,
  pub readonly question: Question,
  pub readonly standing: Standing = :rising,
  pub readonly looks_like_zero: Bool = false,
  awaits_bound: Bool = false,  // Whether the last estimate was too cheap to pay for the bound.
  last_work: Int = 0,
}

pub fn Runner.new(id: Id, question: Question, bits: Size = first_bits) -> Runner {
  Runner { climb: Climb.new(id, bits), question }
}

pub fn Runner.id(self) -> Id { @climb.id }

// Makes the next estimate, and returns its work.
pub fn Runner.step(edit self, edit evaluator: Evaluator, graph: Graph, held_bytes: Int = 0) -> Int {
  if @question.is_plain(graph, @id()) {
    @standing = :settled
    return 0
  }

  work_before = evaluator.work
  found = @climb.estimate(edit evaluator, graph, held_bytes) else {
    @standing = :stuck
    return 0
  }

  // The bits can't double at the limit, so the work that's allowed for the bound does instead.
  var work = evaluator.work - work_before
  if @awaits_bound and @climb.is_at_limit { work = max(work, 2 * @last_work + bound_terms) }
  @last_work = work

  @judge(graph, found, evaluator.room - held_bytes)
  if @standing is :settled or (@awaits_bound and @climb.is_at_limit) { return work }
  if not @climb.rise(edit evaluator) { @standing = :stuck }
  work
}

// Notes what the last estimate shows, with the bound if that estimate's work pays for one.
fn Runner.judge(edit self, graph: Graph, found: Ball, room: Int) {
  if @question.is_settled_by(found) { @standing = :settled }
  @looks_like_zero = @standing is :rising and decision.looks_like_zero(found)

  @awaits_bound = @question is :sign and @looks_like_zero
  if @awaits_bound and schedule.has_at_most(graph, @id(), @last_work / bound_terms) {
    @awaits_bound = false
    if decision.is_proof_of_zero(graph, @id(), found, room) { @standing = :settled }
  }
}
