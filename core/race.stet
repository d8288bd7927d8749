// How a simplifying pool answers a question.
//
// Simplifying is far quicker than estimating for some numbers, and far slower for others, and
// nothing says which beforehand. So the two take turns, until one of them settles the question.
//
// A race has a `quick` evaluator of its own, for short estimates and for simplified numbers. The
// `rival` of simplifying estimates the number as it was built, with the pool's `main` evaluator.

import ./credit { Credit, Credits }
import ./evaluator { Evaluator }
import ./graph { Graph, Id }
import ./lineage { Construction }
import ./runner { Question, Runner, Standing }
import ./simplifier { Simplifier }

// An estimate this short costs less than simplifying, and settles most questions but equalities.
const quick_bits = 512

// An estimate that settles nothing earns simplifying as much work, or this many times as much if
// the value looks like zero.
const zero_share = 2

// A part that's interrupted has to start again. So a turn may run into debt by this many terms, or
// by as many as the question's earlier turns took.
const overdraft = 2048

// Building a value as nodes, and estimating them, takes about a term for this many of its bytes.
const bytes_per_built_term = 4

pub type Race {
  pub readonly quick: Evaluator,
  credits: Credits = Credits.new(),
  construction: Construction = 0,
}

pub fn Race.new(max_bits: Size) -> Race { Race { quick: Evaluator.new(max_bits) } }

// Counts the questions that follow as this construction's.
pub fn Race.turn_to(edit self, construction: Construction) {
  @construction = construction
  @quick.turn_to(construction)
}

type Outcome =
  | quick(Id)     // The quick evaluator has the answer, about the node or its simplified form.
  | simplified    // The node was simplified, but it's the main evaluator that has to answer.
  | unsimplified  // That has to answer, and the simplifier's question has yet to end.

// Returns what `decide` finds with the race's winner, or none if the question is undecided.
pub fn Race.answer<Answer: Owned>(
  edit self,
  edit main: Evaluator,
  edit simplifier: Simplifier,
  edit graph: Graph,
  id: Id,
  question: Question,
  decide: fn(edit Evaluator, Graph, Id) -> Answer?,
) -> Answer? {
  outcome = @run(edit main, edit simplifier, edit graph, id, question)
  if outcome is :quick(easy) and decide(edit @quick, graph, easy) is some(answer) { return answer }

  answer = decide(edit main, graph, id)
  if outcome is :unsimplified {
    if answer is none { simplifier.give_up(graph, id) } else { simplifier.close(graph, id) }
  }

  answer
}

fn Race.run(
  edit self,
  edit main: Evaluator,
  edit simplifier: Simplifier,
  edit graph: Graph,
  id: Id,
  question: Question,
) -> Outcome {
  claim if result is :quick(found) {
    found == id or Simplifier.simplify(id: id) returned some(found)
  }

  var short = Runner.new(id, question, quick_bits)
  _ = short.step(edit @quick, graph)
  if short.standing is :settled { return :quick(id) }

  var turns = Turns { rival: Runner.new(id, question), credit: @credits.get(@construction) }
  outcome: Outcome = if turns.find_value(edit main, edit simplifier, graph) is some(work) {
    simple = turns.use_value(edit @quick, edit main, edit simplifier, edit graph, work)
    if simple is some(found) { :quick(found) } else { :simplified }
  } else {
    :unsimplified
  }

  @credits.put(@construction, turns.credit)
  outcome
}

// The turns of one question. Simplifying goes on while it has credit, and the rival earns it more.
type Turns { rival: Runner, credit: Credit }

// Returns the work that it took to find the node's value, or none if that's too large or the rival
// settled the question first.
fn Turns.find_value(
  edit self,
  edit main: Evaluator,
  edit simplifier: Simplifier,
  graph: Graph,
) -> Int? {
  if @run_rival(edit main, graph) is :settled { return none }

  var attempt = try simplifier.start(graph, @rival.id()), paid = 0
  loop {
    turn: Int? = if @rival.standing is :stuck { none } else { @credit.terms + max(paid, overdraft) }
    progress = simplifier.advance(graph, edit attempt, turn)
    @spend(attempt.work - paid)
    paid = attempt.work
    match progress {
      :done => return paid
      :too_large => return none
      :paused => if @run_rival(edit main, graph, simplifier.held_for(attempt)) is :settled {
        return none
      }
    }
  }
}

// Builds the value that took this work to find. Returns its node, if the quick evaluator settles
// the question about that before the rival does.
fn Turns.use_value(
  edit self,
  edit quick: Evaluator,
  edit main: Evaluator,
  edit simplifier: Simplifier,
  edit graph: Graph,
  work: Int,
) -> Id? {
  claim if result is some(found) {
    Simplifier.simplify(id: (old @rival).id()) returned some(found)
  }

  building = simplifier.bytes_of(@rival.id()) / bytes_per_built_term
  @spend(building)
  if building > overdraft and @run_rival(edit main, graph) is :settled { return none }

  simple = try simplifier.simplify(edit graph, @rival.id())
  if graph.is_whole(simple, 0) { @credit.note_closed(work) }

  var runner = Runner.new(simple, @rival.question)
  loop {
    @spend(runner.step(edit quick, graph))
    if runner.standing is :settled { return simple }
    if runner.standing is :stuck or @run_rival(edit main, graph) is :settled { return none }
  }
}

// Work is free once only simplifying can answer.
fn Turns.spend(edit self, work: Int) {
  if @rival.standing is :rising { @credit.spend(work) }
}

// Runs the rival until simplifying is out of debt, and returns where it then stands.
fn Turns.run_rival(edit self, edit main: Evaluator, graph: Graph, held_bytes: Int = 0) -> Standing {
  while @credit.terms < 0 and @rival.standing is :rising {
    work = @rival.step(edit main, graph, held_bytes)
    if @rival.looks_like_zero {
      @credit.earn(zero_share * work)
    } else if @rival.standing is not :settled {
      @credit.earn(work)
    }
  }

  @rival.standing
}
