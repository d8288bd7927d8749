// How the simplifier works through one question.
//
// An *attempt* works out the question's parts in order, a step for each. If it gets done, the
// question ends there. Otherwise whoever asked has to end it, once, with `close` or `give_up`.

part of simplifier

// Listing a part takes about as long as this many terms.
const listing_terms = 4

// This many of a part's terms don't count as work, since a few short estimates of it take as long.
const free_terms = 64

// About what the ledger takes to remember a part that left a debt.
const charge_bytes = 40

pub type Attempt {
  root: Id,
  plan: Schedule,
  position: Size = 0,      // Of the next part in the plan.
  start: Mark,             // The tower before the first part.
  pub readonly work: Int,  // In terms.
  max_bytes: Int,          // The cache's size at the start, plus all that has been allocated since.
  charged_parts: Size = 0,
  debts: Map<Id, Int> = Map(),  // By payer. One may be too high, until `recount_debt` is called.
}

fn Attempt.unfinished(self) -> [Id] { @plan.order[@position..] }

fn Attempt.next_part(self) -> Id { @plan.order[@position] }

pub type Progress = done | paused | too_large

// The question that pays for a part, and the terms that it owes before that part.
type Debt { payer: Id, terms: Int }

// Returns none if the node is known to be too large.
pub fn Simplifier.start(edit self, graph: Graph, root: Id) -> Attempt? {
  if @failures.is_stalled(graph, root, id => @cache.has(id)) {
    @failures.note_stalled(@tower)
    return none
  }

  plan = try schedule.in_room(graph, root, @room, id => {
    @cache.has(id) or @failures.is_too_large(graph, id)
  })

  @failures.spread_too_large(graph, plan.order)
  if @failures.is_too_large(graph, root) { return none }

  @cache.start_question()
  Attempt {
    root,
    plan,
    start: @tower.mark(),
    max_bytes: @cache.used_bytes,
    work: listing_terms * plan.order.size,
  }
}

// Goes on with an attempt for about `turn` terms, or if that's none, to its end.
pub fn Simplifier.advance(edit self, graph: Graph, edit attempt: Attempt, turn: Int?) -> Progress {
  claim every values: List<Ratio>, roots: List<Int> {
    if are_exact(graph, values) and @has_roots(roots) and (old self).holds(values, roots) {
      @holds(values, roots)
    }
  }

  work_before = attempt.work
  while not attempt.unfinished().is_empty() {
    invariant every values: List<Ratio>, roots: List<Int> {
      if are_exact(graph, values) and @has_roots(roots) and (old self).holds(values, roots) {
        @holds(values, roots)
      }
    }

    // Earlier results don't depend on the attempt's roots, so they survive `undo`.
    invariant every values: List<Ratio>, roots: List<Int> {
      if (old self).holds(values, roots) { @holds_outside(attempt.plan.order, values, roots) }
    }

    turn_left = turn.map(terms => terms - (attempt.work - work_before))
    mark = @tower.mark()
    @take_step(graph, edit attempt, turn_left) catch stop {
      if @recover(graph, edit attempt, stop, mark) is some(progress) { return progress }
    }
  }

  _ = @ledger.settle(graph, attempt.root)
  @note_answer(graph, attempt.root)
  :done
}

// Ends a question that estimates answered. They might as well have done so before its attempt
// failed, so that counts as only a pause.
pub fn Simplifier.close(edit self, graph: Graph, root: Id) {
  @failures.undo_setback(edit @tower)
  @note_answer(graph, root)
}

// Ends a question that wasn't answered. The parts that it finished are free from now on.
pub fn Simplifier.give_up(edit self, graph: Graph, root: Id) {
  if @failures.has_setback() { @failures.note_given_up(root, @ledger.settle(graph, root)) }
}

// Any of the question's parts that are left keep its allowance of terms.
fn Simplifier.note_answer(edit self, graph: Graph, root: Id) {
  has_stalled_part = @ledger.record(graph, root, @failures.stalled_parts)
  @failures.note_answer(root, has_stalled_part)
  @cache.stop_waiting(root)
}

// Returns the bytes that an attempt is using, apart from the cache. Results may share their terms,
// and then their sizes can add up to more than was ever allocated.
pub fn Simplifier.held_for(self, attempt: Attempt) -> Int {
  min(@cache.waiting.bytes, attempt.max_bytes)
    + attempt.plan.bytes()
    + charge_bytes * attempt.charged_parts
    + @tower.bytes
    - attempt.start.bytes
}

// Works out the attempt's next part.
fn Simplifier.take_step(edit self, graph: Graph, edit attempt: Attempt, turn: Int?) {
  claim (old @tower.radicands).is_prefix_of(@tower.radicands)
  claim every values: List<Ratio>, roots: List<Int> {
    if are_exact(graph, values) and @has_roots(roots) and (old self).holds(values, roots) {
      @holds(values, roots)
    }
  }

  claim every values: List<Ratio>, roots: List<Int> {
    if fails and (old self).holds(values, roots) { @holds(values, roots) }
  }

  claim every values: List<Ratio>, roots: List<Int> {
    if (old self).holds_outside(attempt.plan.order, values, roots) {
      @holds_outside(attempt.plan.order, values, roots)
    }
  }

  if @cache.is_full() {
    @cache.trim(kept => attempt.plan.is_read_after(kept, attempt.position - 1))
  }

  debt = @next_debt(attempt)
  var budget = @next_budget(attempt, turn, debt)
  @work_out(graph, attempt.plan, attempt.next_part(), edit budget) catch stop {
    attempt.work += if stop is :paused { budget.turn_terms() } else { budget.spent_terms() }
    fail stop
  }

  @charge(edit attempt, debt, budget)
  attempt.position += 1
}

fn Simplifier.next_debt(self, attempt: Attempt) -> Debt {
  payer = @ledger.payer(attempt.next_part()) else attempt.root
  Debt { payer, terms: attempt.debts.get(payer) else @ledger.max_debt(payer) }
}

fn Simplifier.next_budget(self, attempt: Attempt, turn: Int?, debt: Debt) -> Budget {
  room = @room - min(@cache.used_bytes, attempt.max_bytes) - @held_for(attempt)
  if room < 0 { fail Stop.out_of_room }

  var budget = Budget.new(@max_bits)
  budget.start_part(room, turn, debt.terms)
  budget
}

// Enters what the part in hand took in each account: its payer's, the attempt's and the cache's.
fn Simplifier.charge(edit self, edit attempt: Attempt, debt: Debt, budget: Budget) {
  terms = budget.spent_terms()
  new_debt = @ledger.charge(attempt.next_part(), debt.payer, terms, debt.terms)
  attempt.debts[debt.payer] = new_debt

  attempt.work += terms - free_terms
  attempt.max_bytes += budget.allocated_bytes()
  attempt.charged_parts += Int(new_debt > 0)

  @cache.add_work(terms + listing_terms)
}

// Deals with a part that stopped short, given the tower's mark from before it. Returns none if the
// attempt can go on. A part that will be tried again is undone, so that it takes the same terms
// however often it has to start.
fn Simplifier.recover(
  edit self,
  graph: Graph,
  edit attempt: Attempt,
  stop: Stop,
  mark: Mark,
) -> Progress? {
  match stop {
    :paused => {
      @tower.rewind(mark)
      return :paused
    }
    :ran_out => {
      assumed = @next_debt(attempt).terms
      @recount_debt(graph, edit attempt)
      if @next_debt(attempt).terms < assumed {
        @tower.rewind(mark)
        return none
      }
    }
    :out_of_room => if @failures.has_leftovers { return @restart(graph, edit attempt) }
    :too_large => {}
  }

  @abandon(graph, attempt, stop, mark)
  :too_large
}

// A plan leaves out the parts that are cached, and so the debt that they'd pay off. This lowers the
// next part's debt to what its payer owes with those.
fn Simplifier.recount_debt(self, graph: Graph, edit attempt: Attempt) {
  payer = @next_debt(attempt).payer
  askers: List<Id> = if payer == attempt.root { [payer] } else { [attempt.root, payer] }
  for asker in askers {
    room = @room - @cache.used_bytes - @held_for(attempt)
    whole = schedule.in_room(graph, asker, room, _ => false) else continue
    attempt.work += listing_terms * whole.order.size

    // The payer no longer has the part, if something between them has been found to be zero.
    at = whole.order.find(attempt.next_part()) else continue
    var debt = @ledger.debt_over(whole.order[..at], payer)

    // In the payer's own order, parts that the attempt has done may come later.
    if asker != attempt.root {
      debt += @ledger.debt_over(whole.order[at + 1..].reversed(), payer)
    }

    attempt.debts[payer] = min(@next_debt(attempt).terms, debt)
  }
}

// Begins the attempt again, without the results that only failed questions needed. Returns none if
// it can go on.
fn Simplifier.restart(edit self, graph: Graph, edit attempt: Attempt) -> Progress? {
  @cache.stop_waiting(attempt.root)
  @undo(attempt)
  @cache.retain(id => @ledger.payer(id) is not none)
  @failures.note_leftovers_dropped()

  again = @start(graph, attempt.root) else return :too_large
  attempt = Attempt { ..again, work: attempt.work }
  none
}

// Stops an attempt for good. It keeps what it finished, unless that would waste too much.
fn Simplifier.abandon(edit self, graph: Graph, attempt: Attempt, stop: Stop, mark: Mark) {
  @cache.stop_waiting(attempt.root)
  new_bytes = @tower.bytes - attempt.start.bytes
  if @failures.can_waste(new_bytes) { @failures.note_waste(new_bytes) } else { @undo(attempt) }

  @failures.note_failure(graph, attempt.unfinished(), stop, @tower, mark)
  for id in attempt.unfinished() { @ledger.leave_unpaid(id) }
}

// Forgets the attempt's results and roots, and leaves those of earlier questions.
fn Simplifier.undo(edit self, attempt: Attempt) {
  claim every values: List<Ratio>, roots: List<Int> {
    if (old self).holds_outside(attempt.plan.order, values, roots) { @holds(values, roots) }
  }

  for at, id in attempt.plan.order {
    invariant @cache.has_nothing_new(old @cache)
    invariant every gone in attempt.plan.order[..at] { not @cache.has(gone) }

    @cache.remove(id)
  }

  @tower.rewind(attempt.start)
}
