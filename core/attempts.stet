// How the simplifier works through one question, and what it remembers when it gives up.

part of simplifier

// Listing a part takes about as long as this many terms.
const listing_terms = 4

// This many of a part's terms don't count as work, since a few short estimates of it take as long.
const free_terms = 64

// The work on one question.
pub type Attempt {
  root: Id,
  plan: Schedule,
  start: Mark,             // The tower before the first part.
  pub readonly work: Int,  // In terms.
  max_bytes: Int,          // The cache's size at the start, plus all that has been allocated since.
  position: Size = 0,
  charged_parts: Size = 0,
  debts: Map<Id, Int> = Map(),  // By payer. One may be too high, until `corrects_debt` is called.
}

pub type Progress = done | paused | too_large

// Returns none if the node is known to be too large. Unless the attempt gets done, its question has
// to end with `close` or `give_up`.
pub fn Simplifier.start(edit self, graph: Graph, root: Id) -> Attempt? {
  if @failures.is_stalled(graph, root, id => @cache.has(id)) {
    @failures.note_stalled(@tower)
    return none
  }

  plan = try schedule.in_room(graph, root, @room, id => {
    @cache.has(id) or @failures.is_too_large(graph, id)
  })

  @failures.spread_too_large(graph, plan.order)
  if @failures.is_too_large(graph, root) { return none }

  @cache.start_question()
  Attempt {
    root,
    plan,
    start: @tower.mark(),
    max_bytes: @cache.used_bytes,
    work: listing_terms * plan.order.size,
  }
}

// Goes on with an attempt for about `turn` terms, or if that's none, to its end.
pub fn Simplifier.advance(edit self, graph: Graph, edit attempt: Attempt, turn: Int?) -> Progress {
  claim every values: List<Ratio>, roots: List<Int> {
    if are_exact(graph, values) and @has_roots(roots) and (old self).holds(values, roots) {
      @holds(values, roots)
    }
  }

  work_before = attempt.work
  while attempt.plan.order.get(attempt.position) is some(id) {
    invariant every values: List<Ratio>, roots: List<Int> {
      if are_exact(graph, values) and @has_roots(roots) and (old self).holds(values, roots) {
        @holds(values, roots)
      }
    }

    // Earlier results don't depend on the attempt's roots, so they survive `undo`.
    invariant every values: List<Ratio>, roots: List<Int> {
      if (old self).holds(values, roots) { @holds_outside(attempt.plan.order, values, roots) }
    }

    turn_left = turn.map(terms => terms - (attempt.work - work_before))
    mark = @tower.mark()
    @take_step(graph, edit attempt, turn_left) catch stop {
      // The part is undone, so that it takes the same terms however often it has to start.
      if stop is :paused or (stop is :ran_out and @corrects_debt(graph, edit attempt, id)) {
        @tower.rewind(mark)
        if stop is :paused { return :paused }
        continue
      }

      @cache.stop_waiting(attempt.root)
      if stop is :out_of_room and @failures.has_leftovers {
        @undo(attempt)
        @drop_leftovers()
        again = @start(graph, attempt.root) else return :too_large
        attempt = Attempt { ..again, work: attempt.work }
        continue
      }

      @abandon(graph, attempt, stop, mark)
      return :too_large
    }
  }

  _ = @ledger.settle(graph, attempt.root)
  @note_answer(graph, attempt.root)
  :done
}

// Stops an attempt for good. It keeps what it finished, unless that would waste too much.
fn Simplifier.abandon(edit self, graph: Graph, attempt: Attempt, stop: Stop, mark: Mark) {
  new_bytes = @tower.bytes - attempt.start.bytes
  if @failures.can_waste(new_bytes) { @failures.note_waste(new_bytes) } else { @undo(attempt) }

  unfinished = attempt.plan.order[attempt.position..]
  @failures.note_failure(graph, unfinished, stop, @tower, mark)
  for id in unfinished { @ledger.leave_unpaid(id) }
}

// Ends a question that estimates answered. They might as well have done so before its attempt
// failed, so that counts as only a pause.
pub fn Simplifier.close(edit self, graph: Graph, root: Id) {
  @failures.undo_setback(edit @tower)
  @note_answer(graph, root)
}

// Any of the question's parts that are left keep its allowance of terms.
fn Simplifier.note_answer(edit self, graph: Graph, root: Id) {
  has_stalled_part = @ledger.record(graph, root, @failures.stalled_parts)
  @failures.note_answer(root, has_stalled_part)
  @cache.stop_waiting(root)
}

// Ends a question that wasn't answered. The parts that it finished are free from now on.
pub fn Simplifier.give_up(edit self, graph: Graph, root: Id) {
  if @failures.has_setback() { @failures.note_given_up(root, @ledger.settle(graph, root)) }
}

// Returns the bytes that an attempt is using, apart from the cache. Results may share their terms,
// and then their sizes can add up to more than was ever allocated.
pub fn Simplifier.held_for(self, attempt: Attempt) -> Int {
  min(@cache.waiting.bytes, attempt.max_bytes)
    + attempt.plan.bytes()
    + 40 * attempt.charged_parts
    + @tower.bytes
    - attempt.start.bytes
}

// Works out the attempt's next part.
fn Simplifier.take_step(edit self, graph: Graph, edit attempt: Attempt, turn: Int?) {
  claim (old @tower.radicands).is_prefix_of(@tower.radicands)
  claim every values: List<Ratio>, roots: List<Int> {
    if are_exact(graph, values) and @has_roots(roots) and (old self).holds(values, roots) {
      @holds(values, roots)
    }
  }

  claim every values: List<Ratio>, roots: List<Int> {
    if fails and (old self).holds(values, roots) { @holds(values, roots) }
  }

  claim every values: List<Ratio>, roots: List<Int> {
    if (old self).holds_outside(attempt.plan.order, values, roots) {
      @holds_outside(attempt.plan.order, values, roots)
    }
  }

  if @cache.is_full() {
    @cache.trim(kept => attempt.plan.is_read_after(kept, attempt.position - 1))
  }

  id = attempt.plan.order[attempt.position]
  payer = @payer(id, attempt)
  debt = attempt.debts.get_or_insert(payer, @ledger.max_debt(payer))
  room = @room - min(@cache.used_bytes, attempt.max_bytes) - @held_for(attempt)
  if room < 0 { fail Stop.out_of_room }

  var budget = Budget.new(@max_bits)
  budget.start_part(room, turn, debt)
  @work_out(graph, attempt.plan, id, edit budget) catch stop {
    attempt.work += if stop is :paused { budget.turn_terms() } else { budget.spent_terms() }
    fail stop
  }

  terms = budget.spent_terms()
  new_debt = @ledger.charge(id, payer, terms, debt)
  attempt.debts[payer] = new_debt
  attempt.charged_parts += Int(new_debt > 0)
  attempt.work += terms - free_terms
  @cache.add_work(terms + listing_terms)
  attempt.max_bytes += budget.allocated_bytes()
  attempt.position += 1
}

fn Simplifier.payer(self, id: Id, attempt: Attempt) -> Id { @ledger.payer(id) else attempt.root }

// A plan leaves out the parts that are cached, and so the debt that they'd pay off. This works out
// what the part's payer owes with those, and returns true if that's less than the attempt had it.
fn Simplifier.corrects_debt(self, graph: Graph, edit attempt: Attempt, part: Id) -> Bool {
  payer = @payer(part, attempt)
  assumed = attempt.debts[payer]
  askers: List<Id> = if payer == attempt.root { [payer] } else { [attempt.root, payer] }
  for asker in askers {
    room = @room - @cache.used_bytes - @held_for(attempt)
    whole = schedule.in_room(graph, asker, room, _ => false) else continue
    attempt.work += listing_terms * whole.order.size

    // The payer no longer has the part, if something between them has been found to be zero.
    at = whole.order.find(part) else continue
    var debt = @ledger.debt_over(whole.order[..at], payer)

    // In the payer's own order, parts that the attempt has done may come later.
    if asker != attempt.root {
      debt += @ledger.debt_over(whole.order[at + 1..].reversed(), payer)
    }

    attempt.debts[payer] = min(attempt.debts[payer], debt)
  }

  attempt.debts[payer] < assumed
}

// Forgets the attempt's results and roots, and leaves those of earlier questions.
fn Simplifier.undo(edit self, attempt: Attempt) {
  claim every values: List<Ratio>, roots: List<Int> {
    if (old self).holds_outside(attempt.plan.order, values, roots) { @holds(values, roots) }
  }

  for at, id in attempt.plan.order {
    invariant @cache.has_nothing_new(old @cache)
    invariant every gone in attempt.plan.order[..at] { not @cache.has(gone) }

    @cache.remove(id)
  }

  @tower.rewind(attempt.start)
}

fn Simplifier.drop_leftovers(edit self) {
  @cache.retain(id => @ledger.payer(id) is not none)
  @failures.note_leftovers_dropped()
}
