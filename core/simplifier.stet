// Works out the surd of an expression's value, and builds it again as a simpler expression.

import big
import ./budget { Budget, Paused, RanOut, TooLarge }
import ./form { Form, Root, are_roots, no_root }
import ./graph { Graph, Id, Op }
import ./ledger { Ledger }
import ./memory { OutOfRoom }
import ./ratio { Ratio }
import ./schedule { Schedule }
import ./staleness
import ./surd { Surd }
import ./tower { Tower }

part proofs/simplifier

// The cache is trimmed when it passes this size, apart from what the question in hand still needs.
const default_cache_bytes = 100_000_000

// About what an entry costs apart from its value.
const entry_bytes = 256

// Listing a part takes about as long as this many terms.
const listing_terms = 4

// This many of a part's terms don't count as work, since a few short estimates of it take as long.
const free_terms = 64

// The tower can't be trimmed, so it starts afresh once failed questions have added this much to it.
const max_wasted_bytes = 16_000_000

type Entry {
  value: Surd,
  bytes: Int,
  question: Int,  // The latest call of `value` that read it.
  lead: Int,      // How many steps before its end that call last read it.
}

fn Entry.staleness(self, latest_question: Int) -> Int {
  staleness.of(latest_question - @question, @lead)
}

// A simplifier has to be used with one graph, since it remembers nodes by position.
pub type Simplifier {
  pub readonly max_bits: Size,
  room: Int = memory.room_for(0),
  tower: Tower = Tower.new(),
  cache: Map<Id, Entry> = Map(),
  cache_bytes: Size = default_cache_bytes,
  used_bytes: Int = 0,
  waiting_bytes: Int = 0,  // What the last trim kept only because it was needed.
  wasted_bytes: Int = 0,
  has_leftovers: Bool = false,  // Whether the cache has results that only failed questions needed.
  latest_question: Int = 0,
  ledger: Ledger = Ledger.new(),  // It leaves out the questions that were given up on.
  too_large: Set<Id> = Set(),
  stalled: Set<Id> = Set(),  // These would run out of terms, unless an answer changes that first.
  last_stalled: Id = 0,
  root_nodes: Map<Root, Id> = Map(),
}

// The work on one question.
pub type Attempt {
  root: Id,
  plan: Schedule,
  tower_bytes: Int,        // The tower's size at the start.
  pub readonly work: Int,  // In terms.
  position: Size = 0,
  terms: Map<Id, Int> = Map(),       // What each part took, if that left its budget short.
  budgets: Map<Id, Budget> = Map(),  // By payer.
}

pub type Progress = done | paused | too_large

pub fn Simplifier.new(max_bits: Size) -> Simplifier {
  Simplifier { max_bits, room: memory.room_for(max_bits) }
}

// Says that `values` has a value for each node, which is what its op gives for its operands'
// values.
pub spec fn are_exact(graph: Graph, values: [Ratio]) -> Bool {
  values.size == graph.size() and every id: Id {
    if id < values.size { is_result(graph, graph.op(id), values, values[id]) }
  }
}

spec fn is_result(graph: Graph, op: Op, values: [Ratio], x: Ratio) -> Bool {
  if op.operands() is some((a, b)) and max(a, b) >= values.size { return false }
  match op {
    :fraction(constant) => x == constant.value()
    :large(position) => graph.large_value(position) is some(n) and x == ratio.whole(n)
    :add(a, b) => x == values[a].plus(values[b])
    :sub(a, b) => x == values[a].minus(values[b])
    :mul(a, b) => x == values[a].times(values[b])
    :div(a, b) => values[b].top != 0 and x == values[a].over(values[b])
    :sqrt(a) => x.is_root_of(values[a])
  }
}

// Says that each surd in the cache has its node's value.
pub spec fn Simplifier.holds(self, values: [Ratio], roots: [Int]) -> Bool {
  every id, entry in @cache {
    id < values.size and agrees(entry.value.at(roots), values[id])
  }
}

pub spec fn Simplifier.has_roots(self, roots: [Int]) -> Bool { are_roots(@tower.radicands, roots) }

// Returns a node with the same value, or none if that's too large to simplify.
pub fn Simplifier.simplify(edit self, edit graph: Graph, id: Id) -> Id? {
  value = try @value(graph, id)
  @build_roots(edit graph, value.last_root())
  graph.div(@build(edit graph, value.top), graph.big_integer(value.bottom))
}

// Returns none if the node is too large to simplify.
pub fn Simplifier.value(edit self, graph: Graph, root: Id) -> Surd? {
  claim every values: List<Ratio>, roots: List<Int> {
    if are_exact(graph, values) and @has_roots(roots) and (old self).holds(values, roots) {
      @holds(values, roots)
        and if result is some(found) {
          root < values.size and found.at(roots).is_same(values[root])
        }
    }
  }

  var attempt = try @start(graph, root)
  if @advance(graph, edit attempt, none) is :done { @cached(root) } else { none }
}

// Returns none if the node is known to be too large.
pub fn Simplifier.start(edit self, graph: Graph, root: Id) -> Attempt? {
  if @is_stalled(graph, root) { @too_large.add(root) }
  plan = try schedule.in_room(graph, root, @room, id => @cache.has(id) or @is_too_large(graph, id))
  @spread_too_large(graph, plan.order)
  if @is_too_large(graph, root) { return none }

  @latest_question += 1
  Attempt { root, plan, tower_bytes: @tower.bytes, work: listing_terms * plan.order.size }
}

// Goes on with an attempt for about `turn` terms, or if that's none, to its end.
pub fn Simplifier.advance(edit self, graph: Graph, edit attempt: Attempt, turn: Int?) -> Progress {
  claim every values: List<Ratio>, roots: List<Int> {
    if are_exact(graph, values) and @has_roots(roots) and (old self).holds(values, roots) {
      @holds(values, roots)
    }
  }

  work_before = attempt.work
  while attempt.plan.order.get(attempt.position) is some(id) {
    invariant every values: List<Ratio>, roots: List<Int> {
      if are_exact(graph, values) and @has_roots(roots) and (old self).holds(values, roots) {
        @holds(values, roots)
      }
    }

    turn_left = turn.map(terms => terms - (attempt.work - work_before))
    @take_step(graph, edit attempt, turn_left) catch problem {
      if problem is Paused(_) { return :paused }
      if problem is RanOut(_) and not @is_overdrawn(graph, attempt, id) {
        _ = attempt.budgets.swap_remove(@payer(id, attempt))
        continue
      }

      @clean_up_after(attempt)
      if problem is OutOfRoom(_) and @has_leftovers {
        @drop_leftovers()
        again = @start(graph, attempt.root) else return :too_large
        attempt = Attempt { ..again, work: attempt.work }
        continue
      }

      @too_large.add(if problem is TooLarge(_) { id } else { attempt.root })
      @spread_too_large(graph, attempt.plan.order)
      if problem is RanOut(_) { @stall(graph, attempt) }
      @has_leftovers = true
      return :too_large
    }
  }

  @close(graph, attempt.root)
  :done
}

// Ends a question that was answered. Any of its parts that are left keep its allowance of terms.
pub fn Simplifier.close(edit self, graph: Graph, root: Id) {
  if @ledger.record(graph, root) is some(earliest) { @unstall(earliest) }
  @stop_waiting(root)
}

// Returns the bytes that an attempt is using, apart from the cache.
pub fn Simplifier.held_for(self, attempt: Attempt) -> Int {
  @waiting_bytes
    + attempt.plan.bytes()
    + 32 * attempt.terms.size
    + @tower.bytes
    - attempt.tower_bytes
}

// Works out the attempt's next part.
fn Simplifier.take_step(edit self, graph: Graph, edit attempt: Attempt, turn: Int?) {
  claim (old @tower.radicands).is_prefix_of(@tower.radicands)
  claim every values: List<Ratio>, roots: List<Int> {
    if are_exact(graph, values) and @has_roots(roots) and (old self).holds(values, roots) {
      @holds(values, roots)
    }
  }

  if @used_bytes > @cache_bytes {
    @trim(kept => attempt.plan.is_read_after(kept, attempt.position - 1))
  }

  id = attempt.plan.order[attempt.position]
  payer = @payer(id, attempt)
  var budget = attempt.budgets.get(payer) else Budget.new(@max_bits)
  budget.start_part(@room, turn)
  budget.allocate(@used_bytes + @held_for(attempt))

  // A part that's paused isn't charged to its payer, since it will start again.
  balance = budget.balance
  @work_out(graph, attempt.plan, id, edit budget) catch problem {
    if problem is RanOut(_) { attempt.terms[id] = balance - budget.balance }
    attempt.work += balance - if problem is Paused(_) { budget.pause_at } else { budget.balance }
    fail problem
  }

  if not budget.is_full() { attempt.terms[id] = balance - budget.balance }
  attempt.work += balance - budget.balance - free_terms
  attempt.budgets[payer] = budget
  attempt.position += 1
}

fn Simplifier.payer(self, id: Id, attempt: Attempt) -> Id { @ledger.payer(id) else attempt.root }

// A plan leaves out the parts that are cached, and so the terms that they'd earn for costly ones.
// Returns true if the terms would have run out at this part even with those.
fn Simplifier.is_overdrawn(self, graph: Graph, attempt: Attempt, part: Id) -> Bool {
  payer = @payer(part, attempt)
  askers: List<Id> = if payer == attempt.root { [payer] } else { [attempt.root, payer] }
  askers.all(asker => {
    room = @room - @used_bytes - @held_for(attempt)
    whole = schedule.in_room(graph, asker, room, _ => false) else return true
    var budget = Budget.new(@max_bits)
    for id in whole.order {
      budget.start_part(room)
      if @payer(id, attempt) == payer and attempt.terms.get(id) is some(terms) {
        budget.spend(terms) catch _ { return true }
      }
    }

    false
  })
}

// Frees the results that an attempt kept waiting, apart from its answer.
fn Simplifier.stop_waiting(edit self, root: Id) {
  if @used_bytes + @waiting_bytes > @cache_bytes {
    @trim(kept => kept == root)
    @cache.shrink_to_fit()
  }

  @used_bytes += replace(edit @waiting_bytes, 0)
}

// Frees the memory of an attempt that has failed.
fn Simplifier.clean_up_after(edit self, attempt: Attempt) {
  @stop_waiting(attempt.root)
  @wasted_bytes += @tower.bytes - attempt.tower_bytes
  if @wasted_bytes <= max_wasted_bytes { return }

  (@tower, @root_nodes, @wasted_bytes) = (Tower.new(), Map(), 0)
  (@cache, @used_bytes) = (Map(), 0)
}

fn Simplifier.drop_leftovers(edit self) {
  @cache.retain((id, _) => @ledger.payer(id) is not none)
  @has_leftovers = false
  @used_bytes = 0
  for _, entry in @cache { @used_bytes += entry.bytes }
}

// Returns true if the root's plan would begin with that of a stalled node.
fn Simplifier.is_stalled(self, graph: Graph, root: Id) -> Bool {
  if @stalled.is_empty() { return false }
  var id = root
  while not @cache.has(id) and not @is_too_large(graph, id) {
    if @stalled.has(id) { return true }
    (first, _) = schedule.operands_in_order(graph, id) else break
    id = first
  }

  false
}

// Notes the unfinished parts whose own plans the attempt's plan begins with. They'd run out of
// terms just as it has, so they can fail at once.
fn Simplifier.stall(edit self, graph: Graph, attempt: Attempt) {
  var next = attempt.root
  for id in reverse attempt.plan.order[attempt.position..] {
    if id != next { continue }
    @stalled.add(id)
    (first, _) = schedule.operands_in_order(graph, id) else break
    next = first
  }

  @last_stalled = max(@last_stalled, attempt.root)
}

// Gives the stalled nodes another chance, if one of them could be built on this one.
fn Simplifier.unstall(edit self, changed: Id) {
  if changed <= @last_stalled { (@stalled, @last_stalled) = (Set(), 0) }
}

// What's built on a node may not be too large, once that's found to be zero.
pub fn Simplifier.note_zero(edit self, zero: Id) {
  if @too_large.has(zero) { @too_large.retain(id => id < zero) }
  @unstall(zero)
}

// A node may have been proved zero since it was found too large.
fn Simplifier.is_too_large(self, graph: Graph, id: Id) -> Bool {
  @too_large.has(id) and not graph.is_whole(id, 0)
}

// Marks what's built on a part that's too large, so that later questions don't walk down to it.
fn Simplifier.spread_too_large(edit self, graph: Graph, ids: [Id]) {
  if @too_large.is_empty() { return }
  for id in ids {
    (a, b) = graph.op(id).operands() else continue
    if @is_too_large(graph, a) or @is_too_large(graph, b) { @too_large.add(id) }
  }
}

fn Simplifier.work_out(edit self, graph: Graph, plan: Schedule, id: Id, edit budget: Budget) {
  claim (old @tower.radicands).is_prefix_of(@tower.radicands)
  claim every values: List<Ratio>, roots: List<Int> {
    if are_exact(graph, values) and @has_roots(roots) and (old self).holds(values, roots) {
      @holds(values, roots)
    }
  }

  value = @result_of(graph, graph.op(id), edit budget)
  bytes = entry_bytes + value.keep(edit budget)
  if graph.op(id).operands() is some((a, b)) {
    @refresh(a, plan)
    @refresh(b, plan)
  }

  @used_bytes += bytes
  @cache[id] = Entry { value, bytes, question: @latest_question, lead: plan.lead(id) }
}

// A part that each question uses has to stay, however long ago it was worked out.
fn Simplifier.refresh(edit self, id: Id, plan: Schedule) {
  claim every values: List<Ratio>, roots: List<Int> {
    if (old self).holds(values, roots) { @holds(values, roots) }
  }

  edit entry = @cache.get(id) else panic("it was just read")
  if entry.question == @latest_question { return }
  entry.question = @latest_question
  entry.lead = plan.lead(id)
}

// Keeps the least stale entries that fit in half of the cache, and those that are needed.
fn Simplifier.trim(edit self, is_needed: fn(Id) -> Bool) {
  claim every values: List<Ratio>, roots: List<Int> {
    if (old self).holds(values, roots) { @holds(values, roots) }
  }

  var sizes = [0; staleness.highest + 1]
  now = @latest_question
  for _, entry in @cache { sizes[entry.staleness(now)] += entry.bytes }

  (cutoff, kept_bytes) = staleness.cutoff(sizes, @cache_bytes / 2)
  (@used_bytes, @waiting_bytes) = (kept_bytes, 0)
  @cache.retain((id, entry) => entry.staleness(now) < cutoff or is_needed(id))
  for _, entry in @cache {
    if entry.staleness(now) >= cutoff { @waiting_bytes += entry.bytes }
  }
}

fn Simplifier.entry(self, id: Id) -> read Entry {
  @cache.get(id) else panic("a result is kept until its last use")
}

// Returns the size of a value that an attempt has just found.
pub fn Simplifier.bytes_of(self, id: Id) -> Int { @entry(id).bytes }

fn Simplifier.cached(self, id: Id) -> read Surd { @entry(id).value }

fn Simplifier.result_of(edit self, graph: Graph, op: Op, edit budget: Budget) -> Surd {
  claim (old @tower.radicands).is_prefix_of(@tower.radicands)
  claim every values: List<Ratio>, roots: List<Int>, x: Ratio {
    if succeeds
        and @has_roots(roots)
        and @holds(values, roots)
        and is_result(graph, op, values, x) {
      agrees(result.at(roots), x)
    }
  }

  match op {
    :fraction(x) =>
      surd.over(form.small(x.numerator), big.Integer.from_int(x.denominator), edit budget)
    :large(position) => surd.whole(:whole(graph.large_integer(position)))
    :add(a, b) => {
      (x, y) = @operands(a, b, edit budget)
      x.add(y, edit budget)
    }
    :sub(a, b) => {
      (x, y) = @operands(a, b, edit budget)
      x.sub(y, edit budget)
    }
    :mul(a, b) => {
      (x, y) = @operands(a, b, edit budget)
      x.mul(y, @tower.radicands, edit budget)
    }
    :div(a, b) => {
      (x, y) = @operands(a, b, edit budget)
      x.div(y, @tower.radicands, edit budget)
    }
    :sqrt(a) => @tower.sqrt(@cached(a).last_root(), @cached(a), edit budget)
  }
}

fn Simplifier.operands(edit self, a: Id, b: Id, edit budget: Budget) -> (Surd, Surd) {
  claim (old @tower.radicands).is_prefix_of(@tower.radicands)
  claim every values: List<Ratio>, roots: List<Int> {
    if succeeds and @has_roots(roots) and @holds(values, roots) {
      max(a, b) < values.size
        and agrees(result.0.at(roots), values[a])
        and agrees(result.1.at(roots), values[b])
    }
  }

  @tower.join(@cached(a), @cached(b), edit budget)
}

// Gives each of the field's roots a node, from the earliest, since they can nest very deeply.
fn Simplifier.build_roots(edit self, edit graph: Graph, field: Root) {
  var missing = List<Root>(), root = field
  while root != no_root and not @root_nodes.has(root) {
    missing.push(root)
    root = @tower.parent(root)
  }

  for next in reverse missing {
    @root_nodes[next] = graph.sqrt(@build(edit graph, @tower.radicands[next]))
  }
}

fn Simplifier.build(self, edit graph: Graph, x: Form) -> Id {
  match x {
    :whole(n) => graph.big_integer(n)
    :pair(root, a, b) => {
      node = @root_nodes.get(root) else panic("a field's roots are built first")
      graph.add(@build(edit graph, a.value), graph.mul(@build(edit graph, b.value), node))
    }
  }
}
