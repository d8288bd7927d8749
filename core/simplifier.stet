// Works out the surd of an expression's value, and builds it again as a simpler expression.

import big
import ./budget { Budget, Stop }
import ./cache { Cache }
import ./failures { Failures }
import ./form { Form, Root, are_roots, no_root }
import ./graph { Graph, Id, Op, are_exact, is_result }
import ./ledger { Ledger }
import ./lineage { Construction }
import ./memory
import ./ratio { Ratio }
import ./schedule { Schedule }
import ./surd { Surd }
import ./tower { Mark, Tower }

part attempts, proofs/simplifier

// The cache is trimmed when it passes this size, apart from what the question in hand still needs.
const default_cache_bytes = 100_000_000

// About what an entry costs apart from its value.
const entry_bytes = 256

// Only the tower's latest roots can be removed, so failed attempts may leave just this much in it.
const max_wasted_bytes = 16_000_000

// A simplifier has to be used with one graph, since it remembers nodes by position.
pub type Simplifier {
  pub readonly max_bits: Size,
  room: Int = memory.room_for(0),
  tower: Tower = Tower.new(),
  cache: Cache<Surd> = Cache.new(default_cache_bytes),
  ledger: Ledger = Ledger.new(),  // It leaves out the questions that were given up on.
  failures: Failures = Failures.new(max_wasted_bytes),
  root_nodes: Map<Root, Id> = Map(),
}

pub fn Simplifier.new(max_bits: Size) -> Simplifier {
  Simplifier { max_bits, room: memory.room_for(max_bits) }
}

pub fn Simplifier.turn_to(edit self, construction: Construction) { @cache.turn_to(construction) }

pub fn Simplifier.note_zero(edit self, zero: Id) { @failures.note_zero(zero) }

// Says that each surd in the cache has its node's value.
pub spec fn Simplifier.holds(self, values: [Ratio], roots: [Int]) -> Bool {
  every id, entry in @cache.entries {
    id < values.size and agrees(entry.value.at(roots), values[id])
  }
}

// As `holds`, but says nothing of the nodes that an attempt works out.
spec fn Simplifier.holds_outside(self, order: [Id], values: [Ratio], roots: [Int]) -> Bool {
  every id, entry in @cache.entries {
    order.has(id) or (id < values.size and agrees(entry.value.at(roots), values[id]))
  }
}

pub spec fn Simplifier.has_roots(self, roots: [Int]) -> Bool { are_roots(@tower.radicands, roots) }

// Returns a node with the same value, or none if that's too large to simplify.
pub fn Simplifier.simplify(edit self, edit graph: Graph, id: Id) -> Id? {
  value = try @value(graph, id)
  @build_roots(edit graph, value.last_root())
  graph.div(@build(edit graph, value.top), graph.big_integer(value.bottom))
}

// Returns none if the node is too large to simplify.
pub fn Simplifier.value(edit self, graph: Graph, root: Id) -> Surd? {
  claim every values: List<Ratio>, roots: List<Int> {
    if are_exact(graph, values) and @has_roots(roots) and (old self).holds(values, roots) {
      @holds(values, roots)
        and if result is some(found) {
          root < values.size and found.at(roots).is_same(values[root])
        }
    }
  }

  var started = @start(graph, root)
  if edit started is some(attempt) and @advance(graph, edit attempt, none) is :done {
    return @cache.value(root)
  }

  @give_up(graph, root)
  none
}

fn Simplifier.work_out(edit self, graph: Graph, plan: Schedule, id: Id, edit budget: Budget) {
  claim (old @tower.radicands).is_prefix_of(@tower.radicands)
  claim every values: List<Ratio>, roots: List<Int> {
    if are_exact(graph, values) and @has_roots(roots) and (old self).holds(values, roots) {
      @holds(values, roots)
    }
  }

  claim every values: List<Ratio>, roots: List<Int> {
    if fails and (old self).holds(values, roots) { @holds(values, roots) }
  }

  claim every values: List<Ratio>, roots: List<Int> {
    if plan.order.has(id) and (old self).holds_outside(plan.order, values, roots) {
      @holds_outside(plan.order, values, roots)
    }
  }

  value = @result_of(graph, graph.op(id), edit budget)
  bytes = entry_bytes + value.keep(edit budget)
  budget.allocate(entry_bytes + value.top.digit_bytes() + memory.size_of(value.bottom))

  // A part that each question uses has to stay, however long ago it was worked out.
  if graph.op(id).operands() is some((a, b)) {
    @cache.refresh(a, plan)
    @cache.refresh(b, plan)
  }

  @cache.put(id, value, bytes, plan)
}

// Returns the size of a value that an attempt has just found.
pub fn Simplifier.bytes_of(self, id: Id) -> Int { @cache.bytes_of(id) }

fn Simplifier.result_of(edit self, graph: Graph, op: Op, edit budget: Budget) -> Surd {
  claim (old @tower.radicands).is_prefix_of(@tower.radicands)
  claim every values: List<Ratio>, roots: List<Int>, x: Ratio {
    if succeeds
        and @has_roots(roots)
        and @holds(values, roots)
        and is_result(graph, op, values, x) {
      agrees(result.at(roots), x)
    }
  }

  match op {
    :fraction(x) =>
      surd.over(form.small(x.numerator), big.Integer.from_int(x.denominator), edit budget)
    :large(position) => surd.whole(:whole(graph.large_integer(position)))
    :add(a, b) => {
      (x, y) = @operands(a, b, edit budget)
      x.add(y, edit budget)
    }
    :sub(a, b) => {
      (x, y) = @operands(a, b, edit budget)
      x.sub(y, edit budget)
    }
    :mul(a, b) => {
      (x, y) = @operands(a, b, edit budget)
      x.mul(y, @tower.radicands, edit budget)
    }
    :div(a, b) => {
      (x, y) = @operands(a, b, edit budget)
      x.div(y, @tower.radicands, edit budget)
    }
    :sqrt(a) => @tower.sqrt(@cache.value(a).last_root(), @cache.value(a), edit budget)
  }
}

fn Simplifier.operands(edit self, a: Id, b: Id, edit budget: Budget) -> (Surd, Surd) {
  claim (old @tower.radicands).is_prefix_of(@tower.radicands)
  claim every values: List<Ratio>, roots: List<Int> {
    if succeeds and @has_roots(roots) and @holds(values, roots) {
      max(a, b) < values.size
        and agrees(result.0.at(roots), values[a])
        and agrees(result.1.at(roots), values[b])
    }
  }

  @tower.join(@cache.value(a), @cache.value(b), edit budget)
}

// Gives each of the field's roots a node, from the earliest, since they can nest very deeply.
fn Simplifier.build_roots(edit self, edit graph: Graph, field: Root) {
  var missing = List<Root>(), root = field
  while root != no_root and not @root_nodes.has(root) {
    missing.push(root)
    root = @tower.parent(root)
  }

  for next in reverse missing {
    @root_nodes[next] = graph.sqrt(@build(edit graph, @tower.radicands[next]))
  }
}

fn Simplifier.build(self, edit graph: Graph, x: Form) -> Id {
  match x {
    :whole(n) => graph.big_integer(n)
    :pair(root, a, b) => {
      node = @root_nodes.get(root) else panic("a field's roots are built first")
      graph.add(@build(edit graph, a.value), graph.mul(@build(edit graph, b.value), node))
    }
  }
}
