// An order in which to visit the parts of an expression. It's found without recursion, so an
// expression can be of any depth.

import ./graph { Graph, Id }

// About what it takes to list one part.
const part_bytes = 44

pub data Schedule {
  order: List<Id>,         // Each node comes once, after its operands.
  last_use: Map<Id, u32>,  // For each operand, the last position in `order` that reads it.
}

type Visit = enter(Id) | leave(Id)

// Schedules `root` and its parts, but doesn't include or look inside a node that `is_ready`.
pub fn of(graph: Graph, root: Id, is_ready: fn(Id) -> Bool) -> Schedule {
  in_room(graph, root, Int.max_value(), is_ready) else panic("no graph is that large")
}

// As `of`, but returns none if the schedule would take more than `room` bytes.
pub fn in_room(graph: Graph, root: Id, room: Int, is_ready: fn(Id) -> Bool) -> Schedule? {
  var order = List<Id>(), last_use = Map<Id, u32>(), pending: List<Visit> = [:enter(root)]
  while pending.pop() is some(visit) {
    match visit {
      :enter(id) => {
        if last_use.has(id) { continue }
        last_use[id] = 0
        if part_bytes * last_use.size > room { return none }
        if is_ready(id) { continue }
        pending.push(:leave(id))
        (first, second) = operands_in_order(graph, id) else continue
        pending.push(:enter(second))
        pending.push(:enter(first))
      }
      :leave(id) => {
        if graph.op(id).operands() is some((a, b)) {
          last_use[a] = u32(order.size)
          last_use[b] = u32(order.size)
        }

        order.push(id)
      }
    }
  }

  Schedule { order, last_use }
}

// Visits `root`, and then the operands of each node for which `visit` returns true.
pub fn explore(graph: Graph, root: Id, visit: fn(Id) -> Bool) {
  var pending: List<Id> = [root]
  while pending.pop() is some(id) {
    if visit(id) and graph.op(id).operands() is some((a, b)) { pending.extend([a, b]) }
  }
}

// Returns true if `root` has no more distinct parts than that, and takes time in step with it.
pub fn has_at_most(graph: Graph, root: Id, parts: Int) -> Bool {
  if root < parts { return true }
  if graph.depth(root) >= parts { return false }

  var seen = Set<Id>()
  explore(graph, root, id => seen.size <= parts and seen.add(id))
  seen.size <= parts
}

// The deeper operand is visited first, so that few results wait in memory for their use.
pub fn operands_in_order(graph: Graph, id: Id) -> (Id, Id)? {
  (a, b) = try graph.op(id).operands()
  if graph.depth(a) >= graph.depth(b) { (a, b) } else { (b, a) }
}

pub fn Schedule.bytes(self) -> Int { part_bytes * @last_use.size }

// Returns true if a node that comes after `position` reads this one.
pub fn Schedule.is_read_after(self, id: Id, position: Int) -> Bool {
  @last_use.get(id) is some(last) and last > position
}

// Returns how many steps are left after the last one that reads this node, or 0 for the root.
pub fn Schedule.lead(self, id: Id) -> Int {
  if @order.last() == id { return 0 }
  @order.size - 1 - (@last_use.get(id) else panic("the node is in the schedule"))
}
