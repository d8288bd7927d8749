// What the simplifier remembers of attempts that failed, so that it doesn't repeat them, and so
// that they cost no answer about their parts.
//
// Only this file changes the record, and each field says when. A new limit starts a new record.

import bitset { BitSet }
import ./budget { Stop }
import ./graph { Graph, Id }
import ./schedule
import ./tower { Mark, Tower }

pub type Failures {
  // The nodes that can't be simplified, and so neither can what's built on them.
  // Set for a part that's too large by itself and found no roots, for what's built on one of these,
  // and for a question that's given up on.
  // Cleared, from that node on, when one of these or a suspect is found to be zero.
  too_large: Set<Id> = Set(),

  // The nodes that could make a large part small by being zero.
  // Set for an attempt's unfinished parts, when the first is too large by itself. Never cleared.
  suspects: BitSet = BitSet.new(),

  // The nodes whose attempts would fail just as an earlier one did, unless there's progress first.
  // Set when an attempt runs out of terms, or fails on a large part that found roots.
  // Cleared when a question is answered about one of these, or about what's built on a stalled
  // part, and when a stalled part is found to be zero.
  stalled: Set<Id> = Set(),

  // The nodes where that progress could come from.
  // Set for the unpaid parts of a question that's given up on. Cleared along with `stalled`.
  pub readonly stalled_parts: BitSet = BitSet.new(),

  // What the tower goes back to, if estimates answer the question in hand.
  // Set when its attempt fails or is stalled. Cleared when the question ends.
  setback: Mark? = none,

  // Whether the cache may have results that only failed attempts needed.
  // Set when an attempt fails. Cleared when a later one drops them to make room.
  pub readonly has_leftovers: Bool = false,

  // The size of the roots that failed attempts have left in the tower.
  // Raised when one fails and isn't undone. Lowered when the tower goes back to a setback.
  wasted_bytes: Int = 0,
  max_wasted_bytes: Size,
}

pub fn Failures.new(max_wasted_bytes: Size) -> Failures { Failures { max_wasted_bytes } }

// A node may have been proved zero since it was found too large.
pub fn Failures.is_too_large(self, graph: Graph, id: Id) -> Bool {
  @too_large.has(id) and not graph.is_whole(id, 0)
}

// Returns true if the root's plan would begin with that of a stalled node.
pub fn Failures.is_stalled(self, graph: Graph, root: Id, is_cached: fn(Id) -> Bool) -> Bool {
  if @stalled.is_empty() { return false }
  var id = root
  while not is_cached(id) and not @is_too_large(graph, id) {
    if @stalled.has(id) { return true }
    (first, _) = schedule.operands_in_order(graph, id) else break
    id = first
  }

  false
}

// Returns true if the question in hand has had its attempt fail.
pub fn Failures.has_setback(self) -> Bool { @setback is not none }

// Returns true if the tower may keep this many more bytes of a failed attempt's roots.
pub fn Failures.can_waste(self, bytes: Int) -> Bool { @wasted_bytes + bytes <= @max_wasted_bytes }

pub fn Failures.note_waste(edit self, bytes: Int) { @wasted_bytes += bytes }

// Notes an attempt that stopped for good at the first of its unfinished parts. The mark is the
// tower before that part, and not before the attempt, since the finished parts stay in the cache.
pub fn Failures.note_failure(
  edit self,
  graph: Graph,
  unfinished: [Id],
  stop: Stop,
  tower: Tower,
  mark: Mark,
) {
  // Parts share the roots that they find. So one that found some might fit after another.
  has_found_roots = tower.bytes > mark.bytes
  if stop is :too_large and not has_found_roots {
    @too_large.add(unfinished[0])
    @spread_too_large(graph, unfinished)
  } else if stop is not :out_of_room {
    @stall(graph, unfinished)
  }

  if stop is :too_large {
    for id in unfinished { @suspects.add(id) }
  }

  @setback = if has_found_roots { mark } else { tower.mark() }
  @has_leftovers = true
}

// Notes an attempt that wasn't started because it's stalled, which counts as failing.
pub fn Failures.note_stalled(edit self, tower: Tower) { @setback = tower.mark() }

// Marks what's built on a part that's too large, so that later questions don't walk down to it.
pub fn Failures.spread_too_large(edit self, graph: Graph, ids: [Id]) {
  if @too_large.is_empty() { return }
  for id in ids {
    (a, b) = graph.op(id).operands() else continue
    if @is_too_large(graph, a) or @is_too_large(graph, b) { @too_large.add(id) }
  }
}

// Removes the roots that the question's failed part found, as if it had only been paused.
pub fn Failures.undo_setback(edit self, edit tower: Tower) {
  mark = @setback.take() else return
  @wasted_bytes -= tower.bytes - mark.bytes
  tower.rewind(mark)
}

pub fn Failures.note_answer(edit self, root: Id, has_stalled_part: Bool) {
  if has_stalled_part or @stalled.has(root) { @unstall() }
}

pub fn Failures.note_given_up(edit self, root: Id, unpaid_parts: [Id]) {
  @setback = none
  @too_large.add(root)
  for part in unpaid_parts { @stalled_parts.add(part) }
}

// What's built on a node may not be too large, once that's found to be zero.
pub fn Failures.note_zero(edit self, zero: Id) {
  if @too_large.has(zero) or @suspects.has(zero) { @too_large.retain(id => id < zero) }
  if @stalled_parts.has(zero) { @unstall() }
}

pub fn Failures.note_leftovers_dropped(edit self) { @has_leftovers = false }

// Notes the unfinished parts whose own plans the attempt's plan begins with. They'd run out of
// terms just as it has, so they can fail at once.
fn Failures.stall(edit self, graph: Graph, unfinished: [Id]) {
  var next = unfinished[unfinished.size - 1]
  for id in reverse unfinished {
    if id != next { continue }
    @stalled.add(id)
    (first, _) = schedule.operands_in_order(graph, id) else break
    next = first
  }
}

fn Failures.unstall(edit self) { (@stalled, @stalled_parts) = (Set(), BitSet.new()) }
