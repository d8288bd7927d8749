// Results by node, kept for later questions. The evaluator and the simplifier each have a cache.
//
// Trimming a full cache keeps the least stale results, as staleness.stet ranks them. It also keeps
// those that the question in hand has yet to read, however large they are. These are *waiting*.

import ./graph { Id }
import ./lineage { Construction }
import ./schedule { Schedule }
import ./staleness { Calendar, Census, Stamp }

pub type Entry<Value: Owned> { pub readonly value: Value, bytes: Int, stamp: Stamp }

// What the last trim kept only because it was needed.
pub data Waiting { count: Int = 0, bytes: Int = 0 }

pub type Cache<Value: Owned> {
  pub readonly entries: Map<Id, Entry<Value>> = Map(),
  pub readonly max_bytes: Size,

  // It leaves out what's waiting. A result that's replaced or removed counts until the next trim.
  pub readonly used_bytes: Int = 0,
  pub readonly waiting: Waiting = Waiting {},
  calendar: Calendar = Calendar.new(),
}

pub fn Cache.new(max_bytes: Size) -> Cache<Value> { Cache { max_bytes } }

// Says that each value was already there, under the same node.
pub spec fn Cache.has_nothing_new(self, before: Cache<Value>) -> Bool {
  every id, entry in @entries {
    before.entries.get(id) is some(known) and identical(known.value, entry.value)
  }
}

// Counts the questions and the work that follow as this construction's.
pub fn Cache.turn_to(edit self, construction: Construction) { @calendar.turn_to(construction) }

pub fn Cache.start_question(edit self) { @calendar.start_question() }

pub fn Cache.add_work(edit self, terms: Int) { @calendar.add_work(terms) }

pub fn Cache.has(self, id: Id) -> Bool { @entries.has(id) }

pub fn Cache.value(self, id: Id) -> read Value { @entry(id).value }

pub fn Cache.bytes_of(self, id: Id) -> Int { @entry(id).bytes }

fn Cache.entry(self, id: Id) -> read Entry<Value> {
  @entries.get(id) else panic("a result is kept until its last use")
}

// Stores a result that the question in hand has worked out by this plan.
pub fn Cache.put(edit self, id: Id, take value: Value, bytes: Int, plan: Schedule) {
  @used_bytes += bytes
  @entries[id] = Entry { value, bytes, stamp: @calendar.stamp(plan.lead(id)) }
}

// Makes a result as fresh as if the question in hand had worked it out.
pub fn Cache.refresh(edit self, id: Id, plan: Schedule) {
  claim @has_nothing_new(old self)

  edit entry = @entries.get(id) else panic("it was just read")
  if not @calendar.is_of_this_question(entry.stamp) { entry.stamp = @calendar.stamp(plan.lead(id)) }
}

pub fn Cache.remove(edit self, id: Id) { _ = @entries.swap_remove(id) }

pub fn Cache.retain(edit self, keeps: fn(Id) -> Bool) {
  @entries.retain((id, _) => keeps(id))
  @used_bytes = 0
  for _, entry in @entries { @used_bytes += entry.bytes }
}

pub fn Cache.is_full(self) -> Bool { @used_bytes > @max_bytes }

// Keeps the least stale entries, and those that are needed.
pub fn Cache.trim(edit self, is_needed: fn(Id) -> Bool) {
  claim @has_nothing_new(old self)

  var census = Census.new()
  for _, entry in @entries { census.add(@calendar.staleness(entry.stamp), entry.bytes) }

  cutoff = census.cutoff(@max_bytes)
  var waiting = Waiting {}
  @entries.retain((id, entry) => {
    if cutoff.keeps(@calendar.staleness(entry.stamp)) { return true }
    if not is_needed(id) { return false }
    waiting.count += 1
    waiting.bytes += entry.bytes
    true
  })

  (@used_bytes, @waiting) = (cutoff.kept_size, waiting)
}

// Trims all that was waiting but a question's answer, and gives the memory back.
pub fn Cache.shrink(edit self, answer: Id) {
  @trim(id => id == answer)
  @entries.shrink_to_fit()
}

// Counts what was waiting like any other result, and shrinks the cache if that doesn't fit.
pub fn Cache.stop_waiting(edit self, answer: Id) {
  if @used_bytes + @waiting.bytes > @max_bytes { @shrink(answer) }
  @used_bytes += @waiting.bytes
  @waiting = Waiting {}
}

// Frees the current construction's results. What the last trim kept of the others stays.
pub fn Cache.clear_construction(edit self) {
  @entries.retain((_, entry) => not @calendar.is_of_this_construction(entry.stamp))
  @trim(_ => false)
  @entries.shrink_to_fit()
}
