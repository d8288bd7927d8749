// Which results a full cache keeps.
//
// A program builds on what it asked about lately, and on the parts just below that. So the entries
// to keep are those with a small age times lead. By age alone, one long evaluation would push out
// every other construction, which would then do the same in turn.
//
// Many short questions could do that too. So a construction that's between its questions is
// *resting*. It doesn't age, and those that are resting have a share of the cache to themselves.

import ./lineage { Construction }

const highest = 128

// A construction stops resting once the others have done this many times all of its work, since
// doing it again would then cost little beside that.
const patience = 4

// When an entry was last used.
pub type Stamp {
  construction: Construction,
  question: Int,  // By that construction's own count.
  lead: u32,      // How many steps before its end that question last read the entry.
}

type Tally { questions: Int = 0, work: Int = 0 }

// What a construction has done, and what all had when it was last active.
type History { own: Tally = Tally {}, total: Tally = Tally {} }

// Tells the age of a cache's entries.
pub type Calendar {
  construction: Construction = 0,
  current: History = History {},
  others: Map<Construction, History> = Map(),
}

pub fn Calendar.new() -> Calendar { Calendar {} }

// Counts the questions and the work that follow as this construction's.
pub fn Calendar.turn_to(edit self, construction: Construction) {
  if construction == @construction { return }
  if @current.own.questions > 0 { @others[@construction] = @current }
  @current.own = @others.swap_remove(construction)?.own else Tally {}
  @construction = construction
}

pub fn Calendar.start_question(edit self) {
  @current.own.questions += 1
  @current.total.questions += 1
}

pub fn Calendar.add_work(edit self, work: Int) {
  @current.own.work += work
  @current.total.work += work
}

pub fn Calendar.stamp(self, lead: Int) -> Stamp {
  Stamp { construction: @construction, question: @current.own.questions, lead: u32(lead) }
}

pub fn Calendar.is_of_this_construction(self, stamp: Stamp) -> Bool {
  stamp.construction == @construction
}

pub fn Calendar.is_of_this_question(self, stamp: Stamp) -> Bool {
  @is_of_this_construction(stamp) and stamp.question == @current.own.questions
}

// The level is about the logarithm of age times lead.
pub type Staleness { level: Int, is_resting: Bool }

// The age is in questions.
pub fn Calendar.staleness(self, stamp: Stamp) -> Staleness {
  is_current = @is_of_this_construction(stamp)
  last = if is_current { @current } else { @others[stamp.construction] }
  is_resting = not is_current and @current.total.work - last.total.work <= patience * last.own.work

  var age = last.own.questions - stamp.question
  if not is_resting { age += @current.total.questions - last.total.questions }
  Staleness { level: u64(age).bit_width() + u64(stamp.lead).bit_width(), is_resting }
}

// The total size of a cache's entries at each level.
pub type Census { resting: [Int; highest + 1], others: [Int; highest + 1] }

pub fn Census.new() -> Census {
  Census { resting: [0; highest + 1], others: [0; highest + 1] }
}

pub fn Census.add(edit self, entry: Staleness, size: Int) {
  if entry.is_resting { @resting[entry.level] += size } else { @others[entry.level] += size }
}

// The first levels that don't fit, and the size of the entries that do.
pub type Cutoff { resting: Int, others: Int, pub readonly kept_size: Int }

// Resting constructions keep up to a quarter of the cache, and the others up to half.
pub fn Census.cutoff(self, cache_size: Int) -> Cutoff {
  (resting, resting_size) = fitting(@resting, cache_size / 4)
  (others, others_size) = fitting(@others, cache_size / 2)
  Cutoff { resting, others, kept_size: resting_size + others_size }
}

pub fn Cutoff.keeps(self, entry: Staleness) -> Bool {
  entry.level < if entry.is_resting { @resting } else { @others }
}

fn fitting(sizes: [Int], room: Int) -> (Int, Int) {
  var used = 0
  for level, size in sizes {
    if used + size > room { return (level, used) }
    used += size
  }

  (sizes.size, used)
}
