// Which results a full cache keeps.
//
// A program builds on what it asked about lately, and on the parts just below that. So the entries
// to keep are those with a small age times lead. By age alone, one long evaluation would push out
// every other construction, which would then do the same in turn.

pub const highest = 128

// Returns about the logarithm of age times lead. The age is in questions, and the lead is how many
// steps before its end the question last read the entry.
pub fn of(age: Int, lead: Int) -> Int { u64(age).bit_width() + u64(lead).bit_width() }

// Takes the total size of the entries of each staleness. Returns the first staleness that doesn't
// fit in `room`, and the size of those that do.
pub fn cutoff(sizes: [Int], room: Int) -> (Int, Int) {
  var used = 0
  for staleness, size in sizes {
    if used + size > room { return (staleness, used) }
    used += size
  }

  (sizes.size, used)
}
