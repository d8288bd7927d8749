// The limit on a question's memory, which is called its *room*. Sizes here are in bytes.

import big { Integer }

// The question would need more than its room.
pub data OutOfRoom {}

// At the default limit, this leaves 195 MB of 1 GB for the caches that a question isn't using, and
// for gaps in the heap. A lower limit has the same room, since it's no reason to refuse a long sum.
pub fn room_for(max_bits: Size) -> Int { 768 * max(max_bits, 1 << 20) }

// Returns what the digits take. The allocator rounds up, by as much as a quarter or a page.
pub fn size_of(n: Integer) -> Int {
  bytes = 8 * n.magnitude.limbs.size
  bytes + min(bytes / 4, 4096)
}

// A sum of a and b that cancels still has the space for their digits, which `size_of` can't see.
pub fn fitted(take sum: Integer, a: Integer, b: Integer) -> Integer {
  claim result == old sum

  spare = max(a.magnitude.limbs.size, b.magnitude.limbs.size) - sum.magnitude.limbs.size
  if spare > 2 { sum.magnitude.limbs.shrink_to_fit() }
  sum
}
