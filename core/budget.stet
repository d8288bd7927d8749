// The limits on simplifying, and arithmetic on integers that keeps to them.
//
// Work is counted in *terms*. One operation on short integers is one term, and one on long integers
// counts as several, by the memory and the time that it takes.

import big { Integer }
import ./memory { OutOfRoom }

// Each part has this many of its own, so that a construction of simple values can be of any length.
const terms_per_part = 2048

// One part may take this many more, for each bit of the limit.
const terms_per_bit = 8

// Those are a *debt*, which cheaper parts pay off. It may reach this many for each bit.
const debt_per_bit = 16

// Arithmetic recurses once for each root that it goes through, and a level takes about 1 KB of the
// stack's 64 MB. The stack doesn't grow with the limit, so neither does this.
const max_levels = 40_000

// Simplifying would need too long an integer, or too many terms or roots.
pub data TooLarge {}

// The terms ran out at a part that didn't have all of them to itself.
pub data RanOut {}

// The part in hand would take more terms than its turn has.
pub data Paused {}

pub type Budget {
  max_bits: Size,
  pub readonly balance: Int,
  pub readonly room: Int,          // The bytes that the part in hand may still allocate.
  was_full: Bool = true,           // Whether that part started with all that one may take.
  pub readonly pause_at: Int = 0,  // The balance at which its turn ends, if that's positive.
  levels: Int = 0,
}

// A word is always allowed, since the graph works out such fractions at any limit.
pub fn Budget.new(max_bits: Size) -> Budget {
  bits = max(max_bits, 64)
  Budget { max_bits: bits, balance: terms_per_bit * bits, room: memory.room_for(bits) }
}

pub fn Budget.max_roots(self) -> Size { 16 * @max_bits.isqrt() }

// Returns what a debt becomes, after a part that took this many terms.
pub fn debt_after(debt: Int, terms: Int) -> Int { max(debt + terms - terms_per_part, 0) }

pub fn Budget.start_part(edit self, room: Int, turn: Int? = none, debt: Int = 0) {
  most = terms_per_bit * @max_bits
  extra = (debt_per_bit * @max_bits - debt).clamp(0, most)
  @room = room
  @was_full = extra == most
  @balance = terms_per_part + extra
  @pause_at = if turn is some(terms) { (@balance - terms).clamp(0, @balance) } else { 0 }
}

// Each recursion on a form calls this before it goes down a level, and `ascend` when it's back.
pub fn Budget.descend(edit self) {
  @levels += 1
  if @levels > max_levels { fail TooLarge {} }
}

pub fn Budget.ascend(edit self) { @levels -= 1 }

pub fn Budget.spend(edit self, terms: Int) {
  @balance -= terms
  if @balance >= @pause_at { return }
  if @balance >= 0 { fail Paused {} }
  if @was_full { fail TooLarge {} } else { fail RanOut {} }
}

// Nothing is given back until the part is done, since forms share their memory.
pub fn Budget.allocate(edit self, bytes: Int) {
  @room -= bytes
  if @room < 0 { fail OutOfRoom {} }
}

// Fails unless a part's value may hold this integer.
pub fn Budget.keep(edit self, n: Integer) {
  if n.magnitude.bit_length() > @max_bits { fail TooLarge {} }
  @spend(terms_in(n))
}

pub fn Budget.add(edit self, a: Integer, b: Integer) -> Integer {
  claim if succeeds { result.value() == a.value() + b.value() }

  @spend(max(terms_in(a), terms_in(b)))
  memory.fitted(a.add(b), a, b)
}

// The product of two integers that could be kept is allowed, since it may yet cancel.
pub fn Budget.mul(edit self, a: Integer, b: Integer) -> Integer {
  claim if succeeds { result.value() == a.value() * b.value() }

  if a.magnitude.bit_length() + b.magnitude.bit_length() > 2 * @max_bits { fail TooLarge {} }
  @spend(product_terms(words(a), words(b)))
  a.mul(b)
}

pub fn Budget.div_exactly(edit self, n: Integer, divisor: Integer) -> Integer {
  claim if succeeds {
    divisor.value() != 0 and result.value() * divisor.value() == n.value()
  }

  division = n.div_rem_truncated(divisor) else panic("the divisor isn't zero")
  if not division.remainder.is_zero() { panic("the divisor is a factor") }
  @spend(2 * product_terms(words(division.quotient), words(divisor)))
  division.quotient
}

// The time is quadratic in the words that aren't shared, so it's only known afterward.
pub fn Budget.gcd(edit self, a: Integer, b: Integer) -> Integer {
  shorter = min(words(a), words(b))
  terms_per_word = 4 + shorter / 128
  @spend(2 * product_terms(words(a), words(b)))
  if @pause_at > 0 and @balance - shorter * terms_per_word < @pause_at { fail Paused {} }

  common = a.magnitude.gcd(b.magnitude).to_integer()
  @spend(max(shorter - words(common), 0) * terms_per_word)
  common
}

// Returns none unless n is a square.
pub fn Budget.sqrt(edit self, n: Integer) -> Integer? {
  if n.negative { return none }
  @spend(2 * product_terms(words(n), words(n)))
  root = n.magnitude.sqrt().to_integer()
  if root.mul(root) == n { root } else { none }
}

// Returns how many terms it takes to hold n, or to pass over it once.
pub fn terms_in(n: Integer) -> Int { 1 + words(n) / 8 }

fn words(n: Integer) -> Size { n.magnitude.limbs.size }

// Past a few hundred words, `big` multiplies in about linear time.
pub fn product_terms(a: Size, b: Size) -> Int {
  1 + (a + b) / 8 + max(a, b) * min(min(a, b), 256) / 128
}
