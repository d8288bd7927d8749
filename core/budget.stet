// The limits on simplifying one part, and arithmetic on integers that keeps to them.
//
// Besides capping an integer's length and a value's roots, a budget counts four things:
// - Work, in *terms*. One operation on short integers is one term, and one on long integers counts
//   as several, by the memory and the time that it takes.
// - The *turn*, which is as many of those terms as the part may take before estimates get a go.
// - Memory, as the bytes that the part allocates out of its question's room.
// - The stack, as the *levels* of recursion that are under way.

import big { Integer }
import ./memory

// Each part has this many of its own, so that a construction of simple values can be of any length.
const terms_per_part = 2048

// One part may take this many more, for each bit of the limit.
const terms_per_bit = 8

// Those are a *debt*, which cheaper parts pay off. It may reach this many for each bit.
const debt_per_bit = 16

// Arithmetic recurses once for each root that it goes through, and a level takes about 1 KB of the
// stack's 64 MB. The stack doesn't grow with the limit, so neither does this.
const max_levels = 40_000

// Why the work on a part stopped short.
pub type Stop =
  | too_large    // It needs too long an integer, or too many terms, roots or levels, by itself.
  | ran_out      // It needs more terms than the parts before it have left.
  | paused       // It needs more terms than its turn has.
  | out_of_room  // It needs more memory than its question has left.

// What a part was given of terms or of bytes, and what's left of that.
type Allowance { given: Int, left: Int }

fn Allowance.new(given: Int) -> Allowance { Allowance { given, left: given } }

pub type Budget {
  max_bits: Size,
  terms: Allowance,
  has_all_terms: Bool = true,  // Whether the part was given as many as one may take.
  pause_at: Int = 0,           // The terms that are left when the turn ends, if that's positive.
  bytes: Allowance,
  levels: Int = 0,
}

// A word is always allowed, since the graph works out such fractions at any limit.
pub fn Budget.new(max_bits: Size) -> Budget {
  bits = max(max_bits, 64)
  Budget {
    max_bits: bits,
    terms: Allowance.new(terms_per_bit * bits),
    bytes: Allowance.new(memory.room_for(bits)),
  }
}

pub fn Budget.max_roots(self) -> Size { 16 * @max_bits.isqrt() }

// Returns what a debt becomes, after a part that took this many terms.
pub fn debt_after(debt: Int, terms: Int) -> Int { max(debt + terms - terms_per_part, 0) }

pub fn Budget.start_part(edit self, room: Int, turn: Int? = none, debt: Int = 0) {
  most = terms_per_bit * @max_bits
  extra = (debt_per_bit * @max_bits - debt).clamp(0, most)
  given = terms_per_part + extra
  @terms = Allowance.new(given)
  @has_all_terms = extra == most
  @pause_at = if turn is some(terms) { (given - terms).clamp(0, given) } else { 0 }
  @bytes = Allowance.new(room)
}

pub fn Budget.spent_terms(self) -> Int { @terms.given - @terms.left }

pub fn Budget.turn_terms(self) -> Int { @terms.given - @pause_at }

pub fn Budget.allocated_bytes(self) -> Int { @bytes.given - @bytes.left }

// Each recursion on a form calls this before it goes down a level, and `ascend` when it's back.
pub fn Budget.descend(edit self) {
  @levels += 1
  if @levels > max_levels { fail Stop.too_large }
}

pub fn Budget.ascend(edit self) { @levels -= 1 }

pub fn Budget.spend(edit self, terms: Int) {
  @terms.left -= terms
  if @terms.left >= @pause_at { return }
  if @terms.left >= 0 { fail Stop.paused }
  if @has_all_terms { fail Stop.too_large } else { fail Stop.ran_out }
}

// Nothing is given back until the part is done, since forms share their memory.
pub fn Budget.allocate(edit self, bytes: Int) {
  @bytes.left -= bytes
  if @bytes.left < 0 { fail Stop.out_of_room }
}

// Fails unless a part's value may hold this integer.
pub fn Budget.keep(edit self, n: Integer) {
  if n.magnitude.bit_length() > @max_bits { fail Stop.too_large }
  @spend(terms_in(n))
}

pub fn Budget.add(edit self, a: Integer, b: Integer) -> Integer {
  claim if succeeds { result.value() == a.value() + b.value() }

  @spend(max(terms_in(a), terms_in(b)))
  memory.fitted(a.add(b), a, b)
}

// The product of two integers that could be kept is allowed, since it may yet cancel.
pub fn Budget.mul(edit self, a: Integer, b: Integer) -> Integer {
  claim if succeeds { result.value() == a.value() * b.value() }

  if a.magnitude.bit_length() + b.magnitude.bit_length() > 2 * @max_bits { fail Stop.too_large }
  @spend(product_terms(words(a), words(b)))
  a.mul(b)
}

pub fn Budget.div_exactly(edit self, n: Integer, divisor: Integer) -> Integer {
  claim if succeeds {
    divisor.value() != 0 and result.value() * divisor.value() == n.value()
  }

  division = n.div_rem_truncated(divisor) else panic("the divisor isn't zero")
  if not division.remainder.is_zero() { panic("the divisor is a factor") }
  @spend(2 * product_terms(words(division.quotient), words(divisor)))
  division.quotient
}

// The time is quadratic in the words that aren't shared, so it's only known afterward.
pub fn Budget.gcd(edit self, a: Integer, b: Integer) -> Integer {
  shorter = min(words(a), words(b))
  terms_per_word = 4 + shorter / 128
  @spend(2 * product_terms(words(a), words(b)))
  if @pause_at > 0 and @terms.left - shorter * terms_per_word < @pause_at { fail Stop.paused }

  common = a.magnitude.gcd(b.magnitude).to_integer()
  @spend(max(shorter - words(common), 0) * terms_per_word)
  common
}

// Returns none unless n is a square.
pub fn Budget.sqrt(edit self, n: Integer) -> Integer? {
  if n.negative { return none }
  @spend(2 * product_terms(words(n), words(n)))
  root = n.magnitude.sqrt().to_integer()
  if root.mul(root) == n { root } else { none }
}

// Returns how many terms it takes to hold n, or to pass over it once.
pub fn terms_in(n: Integer) -> Int { 1 + words(n) / 8 }

fn words(n: Integer) -> Size { n.magnitude.limbs.size }

// Past a few hundred words, `big` multiplies in about linear time.
pub fn product_terms(a: Size, b: Size) -> Int {
  1 + (a + b) / 8 + max(a, b) * min(min(a, b), 256) / 128
}
