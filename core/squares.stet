// Finds whether an integer is a square times a product of some others, without factoring them.
//
// For an odd prime p, call an integer *odd at p* if it isn't a square modulo p, once its factors of
// p are taken out. A product is odd at p just when an odd number of its factors are, and a square
// never is. Every other integer is odd at about half of all primes.
//
// Each known integer has a *witness*: a product of it and earlier ones, which is odd at a prime of
// its own and at no earlier witness's. So at most one product of known integers can make a new one
// even at all those primes, and Gaussian elimination finds it. The result is either a square, or
// odd at some further prime, which makes it the next witness. No answer rests on chance.

import big { Integer }
import ./budget { Budget, terms_in }
import ./memory

// Smaller primes would often be factors, which take a division each to remove.
const least_prime = 1 << 12

// A product can be very long, so it's only worked out once it has been even at this many primes.
const trials = 24

// The masks have a bit for each known integer, by its position.
pub type Known {
  pub readonly n: Integer,
  witness: Integer,     // The factors of its witness.
  prime: Int,           // Where its witness is odd.
  odd_before: Integer,  // The earlier integers that are odd there.
}

pub fn Known.bytes(self) -> Int {
  memory.size_of(@n) + memory.size_of(@witness) + memory.size_of(@odd_before)
}

// `related(positions, root)` says that n times the known integers at those positions is root².
pub type Finding = related(List<Size>, Integer) | unrelated(Known)

// Each of `known` has to have been found unrelated to just those before it.
pub fn relate(n: Integer, known: [Frozen<Known>], edit budget: Budget) -> Finding {
  require not n.is_zero()

  var mask = Integer.from_int(0)
  for row in known {
    budget.spend(mask.magnitude.limbs.size / 8)
    is_mask_odd = mask.bit_and(row.odd_before).magnitude.count_ones() % 2 == 1
    if is_odd_at(n, row.prime, edit budget) != is_mask_odd { mask = mask.bit_xor(row.witness) }
  }

  var positions = List<Size>()
  for at in 0..known.size {
    if mask.magnitude.has_bit(at) { positions.push(at) }
  }

  var prime = known.last()?.prime else least_prime
  loop {
    for _ in 0..trials {
      prime = prime_after(prime)
      var rest = residue(n, prime, edit budget)
      for at in positions {
        rest = rest * residue(known[at].n, prime, edit budget) % prime
      }

      if is_square_modulo(rest, prime) { continue }

      witness = mask.bit_xor(bit(known.size))
      return :unrelated(Known {
        n,
        witness,
        prime,
        odd_before: odd_ones(known, prime, edit budget),
      })
    }

    var product = n
    for at in positions { product = budget.mul(product, known[at].n) }
    if budget.sqrt(product) is some(root) { return :related(positions, root) }
  }
}

fn bit(position: Size) -> Integer { Integer.from_int(1).shl(position) }

fn odd_ones(known: [Frozen<Known>], prime: Int, edit budget: Budget) -> Integer {
  var words = List.filled(known.size.ceil_div(64), u64(0))
  for at, row in known {
    if is_odd_at(row.n, prime, edit budget) { words[at / 64] |= u64(1) << (at % 64) }
  }

  big.Nat.from_limbs(words).to_integer()
}

fn is_odd_at(n: Integer, prime: Int, edit budget: Budget) -> Bool {
  not is_square_modulo(residue(n, prime, edit budget), prime)
}

// Returns n modulo the prime, once its factors of that prime are taken out.
fn residue(n: Integer, prime: Int, edit budget: Budget) -> Int {
  budget.spend(1)
  if n.to_int() is some(word) and word % prime != 0 { return word.floor_mod(prime) }

  var rest = n
  loop {
    budget.spend(terms_in(rest))
    division = rest.div_rem_floor(Integer.from_int(prime)) else panic("a prime isn't zero")
    remainder = division.remainder.to_int() else panic("it's less than the prime")
    if remainder != 0 { return remainder }
    rest = division.quotient
  }
}

// Euler's criterion.
fn is_square_modulo(n: Int, prime: Int) -> Bool {
  var power = 1, square = n, exponent = prime / 2
  while exponent > 0 {
    if exponent % 2 == 1 { power = power * square % prime }
    square = square * square % prime
    exponent /= 2
  }

  power == 1
}

fn prime_after(n: Int) -> Int {
  var candidate = n + 1
  while any divisor in 2..=candidate.isqrt() { candidate % divisor == 0 } { candidate += 1 }
  candidate
}

// Returns a and b such that n is a²b. It finds any square n, and the small factors of a word.
pub fn split(n: Integer, edit budget: Budget) -> (Integer, Integer) {
  require n.sign() > 0

  var outside = 1
  if n.to_int() is some(word) {
    for divisor in 2..=min(word.isqrt(), 255) {
      while word / (outside * outside) % (divisor * divisor) == 0 { outside *= divisor }
    }
  }

  rest = budget.div_exactly(n, Integer.from_int(outside * outside))
  root = budget.sqrt(rest) else return (Integer.from_int(outside), rest)
  (root.mul_int(outside), Integer.from_int(1))
}
