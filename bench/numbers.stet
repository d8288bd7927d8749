// Numbers that the benchmarks and the tests build.

import big { Integer }
import radicals { Number, Pool, Problem }

pub const primes = [
  2, 3, 5, 7, 11, 13, 17, 19, 23, 29, 31, 37, 41, 43, 47,
  53, 59, 61, 67, 71, 73, 79, 83, 89, 97, 101, 103, 107, 109, 113,
]

pub fn root(edit pool: Pool, n: Int) -> Number { pool.sqrt(pool.integer(n)) }

// Returns a + bx.
pub fn linear(edit pool: Pool, a: Int, b: Int, x: Number) -> Number {
  pool.add(pool.integer(a), pool.mul(pool.integer(b), x))
}

pub fn two_to(edit pool: Pool, n: Size) -> Number { pool.big_integer(Integer.from_int(1).shl(n)) }

pub fn two_to_minus(edit pool: Pool, n: Size) -> Number {
  pool.div(pool.integer(1), two_to(edit pool, n))
}

pub fn squared(edit pool: Pool, take x: Number, times: Int) -> Number {
  for _ in 0..times { x = pool.mul(x, x) }
  x
}

pub fn sum_of_roots(edit pool: Pool, radicands: [Int]) -> Number {
  var sum = pool.integer(0)
  for n in radicands { sum = pool.add(sum, root(edit pool, n)) }
  sum
}

// Multiplies x by a + b√n for each radicand. With primes, that doubles its terms each time.
pub fn product(edit pool: Pool, take x: Number, a: Int, b: Int, radicands: [Int]) -> Number {
  for n in radicands { x = pool.mul(x, linear(edit pool, a, b, root(edit pool, n))) }
  x
}

// Returns √(2 + √(2 + …)).
pub fn nested(edit pool: Pool, depth: Int) -> Number {
  var x = pool.integer(0)
  for _ in 0..depth { x = pool.sqrt(linear(edit pool, 2, 1, x)) }
  x
}

// Returns Ramanujan's √(1 + 2√(1 + 3√(1 + …))), cut off at this depth. Its limit is 3.
pub fn ramanujan(edit pool: Pool, depth: Int) -> Number {
  var x = pool.integer(1)
  for k in reverse 2..=depth { x = pool.sqrt(linear(edit pool, 1, k, x)) }
  x
}

// Adds the same terms in both orders, so that each has to wait for its second use.
pub fn both_orders(
  edit pool: Pool,
  count: Int,
  term: fn(edit Pool, Int) -> Number fails Problem,
) -> (Number, Number) {
  var up = pool.integer(0), down = pool.integer(0)
  for k in 1..=count { up = pool.add(up, term(edit pool, k)) }
  for k in reverse 1..=count { down = pool.add(down, term(edit pool, k)) }
  (up, down)
}

// Compares the two sums of √n/k.
pub fn harmonic(edit pool: Pool, n: Int, count: Int) -> radicals.Order {
  top = root(edit pool, n)
  (up, down) = both_orders(edit pool, count, (edit own, k) => own.div(top, own.integer(k)))
  pool.compare(up, down)
}

pub fn is_whole(edit pool: Pool, x: Number, n: Int) -> Bool {
  pool.to_fraction(x) == :fraction(Integer.from_int(n), Integer.from_int(1))
}
