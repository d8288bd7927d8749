// Large questions whose answers are known. Each function returns true if it gets them.

import radicals { Order, Pool }
import ../demo/plane { Point }
import ./constructions { gauss_cosine, turn }
import ./harness { timed }
import ./numbers { linear, nested, root, two_to_minus }

// Builds a million numbers, and compares each with the one before.
fn easy_comparisons(edit pool: Pool) -> Bool {
  var last = pool.integer(0)
  for n in 1..=1_000_000 {
    next = pool.sqrt(linear(edit pool, n, 1, root(edit pool, 2)))
    if pool.compare(last, next) != :less { return false }
    last = next
  }

  true
}

// √(n² + 2 + 2n√2) is n + √2.
fn small_equalities(edit pool: Pool) -> Bool {
  for n in 1..=100_000 {
    two = root(edit pool, 2)
    disguised = pool.sqrt(linear(edit pool, n * n + 2, 2 * n, two))
    if pool.compare(disguised, linear(edit pool, n, 1, two)) != :equal { return false }
  }

  true
}

// Gauss's formula for x = 2cos(2π/17). Four doublings of the angle bring it back to the same
// cosine.
fn seventeen_gon(edit pool: Pool) -> Bool {
  x = pool.mul(pool.integer(2), gauss_cosine(edit pool))
  var doubled = x
  for _ in 0..4 {
    doubled = pool.sub(pool.mul(doubled, doubled), pool.integer(2))
  }

  pool.compare(doubled, x) == :equal
}

// Each step is built on the last, so the point ends up six constructions deep.
fn hexagon_walk(edit pool: Pool) -> Bool {
  (center, start) = (plane.point(edit pool, 3, 4), plane.point(edit pool, 10, -7))
  ring = plane.circle(edit pool, center, center, start)
  var corner = start
  for _ in 0..6 {
    corner = plane.circles_meet(edit pool, ring, plane.circle(edit pool, corner, corner, center))
  }

  pool.compare(corner.x, start.x) == :equal
}

// Halves a right angle again and again, and doubles it back. Each halving nests another root.
fn nested_roots(edit pool: Pool, depth: Int, expected: Order) -> Bool {
  var x = nested(edit pool, depth)
  for _ in 0..depth {
    x = pool.sub(
      pool.mul(pool.add(x, pool.integer(1)), pool.sub(x, pool.integer(1))),
      pool.integer(1),
    )
  }

  pool.compare(x, pool.integer(0)) == expected
}

// The sum of 1 / (√n + √(n + 1)) telescopes.
fn telescope(edit pool: Pool, terms: Int) -> Bool {
  var total = pool.integer(0)
  for n in 1..=terms {
    pair = pool.add(root(edit pool, n), root(edit pool, n + 1))
    total = pool.add(total, pool.div(pool.integer(1), pair))
  }

  pool.compare(total, linear(edit pool, -1, 1, root(edit pool, terms + 1))) == :equal
}

// Adds √2 a million times, which is as deep as an expression of that size can be.
fn long_sum(edit pool: Pool) -> Bool {
  term = root(edit pool, 2)
  var total = pool.integer(0)
  for _ in 0..1_000_000 { total = pool.add(total, term) }
  pool.compare(total, linear(edit pool, 0, 1_000_000, term)) == :equal
}

// Turns a point by the angle whose cosine is 3/5, and back again. The bound needs many bits, and
// there are many nodes to evaluate.
fn rotations(edit pool: Pool, turns: Int) -> Bool {
  start = root(edit pool, 2)
  cosine = pool.fraction(3, 5)
  var at = Point { x: start, y: pool.integer(1) }
  for step in 0..2 * turns {
    at = turn(edit pool, at, cosine, pool.fraction(if step < turns { 4 } else { -4 }, 5))
  }

  pool.compare(at.x, start) == :equal
}

// x -> 2x√(1 - x²) doubles an angle, so it loses at least a bit at each step. Every root needs a
// sign.
fn chaos(edit pool: Pool) -> Bool {
  one = pool.integer(1)
  var x = pool.fraction(1, 3)
  for _ in 0..5_000 {
    x = pool.mul(pool.add(x, x), pool.sqrt(pool.sub(one, pool.mul(x, x))))
  }

  pool.compare(x, one) == :less
}

// The two sides differ by 2^-1,000,000, just inside the default limit.
fn near_miss(edit pool: Pool) -> Bool {
  two = root(edit pool, 2)
  above = pool.add(linear(edit pool, 1, 1, two), two_to_minus(edit pool, 1_000_000))
  pool.compare(pool.sqrt(linear(edit pool, 3, 2, two)), above) == :less
}

// Prints each verdict with its time, and returns true if all are right.
pub fn answers_all() -> Bool {
  results = [
    timed("1,000,000 easy comparisons", :ordinary, easy_comparisons),
    timed("100,000 small equalities", :ordinary, small_equalities),
    timed("Gauss's 17-gon", :ordinary, seventeen_gon),
    timed("a hexagon, step by step", :ordinary, hexagon_walk),
    timed("8 nested roots", :ordinary, (edit pool) => nested_roots(edit pool, 8, :equal)),
    timed("20 nested roots", :ordinary, (edit pool) => nested_roots(edit pool, 20, :undecided)),
    timed("a sum with the roots of 1 to 30", :ordinary, (edit pool) => telescope(edit pool, 29)),
    timed("a sum 1,000,000 deep", :ordinary, long_sum),
    timed("10,000 rotations", :ordinary, (edit pool) => rotations(edit pool, 5_000)),
    timed("5,000 chaotic steps", :ordinary, chaos),
    timed("a difference of 2^-1,000,000", :ordinary, near_miss),
  ]

  not results.has(false)
}
