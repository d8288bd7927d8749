// Large numbers to show. Each function returns true if its text is the known one.

import big { Integer }
import radicals { Pool }
import ../demo/plane
import ./constructions
import ./harness { timed }
import ./numbers { linear, root }

const depth = 1_000_000

fn long_sum(edit pool: Pool) -> Bool {
  var total = root(edit pool, 2)
  for _ in 0..depth { total = pool.add(total, root(edit pool, 2)) }
  pool.show(total) == "√2" + " + √2".repeat(depth)
}

fn deep_roots(edit pool: Pool) -> Bool {
  var x = root(edit pool, 2)
  for _ in 0..depth { x = pool.sqrt(linear(edit pool, 2, 1, x)) }
  pool.show(x) == "√(2 + ".repeat(depth) + "√2" + ")".repeat(depth)
}

// The negations leave no text, so they mustn't take time at each use.
fn shared_negations(edit pool: Pool) -> Bool {
  var x = root(edit pool, 2)
  for _ in 0..depth { x = pool.neg(x) }
  var total = root(edit pool, 3)
  for _ in 0..depth { total = pool.sub(total, x) }
  pool.show(total) == "√3" + " - √2".repeat(depth)
}

// The integer has about as many bits as the default limit.
fn shared_integer(edit pool: Pool) -> Bool {
  large = pool.big_integer(Integer.from_int(10).pow(315_000))
  var total = root(edit pool, 2)
  for _ in 0..100_000 { total = pool.sub(total, large) }
  pool.show(total) == "√2{" - t1".repeat(100_000)} where t1 = 1{"0".repeat(315_000)}"
}

// Each step uses the last one's point many times. Only the text's size is checked.
fn long_walk(edit pool: Pool) -> Bool {
  side = constructions.squared_side(edit pool, 8)
  end = constructions.walk(edit pool, plane.point(edit pool, 1, 0), side, 10_000)
  pool.show(end.x).size < 20 * pool.size() and pool.show(pool.simplify(end.x)) == "1"
}

// Prints each verdict with its time, and returns true if all are right.
pub fn answers_all() -> Bool {
  results = [
    timed("show a sum 1,000,000 deep", :ordinary, long_sum),
    timed("show 1,000,000 nested roots", :ordinary, deep_roots),
    timed("show 1,000,000 shared negations", :ordinary, shared_negations),
    timed("show 315,000 shared digits", :ordinary, shared_integer),
    timed("show 10,000 octagon steps", :simplifying, long_walk),
  ]

  not results.has(false)
}
