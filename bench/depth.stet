// Numbers that are deeper than the stack. Each function returns true if its answers are allowed.

import radicals { Pool }
import ./harness { timed }
import ./numbers { is_whole, linear, nested, root }

fn retried(edit pool: Pool, depth: Int, limit: radicals.Bits) -> Bool {
  y = pool.sqrt(linear(edit pool, 1, 1, nested(edit pool, depth)))
  _ = pool.to_fraction(y)
  pool.set_max_bits(limit)
  pool.to_fraction(y) == :irrational
    and pool.compare(pool.simplify(y), pool.integer(2)) == :less
    and pool.compare(y, pool.integer(1)) == :greater
    and is_whole(edit pool, pool.sub(linear(edit pool, 1, 1, y), y), 1)
    and is_whole(edit pool, pool.mul(root(edit pool, 2), root(edit pool, 8)), 4)
}

// Unlike a nested root, this value is written with all of its roots.
fn long_form(edit pool: Pool) -> Bool {
  pool.set_max_bits(1 << 40)
  var x = pool.integer(0), total = pool.integer(0)
  for _ in 0..40_000 {
    x = pool.sqrt(linear(edit pool, 2, 1, x))
    total = pool.add(total, x)
  }

  longer = pool.add(total, pool.sqrt(linear(edit pool, 2, 1, x)))
  is_whole(edit pool, pool.sub(linear(edit pool, 1, 1, total), total), 1)
    and pool.sign(pool.simplify(total)) == :positive
    and pool.to_fraction(longer) == :undecided
}

// Prints each verdict with its time, and returns true if all are right.
pub fn answers_all() -> Bool {
  results = [
    timed("16,000 nested roots", :ordinary, (edit pool) => retried(edit pool, 16_000, 1 << 20)),
    timed("60,000 nested roots", :ordinary, (edit pool) => retried(edit pool, 60_000, 1 << 24)),
    timed("200,000 nested roots", :ordinary, (edit pool) => retried(edit pool, 200_000, 1 << 40)),
    timed("a sum of 40,000 nested roots", :ordinary, long_form),
  ]

  not results.has(false)
}
