// Checks the memory of questions whose pools, or whose raised limits, are too large for the gate.

import radicals { Pool }
import ../bench/harness { capped, timed }
import ../bench/numbers { both_orders, harmonic, linear, root }

// In the separation bound, each term's denominator has 60 factors.
fn waiting_factors(edit pool: Pool) -> Bool {
  var x = root(edit pool, 2)
  for n in 1..=60 { x = pool.add(x, pool.fraction(1, 2 * n + 1)) }
  (up, down) = both_orders(edit pool, 1_200_000, (edit own, k) => linear(edit own, k, 1, x))
  pool.compare(up, down) is :equal | :undecided
}

fn waiting_short_estimates(edit pool: Pool) -> Bool {
  x = root(edit pool, 2)
  (up, down) = both_orders(edit pool, 3_000_000, (edit own, k) => linear(edit own, k, 1, x))
  pool.compare(up, down) is :equal | :undecided
}

// Nothing waits, but the list of parts is itself large.
fn many_parts(edit pool: Pool) -> Bool {
  x = root(edit pool, 2)
  var total = pool.integer(0)
  for _ in 0..30_000_000 { total = pool.add(total, x) }
  pool.compare(total, linear(edit pool, 0, 30_000_000, x)) is :equal | :undecided
    and pool.to_fraction(total) is :irrational | :undecided
}

fn main() -> u8 {
  results = [
    capped(1000, "100,000 fractions in both orders", :simplifying, (edit pool) => {
      harmonic(edit pool, 1, 100_000) is :equal | :undecided
    }),
    capped(1000, "1,200,000 bounds in both orders", :ordinary, waiting_factors),
    capped(1000, "3,000,000 terms in both orders", :ordinary, waiting_short_estimates),
    capped(1000, "a sum 30,000,000 deep", :ordinary, many_parts),
    timed("20,000 products at 2^30 bits", :ordinary, (edit pool) => {
      pool.set_max_bits(1 << 30)
      harmonic(edit pool, 2, 20_000) == :equal
    }),
  ]

  if results.has(false) { 1 } else { 0 }
}
