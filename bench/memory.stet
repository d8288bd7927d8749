// Questions that could take gigabytes. Each function returns true if its answers are allowed.

import radicals { Number, Pool, Problem }
import unix
import ./constructions { root }
import ./simplifying { timed }

// Adds the same terms in both orders, so that each has to wait for its second use.
pub fn both_orders(
  edit pool: Pool,
  count: Int,
  term: fn(edit Pool, Int) -> Number fails Problem,
) -> (Number, Number) {
  var up = pool.integer(0), down = pool.integer(0)
  for k in 1..=count { up = pool.add(up, term(edit pool, k)) }
  for k in reverse 1..=count { down = pool.add(down, term(edit pool, k)) }
  (up, down)
}

// Compares the two sums of √n/k.
pub fn harmonic(edit pool: Pool, n: Int, count: Int) -> radicals.Order {
  top = root(edit pool, n)
  (up, down) = both_orders(edit pool, count, (edit own, k) => own.div(top, own.integer(k)))
  pool.compare(up, down)
}

// Returns the most memory that this process has held.
pub fn peak_megabytes() -> Int {
  :ok(_, _, bytes) = Process.resource_usage() else panic("a process can read its own usage")
  bytes / 1_000_000
}

// As `timed`, but the question is also wrong if the process has ever held this much memory.
pub fn capped(
  megabytes: Int,
  title: Str,
  simplifying: Bool,
  ask: fn(edit Pool) -> Bool fails Problem,
) -> Bool {
  is_right =
    timed(title, simplifying, (edit pool) => ask(edit pool) and peak_megabytes() < megabytes)
  if not is_right { Console.print("  the peak so far is {peak_megabytes()} MB") }
  is_right
}

// Prints each verdict with its time, and returns true if all are right.
pub fn answers_all() -> Bool {
  results = [
    capped(300, "30,000 fractions in both orders", false, (edit pool) => {
      harmonic(edit pool, 1, 30_000) == :equal
    }),
    capped(300, "5,000 products in both orders", false, (edit pool) => {
      harmonic(edit pool, 2, 5000) == :equal
    }),
    capped(1000, "11,000 products in both orders", false, (edit pool) => {
      harmonic(edit pool, 2, 11_000) == :equal
    }),
    capped(1000, "20,000 products in both orders", false, (edit pool) => {
      harmonic(edit pool, 2, 20_000) is :equal | :undecided
    }),
  ]

  not results.has(false)
}
