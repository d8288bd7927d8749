// Questions that could take gigabytes. Each function returns true if its answers are allowed.

import radicals { Number, Pool }
import ./harness { capped }
import ./numbers { both_orders, harmonic, is_whole, linear, primes, product, root, two_to }

fn waiting_float(edit pool: Pool) -> Bool {
  top = root(edit pool, 2)
  (up, down) = both_orders(edit pool, 30_000, (edit own, k) => own.div(top, own.integer(k)))
  float = pool.to_float(pool.mul(pool.sub(up, down), two_to(edit pool, 500_000)))
  float is none or float == 0.0
}

// Each term is k, as the difference of two long integers.
fn canceled_terms(edit pool: Pool) -> Bool {
  large = two_to(edit pool, 300_000)
  (up, down) = both_orders(edit pool, 40_000, (edit own, k) => {
    own.sub(linear(edit own, k, 1, large), large)
  })

  gap = pool.sub(up, down)
  pool.to_float(gap) == 0.0 and is_whole(edit pool, gap, 0)
}

fn is_zero_or_undecided(edit pool: Pool, x: Number) -> Bool {
  pool.to_fraction(x) == :undecided or is_whole(edit pool, x, 0)
}

// Returns 0, as the difference of two sums of forms with 256 terms.
fn waiting_forms(edit pool: Pool) -> Number {
  x = product(edit pool, pool.integer(1), 1, 1, primes[1..9])
  (up, down) = both_orders(edit pool, 50_000, (edit own, k) => linear(edit own, 0, k, x))
  pool.sub(up, down)
}

// One product copies a long integer into each of 16,384 terms.
fn one_large_form(edit pool: Pool) -> Bool {
  two = root(edit pool, 2)
  x = product(edit pool, two, 1, 1, primes[1..15])
  large = pool.add(two_to(edit pool, 1_000_000), two)
  pool.to_fraction(pool.mul(x, large)) is :irrational | :undecided
}

// Each term is 0, and leaves a root with a long radicand behind.
fn many_roots(edit pool: Pool) -> Bool {
  large = two_to(edit pool, 20_001)
  var total = pool.integer(0)
  for k in 1..=200_000 {
    x = pool.sqrt(linear(edit pool, k, 1, large))
    total = pool.add(total, pool.sub(pool.add(x, x), linear(edit pool, 0, 2, x)))
  }

  is_zero_or_undecided(edit pool, total)
}

// Prints each verdict with its time, and returns true if all are right.
pub fn answers_all() -> Bool {
  results = [
    capped(300, "30,000 fractions in both orders", :ordinary, (edit pool) => {
      harmonic(edit pool, 1, 30_000) == :equal
    }),
    capped(300, "5,000 products in both orders", :ordinary, (edit pool) => {
      harmonic(edit pool, 2, 5000) == :equal
    }),
    capped(1000, "11,000 products in both orders", :ordinary, (edit pool) => {
      harmonic(edit pool, 2, 11_000) == :equal
    }),
    capped(1000, "20,000 products in both orders", :ordinary, (edit pool) => {
      harmonic(edit pool, 2, 20_000) is :equal | :undecided
    }),
    capped(1000, "a float of 30,000 shared terms", :ordinary, waiting_float),
    capped(1000, "40,000 terms that cancel", :ordinary, canceled_terms),
    capped(1000, "50,000 forms in both orders", :ordinary, (edit pool) => {
      is_zero_or_undecided(edit pool, waiting_forms(edit pool))
    }),
    capped(1000, "those and their estimates at once", :simplifying, (edit pool) => {
      pool.sign(waiting_forms(edit pool)) is :zero | :undecided
    }),
    capped(1000, "16,384 copies of a long integer", :ordinary, one_large_form),
    capped(1000, "200,000 long radicands", :ordinary, many_roots),
  ]

  not results.has(false)
}
