// Large questions about simplifying. Each returns true if its answers are the known ones.

import radicals { Number, Pool }
import ../demo/plane
import ./constructions
import ./harness { timed }
import ./numbers { is_whole, linear, nested, primes, product, root, squared, sum_of_roots }

// Steps around a polygon again and again, and asks each time whether it's back at the start.
fn laps(edit pool: Pool, sides: Int, steps: Int) -> Bool {
  side = constructions.squared_side(edit pool, sides)
  var at = plane.point(edit pool, 1, 0)
  for step in 1..=steps {
    at = constructions.walk(edit pool, at, side, 1)
    order = pool.compare(at.x, pool.integer(1))
    if order != (if step % sides == 0 { :equal } else { :less }) { return false }
  }

  true
}

fn fixed_point(edit pool: Pool) -> Bool {
  var x = root(edit pool, 2)
  for _ in 0..10_000 {
    x = pool.div(pool.add(pool.mul(x, x), x), pool.add(x, pool.integer(1)))
  }

  is_whole(edit pool, pool.mul(x, x), 2)
}

fn long_sum(edit pool: Pool) -> Bool {
  var total = pool.integer(0)
  for _ in 0..1_000_000 { total = pool.add(total, root(edit pool, 2)) }
  is_whole(edit pool, pool.div(total, root(edit pool, 2)), 1_000_000)
}

fn long_perimeters(edit pool: Pool) -> Bool {
  (up, down) = constructions.perimeters(edit pool, 1000)
  pool.compare(up, down) == :equal and pool.to_fraction(up) == :irrational
}

// It has as many roots as the default limit allows, and the last root's norms go through them all.
fn deep_roots(edit pool: Pool) -> Bool {
  x = nested(edit pool, 16_383)
  pool.to_fraction(pool.simplify(pool.sqrt(linear(edit pool, 1, 1, x)))) == :irrational
}

fn is_refused(edit pool: Pool, x: Number) -> Bool {
  _ = pool.simplify(x) catch problem { return problem == :undecided }
  false
}

fn no_small_form(edit pool: Pool) -> Bool {
  one = pool.integer(1)
  small = pool.div(root(edit pool, 2), pool.integer(1_000_000_000_000_000))
  x = squared(edit pool, pool.add(one, small), 40)
  many = product(edit pool, one, 1, 1, primes)
  is_refused(edit pool, x)
    and pool.compare(x, one) == :greater
    and pool.compare(x, pool.integer(2)) == :less
    and pool.to_fraction(many) is :irrational | :undecided
    and pool.compare(many, one) == :greater
    and is_whole(edit pool, pool.mul(root(edit pool, 2), root(edit pool, 8)), 4)
}

// Its integers grow by a few bits at each step, so no one step is costly.
fn slow_growth(edit pool: Pool) -> Bool {
  var x = pool.integer(1)
  for _ in 0..500_000 {
    x = pool.add(pool.mul(x, pool.fraction(3, 5)), root(edit pool, 2))
  }

  pool.to_fraction(x) == :undecided
}

// The total takes more terms than the limit allows, and each of its ones takes few.
fn disguised_ones(edit pool: Pool) -> Bool {
  one = pool.integer(1)
  s = sum_of_roots(edit pool, primes[..7])
  var total = pool.integer(0), ones = List<Number>()
  for k in 1..=1000 {
    t = linear(edit pool, k, 1, s)
    ones.push(pool.mul(pool.div(one, t), t))
    total = pool.add(total, ones[k - 1])
  }

  (y, _) = constructions.perimeters(edit pool, 20)
  pool.to_fraction(total) == :undecided
    and ones.all(x => is_whole(edit pool, x, 1))
    and pool.compare(pool.add(ones[379], y), pool.add(one, y)) == :equal
}

// Prints each verdict with its time, and returns true if all are right.
pub fn answers_all() -> Bool {
  results = [
    timed("a 17-gon, step by step", :simplifying, (edit pool) => laps(edit pool, 17, 17)),
    timed("10,000 steps round an octagon", :simplifying, (edit pool) => laps(edit pool, 8, 10_000)),
    timed("10,000 disguises of a root", :ordinary, fixed_point),
    timed("simplify a sum 1,000,000 deep", :ordinary, long_sum),
    timed("two perimeters of 1,000 sides", :simplifying, long_perimeters),
    timed("16,384 nested roots", :ordinary, deep_roots),
    timed("numbers with no small form", :simplifying, no_small_form),
    timed("give up on 2^30 terms", :ordinary, (edit pool) => {
      pool.to_fraction(product(edit pool, pool.integer(1), 3, 2, primes)) == :undecided
    }),
    timed("give up on slow growth", :ordinary, slow_growth),
    timed("1,000 ones, after their total", :simplifying, disguised_ones),
  ]

  not results.has(false)
}
