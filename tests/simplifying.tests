// Simplifying a number, finding its fraction, and simplifying pools.

import big
import radicals { Number, Pool }
import random
import ../bench/numbers { root, squared, two_to_minus }
import ../core/model
import ../core/samples
import ./asking { Question, ask }
import ./helpers { build, disguised_zero, is_next_to, plain, surd }

// Returns 0, as the difference of two sums of 40 roots.
fn deep_zero(edit pool: Pool) -> Number {
  var total = pool.integer(0)
  for k in 1..=40 { total = pool.add(total, root(edit pool, k * k + 1)) }
  for k in 1..=40 {
    total = pool.sub(total, pool.div(root(edit pool, 4 * k * k + 4), pool.integer(2)))
  }

  total
}

// Rule 7: simplifying never changes a value, and never guesses.

test "a disguised fraction is found, and a near miss is irrational" {
  var pool = Pool.new()
  nested = pool.sqrt(pool.add(pool.integer(5), root(edit pool, 24)))
  zero = pool.sub(pool.sub(nested, root(edit pool, 2)), root(edit pool, 3))
  expect pool.to_fraction(zero) == plain(0, 1) and pool.simplify(zero) == pool.integer(0)

  radical = pool.sqrt(pool.sub(pool.integer(3), root(edit pool, 8)))
  half = pool.div(pool.sub(radical, root(edit pool, 2)), pool.integer(2))
  expect pool.to_fraction(half) == plain(-1, 2) and pool.simplify(half) == pool.fraction(-1, 2)
  expect pool.to_fraction(pool.add(radical, root(edit pool, 2))) == :irrational

  n = big.Integer.from_int(10).pow(20)
  near = pool.sub(pool.sqrt(pool.big_integer(n.mul(n).add_int(1))), pool.big_integer(n))
  expect pool.to_fraction(near) == :irrational
}

test "a fraction is the model's value, and a simplified number is as close as floats can tell" (
  seed: u64,
) {
  sample = samples.generate(seed)
  var pool = Pool.new()
  for at, x in build(edit pool, sample) {
    if pool.to_fraction(x) is :fraction(p, q) {
      scaled = sample.model.mul(sample.values[at], model.dyadic(q, 0))
      expect sample.model.compare(scaled, model.dyadic(p, 0)) == 0
    }

    expect pool.to_float(pool.simplify(x)) is some(float) and is_next_to(sample, at, float)
  }
}

test "a fraction of any size comes back in lowest terms" (a: Int, b: Int, shift: u8) {
  var pool = Pool.new()
  (top, bottom) = (big.Integer.from_int(a).shl(shift), big.Integer.from_int(b).pow(3))
  if b == 0 { return }

  disguised = pool.add(pool.big_integer(top), disguised_zero(edit pool))
  x = pool.div(disguised, pool.big_integer(bottom))
  :fraction(p, q) = pool.to_fraction(x) else panic("it's a fraction")
  expect p.mul(bottom) == q.mul(top) and q.sign() == 1
  expect p.magnitude.gcd(q.magnitude).to_u64() == 1
  expect pool.simplify(x) == pool.div(pool.big_integer(p), pool.big_integer(q))
}

test "the least Int can be a numerator or a denominator" {
  var pool = Pool.new(simplifying: each(false, true))
  (least, one) = (Int.min_value(), big.Integer.from_int(1))
  expect pool.to_fraction(pool.fraction(least, -1)) == :fraction(one.shl(63), one)
  expect pool.to_fraction(pool.fraction(1, least)) == :fraction(one.neg(), one.shl(63))
  expect pool.to_fraction(pool.fraction(least, least)) == plain(1, 1)
}

test "only a number's own roots count in simplifying it" {
  var pool = Pool.new(simplifying: each(false, true))
  _ = pool.simplify(pool.add(root(edit pool, 2), root(edit pool, 3)))
  expect pool.show(pool.simplify(root(edit pool, 6))) == "√6"
  expect pool.show(pool.simplify(root(edit pool, 8))) == "2*√2"
}

// Rule 8: with a high enough limit, every fraction is found.

test "any fraction is found, whatever was added and taken away" (seed: u64, n: i32) {
  var rng = random.new(seed), pool = Pool.new()
  built = build(edit pool, samples.generate(seed))
  (x, y) = (built[built.size - 1], built[rng.below(built.size)])
  sum = pool.add(pool.mul(pool.add(x, y), pool.sub(x, y)), pool.fraction(n, 1))
  simple = pool.simplify(pool.sub(pool.mul(x, x), pool.mul(pool.simplify(y), y)))
  expect pool.to_fraction(pool.sub(sum, simple)) == plain(n, 1)
}

test "an integer beyond the limit is undecided, until the limit is raised" {
  var pool = Pool.new(each(1000, 5208))
  sum = pool.add(
    squared(edit pool, surd(edit pool, 1, 1, 2), 12),
    squared(edit pool, surd(edit pool, 1, -1, 2), 12),
  )
  expect pool.simplify(sum) fails :undecided
  expect pool.to_fraction(sum) == :undecided
  expect pool.to_fraction(disguised_zero(edit pool)) == plain(0, 1)

  pool.set_max_bits(each(5209, 1 << 20))
  :fraction(p, q) = pool.to_fraction(sum) else panic("it's an integer")
  expect p.magnitude.bit_length() == 5209 and q.to_int() == 1
}

// Rule 9: a simplifying pool never contradicts an ordinary one, though it decides more.

test "a simplifying pool decides all that an ordinary one does, and the same way" (
  seed: u64,
  limit: u8,
) {
  sample = samples.generate(seed)
  var ordinary = Pool.new(4 * Int(limit) + 1), pool = Pool.new(4 * Int(limit) + 1, true)
  (xs, ys) = (build(edit ordinary, sample), build(edit pool, sample))
  expect ys.size >= xs.size
  for a in 1..xs.size {
    expected = ordinary.compare(xs[a], xs[a - 1])
    expect pool.compare(ys[a], ys[a - 1]) == expected or expected == :undecided
  }
}

test "only a simplifying pool settles a deep zero by itself, even after its limit is changed" {
  simplifying = each(false, true)
  var pool = if simplifying { Pool.new(simplifying: true) } else { Pool.new() }
  pool.set_max_bits(1000)
  question: Question = each(:sign, :compare(3), :div, :sqrt, :to_float)
  expect (ask(edit pool, question, deep_zero(edit pool)) == :zero) == simplifying
}

test "a number that's too large to simplify is handled as in an ordinary pool" {
  var pool = Pool.new(4000, simplifying: true)
  small = pool.div(root(edit pool, 2), pool.integer(1_000_000_000_000_000))
  x = squared(edit pool, pool.add(pool.integer(1), small), 40)
  expect pool.simplify(x) fails :undecided

  // These are too close for a short estimate.
  tiny = pool.sub(pool.add(x, two_to_minus(edit pool, 900)), x)
  expect pool.sign(tiny) == :positive and pool.to_float(tiny) == F64(1).ldexp(-900)
  expect pool.compare(pool.add(x, x), pool.mul(x, pool.integer(2))) == :undecided
}
