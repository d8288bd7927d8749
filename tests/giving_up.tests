// Rule 13: giving up on a number never costs an answer about one of its parts.

import big
import radicals { Number, Pool, default_max_bits }
import random
import ../bench/numbers { primes, root, squared, sum_of_roots, two_to, two_to_minus }
import ./asking { Question, ask }
import ./helpers { disguised_zero, plain }

// Returns numbers that are parts of the last. At a limit of 500 to 2,000 bits, some are cheap, some
// take most of the terms that are allowed, and some are zeros with too long an integer in them.
fn costly_parts(edit pool: Pool, edit rng: random.Rng) -> List<Number> {
  s = sum_of_roots(edit pool, primes[..6])
  var cheap_total = pool.integer(0), costly_total = pool.integer(0), parts = List<Number>()
  for k in 1..=2 + rng.below(5) {
    var cheap = pool.add(s, pool.integer(100 * k))
    for _ in 0..rng.below(5) {
      cheap = pool.add(cheap, pool.integer(1))
      cheap_total = pool.add(cheap_total, cheap)
    }

    var costly = pool.mul(pool.div(pool.integer(1), cheap), cheap)
    if rng.below(8) == 0 {
      large = pool.big_integer(big.Integer.from_int(k).shl(3000))
      zero = pool.sub(pool.mul(root(edit pool, 2), root(edit pool, 2 * k * k)), pool.integer(2 * k))
      parts.push(zero)
      costly = pool.mul(zero, large)
    }

    costly_total = pool.add(costly_total, costly)
    parts.extend([cheap_total, costly, costly_total])
  }

  parts + [
    pool.sub(
      pool.sub(cheap_total, costly_total),
      pool.sub(pool.add(cheap_total, s), pool.add(costly_total, s)),
    ),
  ]
}

// Returns some zeros, each followed by the total so far. They may be cheap, or costly to divide, to
// take a root of or to bring into one field.
fn costly_zeros(edit pool: Pool, edit rng: random.Rng) -> List<Number> {
  one = pool.integer(1)
  (up, down) =
    (sum_of_roots(edit pool, primes[..5]), sum_of_roots(edit pool, primes[..5].reversed()))
  var total = pool.integer(0), parts = List<Number>()
  for _ in 0..2 + rng.below(9) {
    k = pool.integer(1 + rng.below(30))
    (t, u) = (pool.add(up, k), pool.add(down, k))
    zero = match rng.below(6) {
      0 => pool.sub(pool.sub(pool.add(t, one), one), t)
      1 => pool.sub(pool.mul(pool.div(one, t), t), one)
      2 => pool.sub(pool.sqrt(pool.mul(t, u)), u)
      else => pool.sub(pool.sqrt(pool.mul(t, t)), t)
    }

    total = pool.add(total, zero)
    parts.extend([zero, total])
  }

  parts
}

// Returns 0, as the sum of √(t·t) - t, where t is k plus the roots of the first few primes.
fn roots_of_squares(edit pool: Pool, roots: Size, count: Int) -> Number {
  s = sum_of_roots(edit pool, primes[..roots])
  var x = pool.integer(0)
  for k in 1..=count {
    t = pool.add(s, pool.integer(k))
    x = pool.add(x, pool.sub(pool.sqrt(pool.mul(t, t)), t))
  }

  x
}

fn sign_or_fraction(edit rng: random.Rng) -> Question {
  if rng.below(2) == 0 { :sign } else { :to_fraction }
}

// Returns a limit at which all the questions are decided, though they aren't with one bit less.
fn tight_limit(pool: Pool, questions: [(Question, Number)]) -> Int {
  var low = 64, high = 16_384
  while high - low > 1 {
    var trial = copy pool
    middle = (low + high) / 2
    trial.set_max_bits(middle)
    if questions.all(((question, x)) => ask(edit trial, question, x) != :undecided) {
      high = middle
    } else {
      low = middle
    }
  }

  high
}

// Giving up on the whole, and then asking about a part.

test "giving up on a number costs no answer about its parts, in any order" (seed: u64) {
  var rng = random.new(seed)
  var pool = Pool.new(500 + rng.below(1500), rng.below(2) == 0)
  parts = costly_parts(edit pool, edit rng)
  var unasked = copy pool
  if ask(edit pool, sign_or_fraction(edit rng), parts[parts.size - 1]) != :undecided { return }

  for at in 0..3 * parts.size {
    x = parts[if at / parts.size == 1 { at % parts.size } else { rng.below(parts.size) }]
    if x == parts[parts.size - 1] { continue }

    var trial = copy unasked
    question = sign_or_fraction(edit rng)
    expected = ask(edit trial, question, x)
    if expected is :undecided { continue }
    expect ask(edit pool, question, x) == expected
    unasked = trial
  }
}

test "giving up costs no kind of answer about a part, even with nothing to spare" (seed: u64) {
  var rng = random.new(seed), pool = Pool.new(simplifying: true)
  var parts = costly_zeros(edit pool, edit rng)
  if rng.below(3) == 0 {
    parts.push(pool.add(parts[parts.size - 1], two_to_minus(edit pool, 520 + rng.below(200))))
  }

  (x, others) = (parts[parts.size - 1], costly_zeros(edit pool, edit rng))
  whole = pool.sub(x, others[others.size - 1])
  kinds: List<Question> = [:sign, :compare(1), :div, :to_float, :to_fraction]
  questions = List.filled_by(1 + rng.below(4), _ => {
    question = kinds[rng.below(kinds.size)]
    (question, if rng.below(2) == 0 { x } else { parts[rng.below(parts.size)] })
  })

  pool.set_max_bits(tight_limit(pool, questions))
  for first in kinds {
    var asked = copy pool
    if ask(edit asked, first, whole) != :undecided { continue }
    for (question, part) in questions { expect ask(edit asked, question, part) != :undecided }
  }
}

test "a costly zero is found, whether or not the fraction of one more was asked for first" {
  (limit, roots, count, question) = each(
    (default_max_bits, 9, 10, Question.sign),
    (1000, 5, 3, Question.sign),
    (1000, 5, 3, Question.to_float),
    (1000, 5, 3, Question.div),
  )
  var pool = Pool.new(limit, simplifying: true)
  x = roots_of_squares(edit pool, roots, count)
  if each(false, true) {
    fraction = pool.to_fraction(pool.add(x, pool.integer(1)))
    expect fraction == plain(1, 1) or fraction == :undecided
  }

  expect ask(edit pool, question, x) == :zero
}

test "with terms to spare, one more than a costly zero is 1, and the zero is then found" {
  (limit, roots, count) = each((1 << 22, 9, 10), (1 << 20, 9, 9), (1 << 20, 5, 3))
  var pool = Pool.new(limit, simplifying: true)
  x = roots_of_squares(edit pool, roots, count)
  expect pool.to_fraction(pool.add(x, pool.integer(1))) == plain(1, 1)
  expect pool.sign(x) == :zero
}

test "a part that fits once another has found its roots still does, after giving up on it" {
  var pool = Pool.new(simplifying: each(false, true))
  var up = pool.integer(1), down = pool.integer(1)
  for k in 1..=30 { up = pool.add(up, root(edit pool, k * k + 1)) }
  for k in reverse 1..=30 { down = pool.add(down, root(edit pool, k * k + 1)) }

  // The gap brings the two sums into one field. It comes first in the part, and not in the whole.
  (gap, product) = (pool.neg(pool.sub(up, down)), pool.mul(up, down))
  part = pool.add(gap, product)
  whole = pool.add(pool.neg(pool.neg(pool.neg(product))), part)
  pool.set_max_bits(tight_limit(pool, [(Question.to_fraction, part)]))
  expect pool.to_fraction(whole) == :undecided and pool.to_fraction(part) == :irrational
}

test "a part that's answered once a zero in it is found still is, after giving up on the whole" {
  var pool = Pool.new(1000, each(false, true))
  zero = disguised_zero(edit pool)
  part = pool.add(pool.mul(zero, two_to(edit pool, 3000)), root(edit pool, 2))
  expect pool.sign(pool.add(part, pool.integer(1))) == :undecided
  expect pool.sign(zero) == :zero and pool.sign(part) == :positive
}

// Simplifying that's left half done, because estimates answered first.

// A near miss is answered by estimates, and leaves its simplifying half done.
test "a number that's simplified when it's asked about first still is, after any questions" (
  seed: u64,
) {
  var rng = random.new(seed), pool = Pool.new(700 + rng.below(2500), simplifying: true)
  parts = costly_parts(edit pool, edit rng)
  tiny = two_to_minus(edit pool, 600)
  fresh = copy pool
  for _ in 0..12 {
    x = parts[rng.below(parts.size)]
    if rng.below(2) == 0 {
      _ = pool.sign(pool.sub(pool.add(x, tiny), x))
      continue
    }

    var unasked = copy fresh
    expected = unasked.to_fraction(x)
    expect pool.to_fraction(x) == expected or expected == :undecided
  }
}

// The attempt on x fails at a part that has found roots, and then estimates answer the question.
test "the roots of an attempt's finished parts outlive a question that estimates answer" {
  var pool = Pool.new(1000, simplifying: true)
  powers = [2, 3].map(n => {
    small = pool.div(root(edit pool, n), pool.integer(1 << 50))
    squared(edit pool, pool.add(pool.integer(1), small), 4)
  })

  x = pool.mul(powers[0], powers[1])
  expect pool.compare(pool.add(x, two_to_minus(edit pool, 600)), x) == :greater
  expect pool.to_fraction(pool.mul(root(edit pool, 2), root(edit pool, 3))) == :irrational
  expect pool.to_fraction(pool.mul(root(edit pool, 2), root(edit pool, 8))) == plain(4, 1)
  expect pool.to_fraction(pool.mul(root(edit pool, 3), root(edit pool, 12))) == plain(6, 1)
}
