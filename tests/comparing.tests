// Signs and comparisons.

import big
import radicals { Number, Order, Pool, Sign }
import random
import ../bench/numbers { root, two_to, two_to_minus }
import ../core/close_calls
import ../core/samples
import ./helpers { build, disguised_zero, power, surd }

fn order_of(sign: Int) -> Order {
  if sign < 0 { :less } else if sign == 0 { :equal } else { :greater }
}

// Rule 1: less and greater are true, however close the numbers are.

test "every comparison agrees with the exact model" (seed: u64) {
  sample = samples.generate(seed)
  var pool = Pool.new(simplifying: each(false, true))
  numbers = build(edit pool, sample)
  expect numbers.size == sample.steps.size
  for a, x in numbers {
    for b in max(a - 4, 0)..=a {
      expected = sample.model.compare(sample.values[a], sample.values[b])
      expect pool.compare(x, numbers[b]) == order_of(expected)
      expect pool.compare(numbers[b], x) == order_of(-expected)
    }
  }
}

test "whole numbers compare as Ints do" (a: Int, b: Int) {
  var pool = Pool.new()
  expected: Order = if a < b { :less } else if a == b { :equal } else { :greater }
  expect pool.compare(pool.integer(a), pool.integer(b)) == expected
}

test "arithmetic goes on past an Int's range" {
  var pool = Pool.new()
  cube = power(edit pool, pool.integer(Int.min_value()), 3)
  expected = big.Integer.from_int(Int.min_value()).pow(3)
  expect pool.compare(cube, pool.big_integer(expected)) == :equal
  expect pool.compare(cube, pool.big_integer(expected.add_int(1))) == :less
  expect pool.sign(cube) == :negative and pool.sign(pool.neg(cube)) == :positive
}

test "a tiny number beside a disguised zero keeps its sign" {
  var pool = Pool.new()
  tiny = two_to_minus(edit pool, each(53, 127, 128, 129, 1074, 20_000))
  expect pool.sign(pool.add(disguised_zero(edit pool), tiny)) == :positive
  expect pool.sign(pool.sub(disguised_zero(edit pool), tiny)) == :negative
}

test "what floats can settle is decided at any limit" {
  var pool = Pool.new(1)
  x = surd(edit pool, -1000, 707, 2)
  expect pool.sign(x) == :negative and pool.sign(pool.neg(x)) == :positive
}

// Rule 2: numbers are called equal only when the separation bound proves it.

test "a number that's as small as its bound allows isn't called zero, at any limit" {
  // (√2 - 1)^100 is p - q√2, which is about 2^-127.
  var p = big.Integer.from_int(1), q = big.Integer.from_int(0)
  for _ in 0..100 { (p, q) = (p.add(q.mul_int(2)), p.add(q)) }
  for limit in 2..300 {
    var pool = Pool.new(limit)
    order = pool.compare(pool.big_integer(p), pool.mul(pool.big_integer(q), root(edit pool, 2)))
    expect order == :greater or (order == :undecided and limit < 260)
  }
}

test "a close call with many roots isn't called zero, at any limit" {
  sample = each(close_calls.all).sample(each(false, true))
  last = sample.steps.size - 1
  expected: Sign = if sample.model.sign(sample.values[last]) > 0 { :positive } else { :negative }
  var pool = Pool.new()
  x = build(edit pool, sample)[last]
  for limit in 64..=1600 by 64 {
    pool.set_max_bits(limit)
    sign = pool.sign(x)
    expect sign == expected or (sign == :undecided and limit < 1400)
  }
}

test "a close call with up to twelve nested roots isn't called equal" {
  // (n^D + 1)^(1/D) is above n by about 1 / (D · n^(D - 1)), where D is 2^roots.
  roots = each(1..=12)
  var pool = Pool.new()
  n = pool.integer(1001)
  var x = n
  for _ in 0..roots { x = pool.mul(x, x) }
  x = pool.add(x, pool.integer(1))
  for _ in 0..roots { x = pool.sqrt(x) }
  expect pool.compare(x, n) == :greater and pool.compare(n, x) == :less
}

// Rule 3: at the limit, the answer is undecided and never a guess.

test "under a low limit, an answer is right or undecided" (seed: u64, limit: u8) {
  sample = samples.generate(seed)
  var pool = Pool.new(Int(limit) + 1, each(false, true))
  numbers = build(edit pool, sample)
  for a, x in numbers {
    for b in max(a - 4, 0)..a {
      expected = order_of(sample.model.compare(sample.values[a], sample.values[b]))
      found = pool.compare(x, numbers[b])
      expect found == expected or found == :undecided
    }
  }
}

test "a number too large or too small for the limit is undecided" {
  var pool = Pool.new(4096)
  var x = each(surd(edit pool, 1, 1, 2), surd(edit pool, -1, 1, 2))
  for _ in 0..100 { x = pool.mul(x, x) }
  expect pool.compare(pool.add(x, x), pool.mul(x, pool.integer(2))) == :undecided
}

test "an order is undecided under a lower limit, and is found again under a higher one" {
  var pool = Pool.new(simplifying: each(false, true))
  above = pool.add(root(edit pool, 2), two_to_minus(edit pool, 2000))
  expect pool.compare(above, root(edit pool, 2)) == :greater
  pool.set_max_bits(100)
  expect pool.compare(above, root(edit pool, 2)) == :undecided
  pool.set_max_bits(3000)
  expect pool.compare(above, root(edit pool, 2)) == :greater
}

// Rule 4: with a high enough limit, there's an answer.

test "nested roots are equal to their plain forms" {
  var pool = Pool.new()
  expect pool.sign(disguised_zero(edit pool)) == :zero
  expect pool.compare(pool.sqrt(surd(edit pool, 3, -2, 2)), surd(edit pool, -1, 1, 2)) == :equal

  // Shanks: √5 + √(22 + 2√5) = √(11 + 2√29) + √(16 - 2√29 + 2√(55 - 10√29))
  left = pool.add(root(edit pool, 5), pool.sqrt(surd(edit pool, 22, 2, 5)))
  inner = pool.mul(pool.integer(2), pool.sqrt(surd(edit pool, 55, -10, 29)))
  right = pool.add(
    pool.sqrt(surd(edit pool, 11, 2, 29)),
    pool.sqrt(pool.add(surd(edit pool, 16, -2, 29), inner)),
  )
  expect pool.compare(left, right) == :equal
}

test "at the limit nothing is guessed, and a higher limit decides" {
  var pool = Pool.new(500)
  n = pool.big_integer(big.Integer.from_int(1).shl(400).add_int(1))
  radical = pool.sqrt(n)
  zero = pool.sub(pool.div(n, radical), radical)
  near = pool.add(zero, two_to_minus(edit pool, 499))
  for x in [zero, near] {
    expect pool.sign(x) == :undecided and pool.compare(x, pool.integer(0)) == :undecided
    expect pool.div(pool.integer(1), x) fails :undecided
    expect pool.sqrt(x) fails :undecided
  }

  pool.set_max_bits(2000)
  expect pool.max_bits() == 2000 and pool.sign(near) == :positive and pool.sign(zero) == :zero
}

// A pool remembers the zeros that it has proved.

test "a zero that has been proved stays known, and costs nothing in later questions" {
  var pool = Pool.new(2000)
  var total = pool.integer(0), zeros = List<Number>()
  for n in 2..40 {
    // √(n² + 2 + 2n√2) is n + √2.
    zeros.push(pool.sub(pool.sqrt(surd(edit pool, n * n + 2, 2 * n, 2)), surd(edit pool, n, 1, 2)))
    total = pool.add(total, zeros[zeros.size - 1])
  }

  expect pool.sign(total) == :undecided
  for zero in zeros { expect pool.sign(zero) == :zero }
  expect pool.sign(total) == :zero

  pool.set_max_bits(1)
  expect pool.sign(zeros[0]) == :zero
}

test "two numbers that were found equal stay equal once one is found to be zero" {
  var pool = Pool.new()
  (zero, large) = (disguised_zero(edit pool), two_to(edit pool, 400))
  (a, b) = (pool.div(zero, large), pool.mul(zero, root(edit pool, 7)))
  pool.set_max_bits(300)
  expect pool.sign(zero) == :zero and pool.compare(a, b) == :equal
  expect pool.sign(b) == :zero
  expect pool.compare(a, b) == :equal
}

test "an answer survives other questions, and equal survives a lower limit too" (seed: u64) {
  var rng = random.new(seed), pool = Pool.new(simplifying: each(false, true))
  built = build(edit pool, samples.generate(seed))
  var numbers = copy built.last_items(3)
  for _ in 0..5 {
    (x, y) = (built[rng.below(built.size)], built[rng.below(built.size)])
    numbers.push(pool.sub(pool.sub(pool.add(x, y), y), x))
  }

  pairs = List.filled_by(20, _ => (numbers[rng.below(8)], numbers[rng.below(8)]))
  answers = pairs.map(((a, b)) => pool.compare(a, b))
  for _ in 0..3 { _ = pool.sign(numbers[rng.below(8)]) }
  for at, (a, b) in pairs { expect pool.compare(a, b) == answers[at] }

  pool.set_max_bits(1)
  for at, (a, b) in pairs {
    again = pool.compare(a, b)
    expect again == answers[at] or (again == :undecided and answers[at] != :equal)
  }
}
