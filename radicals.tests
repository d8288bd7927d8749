import random
import sim
import tasks
import ./bench/numbers { root, squared, two_to, two_to_minus }
import ./core/close_calls
import ./core/samples
import ./tests/helpers { build, disguised_zero, is_next_to, power, surd, ten_to }

fn order_of(sign: Int) -> Order {
  if sign < 0 { :less } else if sign == 0 { :equal } else { :greater }
}

test "every comparison agrees with the exact model" (seed: u64) {
  sample = samples.generate(seed)
  var pool = Pool.new(simplifying: each(false, true))
  numbers = build(edit pool, sample)
  expect numbers.size == sample.steps.size
  for a, x in numbers {
    for b in max(a - 4, 0)..=a {
      expected = sample.model.compare(sample.values[a], sample.values[b])
      expect pool.compare(x, numbers[b]) == order_of(expected)
      expect pool.compare(numbers[b], x) == order_of(-expected)
    }
  }
}

test "under a low limit, an answer is right or undecided" (seed: u64, limit: u8) {
  sample = samples.generate(seed)
  var pool = Pool.new(Int(limit) + 1, each(false, true))
  numbers = build(edit pool, sample)
  for a, x in numbers {
    for b in max(a - 4, 0)..a {
      expected = order_of(sample.model.compare(sample.values[a], sample.values[b]))
      found = pool.compare(x, numbers[b])
      expect found == expected or found == :undecided
    }
  }
}

test "a division or a root is refused exactly when it has no value" (seed: u64) {
  sample = samples.generate(seed)
  var pool = Pool.new(simplifying: each(false, true))
  numbers = build(edit pool, sample)
  for a, x in numbers {
    for b in max(a - 3, 0)..a {
      sign = sample.model.compare(sample.values[a], sample.values[b])
      difference = pool.sub(x, numbers[b])
      if sign == 0 {
        expect pool.div(x, difference) fails :division_by_zero
      } else {
        expect pool.div(x, difference) succeeds
      }

      if sign < 0 {
        expect pool.sqrt(difference) fails :negative_root
      } else {
        expect pool.sqrt(difference) succeeds
      }
    }
  }
}

test "nested roots are equal to their plain forms" {
  var pool = Pool.new()
  expect pool.sign(disguised_zero(edit pool)) == :zero
  expect pool.compare(pool.sqrt(surd(edit pool, 3, -2, 2)), surd(edit pool, -1, 1, 2)) == :equal

  // Shanks: √5 + √(22 + 2√5) = √(11 + 2√29) + √(16 - 2√29 + 2√(55 - 10√29))
  left = pool.add(root(edit pool, 5), pool.sqrt(surd(edit pool, 22, 2, 5)))
  inner = pool.mul(pool.integer(2), pool.sqrt(surd(edit pool, 55, -10, 29)))
  right = pool.add(
    pool.sqrt(surd(edit pool, 11, 2, 29)),
    pool.sqrt(pool.add(surd(edit pool, 16, -2, 29), inner)),
  )
  expect pool.compare(left, right) == :equal
}

test "a tiny number beside a disguised zero keeps its sign" {
  var pool = Pool.new()
  tiny = two_to_minus(edit pool, each(53, 127, 128, 129, 1074, 20_000))
  expect pool.sign(pool.add(disguised_zero(edit pool), tiny)) == :positive
  expect pool.sign(pool.sub(disguised_zero(edit pool), tiny)) == :negative
}

test "a number that's as small as its bound allows isn't called zero, at any limit" {
  // (√2 - 1)^100 is p - q√2, which is about 2^-127.
  var p = big.Integer.from_int(1), q = big.Integer.from_int(0)
  for _ in 0..100 { (p, q) = (p.add(q.mul_int(2)), p.add(q)) }
  for limit in 2..300 {
    var pool = Pool.new(limit)
    order = pool.compare(pool.big_integer(p), pool.mul(pool.big_integer(q), root(edit pool, 2)))
    expect order == :greater or (order == :undecided and limit < 260)
  }
}

test "a close call with many roots isn't called zero, at any limit" {
  sample = each(close_calls.all).sample(each(false, true))
  last = sample.steps.size - 1
  expected: Sign = if sample.model.sign(sample.values[last]) > 0 { :positive } else { :negative }
  var pool = Pool.new()
  x = build(edit pool, sample)[last]
  for limit in 64..=1600 by 64 {
    pool.set_max_bits(limit)
    sign = pool.sign(x)
    expect sign == expected or (sign == :undecided and limit < 1400)
  }
}

test "a close call with up to twelve nested roots isn't called equal" {
  // (n^D + 1)^(1/D) is above n by about 1 / (D · n^(D - 1)), where D is 2^roots.
  roots = each(1..=12)
  var pool = Pool.new()
  n = pool.integer(1001)
  var x = n
  for _ in 0..roots { x = pool.mul(x, x) }
  x = pool.add(x, pool.integer(1))
  for _ in 0..roots { x = pool.sqrt(x) }
  expect pool.compare(x, n) == :greater and pool.compare(n, x) == :less
}

test "a zero is reported as a divisor, however it's disguised" {
  var pool = Pool.new()
  zero = disguised_zero(edit pool)
  divisor = each(
    pool.integer(0),
    zero,
    pool.neg(zero),
    pool.mul(zero, zero),
    pool.div(zero, root(edit pool, 7)),
  )

  expect pool.div(each(pool.integer(1), pool.integer(0), divisor), divisor) fails :division_by_zero
  expect pool.div(pool.integer(1), pool.sqrt(divisor)) fails :division_by_zero
  expect pool.fraction(1, 0) fails :division_by_zero
}

test "a tiny divisor isn't zero, and a tiny negative number has no root" {
  var pool = Pool.new()
  tiny = pool.add(disguised_zero(edit pool), two_to_minus(edit pool, 3000))
  inverse = two_to(edit pool, 3000)
  expect pool.compare(pool.div(pool.integer(1), tiny), inverse) == :equal
  expect pool.compare(pool.sqrt(tiny), two_to_minus(edit pool, 1500)) == :equal
  expect pool.sqrt(pool.neg(tiny)) fails :negative_root
}

test "at the limit nothing is guessed, and a higher limit decides" {
  var pool = Pool.new(500)
  n = pool.big_integer(big.Integer.from_int(1).shl(400).add_int(1))
  radical = pool.sqrt(n)
  zero = pool.sub(pool.div(n, radical), radical)
  near = pool.add(zero, two_to_minus(edit pool, 499))
  for x in [zero, near] {
    expect pool.sign(x) == :undecided and pool.compare(x, pool.integer(0)) == :undecided
    expect pool.div(pool.integer(1), x) fails :undecided
    expect pool.sqrt(x) fails :undecided
  }

  pool.set_max_bits(2000)
  expect pool.max_bits() == 2000 and pool.sign(near) == :positive and pool.sign(zero) == :zero
}

test "a number too large or too small for the limit is undecided" {
  var pool = Pool.new(4096)
  var x = each(surd(edit pool, 1, 1, 2), surd(edit pool, -1, 1, 2))
  for _ in 0..100 { x = pool.mul(x, x) }
  expect pool.compare(pool.add(x, x), pool.mul(x, pool.integer(2))) == :undecided
}

test "whole numbers compare as Ints do" (a: Int, b: Int) {
  var pool = Pool.new()
  expected: Order = if a < b { :less } else if a == b { :equal } else { :greater }
  expect pool.compare(pool.integer(a), pool.integer(b)) == expected
}

test "arithmetic goes on past an Int's range" {
  var pool = Pool.new()
  cube = power(edit pool, pool.integer(Int.min_value()), 3)
  expected = big.Integer.from_int(Int.min_value()).pow(3)
  expect pool.compare(cube, pool.big_integer(expected)) == :equal
  expect pool.compare(cube, pool.big_integer(expected.add_int(1))) == :less
  expect pool.sign(cube) == :negative and pool.sign(pool.neg(cube)) == :positive
}

test "a number from another pool is caught" {
  sim.allow_panics(1)
  var pool = Pool.new(), other = Pool.new()
  _ = pool.integer(1)
  stranger = each(other.integer(2), other.add(other.integer(2), other.integer(3)))
  expect tasks.isolated(() => pool.id(stranger)) fails tasks.StopReport { .. }
}

type Call =
  | add
  | sub
  | mul
  | div
  | compare
  | neg
  | sqrt
  | sign
  | to_float
  | simplify
  | to_fraction
  | show

// A call that takes one number is given `a`.
fn make_call(take pool: Pool, call: Call, a: Number, b: Number) {
  match call {
    :add => _ = pool.add(a, b)
    :sub => _ = pool.sub(a, b)
    :mul => _ = pool.mul(a, b)
    :div => _ = pool.div(a, b)
    :compare => _ = pool.compare(a, b)
    :neg => _ = pool.neg(a)
    :sqrt => _ = pool.sqrt(a)
    :sign => _ = pool.sign(a)
    :to_float => _ = pool.to_float(a)
    :simplify => _ = pool.simplify(a)
    :to_fraction => _ = pool.to_fraction(a)
    :show => _ = pool.show(a)
  } catch _ {}
}

test "every call catches a number from another pool, in either place" {
  sim.allow_panics(1)
  var pool = Pool.new(), other = Pool.new()
  own = [pool.integer(5), root(edit pool, 7), pool.integer(0)]

  // Its position is in use here, so without the check the call would go on with 5.
  stranger = other.integer(2)
  (call, mine) = (each(Call.all), each(own))
  is_second = call is :add | :sub | :mul | :div | :compare and each(false, true)
  (a, b) = if is_second { (mine, stranger) } else { (stranger, mine) }
  expect tasks.isolated(() => make_call(pool, call, mine, mine)) succeeds
  expect tasks.isolated(() => make_call(pool, call, a, b)) fails tasks.StopReport { .. }
}

test "comparing numbers that are far apart adds nothing to the pool" {
  var pool = Pool.new()
  (a, b) = (root(edit pool, 2), root(edit pool, 3))
  size = pool.size()
  expect pool.compare(a, b) == :less and pool.compare(b, a) == :greater and pool.size() == size
}

test "what floats can settle is decided at any limit" {
  var pool = Pool.new(1)
  x = surd(edit pool, -1000, 707, 2)
  expect pool.sign(x) == :negative and pool.sign(pool.neg(x)) == :positive
}

test "a zero that has been proved stays known, and costs nothing in later questions" {
  var pool = Pool.new(2000)
  var total = pool.integer(0), zeros = List<Number>()
  for n in 2..40 {
    // √(n² + 2 + 2n√2) is n + √2.
    zeros.push(pool.sub(pool.sqrt(surd(edit pool, n * n + 2, 2 * n, 2)), surd(edit pool, n, 1, 2)))
    total = pool.add(total, zeros[zeros.size - 1])
  }

  expect pool.sign(total) == :undecided
  for zero in zeros { expect pool.sign(zero) == :zero }
  expect pool.sign(total) == :zero

  pool.set_max_bits(1)
  expect pool.sign(zeros[0]) == :zero
}

test "two numbers that were found equal stay equal once one is found to be zero" {
  var pool = Pool.new()
  (zero, large) = (disguised_zero(edit pool), two_to(edit pool, 400))
  (a, b) = (pool.div(zero, large), pool.mul(zero, root(edit pool, 7)))
  pool.set_max_bits(300)
  expect pool.sign(zero) == :zero and pool.compare(a, b) == :equal
  expect pool.sign(b) == :zero
  expect pool.compare(a, b) == :equal
}

test "an answer survives other questions, and equal survives a lower limit too" (seed: u64) {
  var rng = random.new(seed), pool = Pool.new(simplifying: each(false, true))
  built = build(edit pool, samples.generate(seed))
  var numbers = copy built.last_items(3)
  for _ in 0..5 {
    (x, y) = (built[rng.below(built.size)], built[rng.below(built.size)])
    numbers.push(pool.sub(pool.sub(pool.add(x, y), y), x))
  }

  pairs = List.filled_by(20, _ => (numbers[rng.below(8)], numbers[rng.below(8)]))
  answers = pairs.map(((a, b)) => pool.compare(a, b))
  for _ in 0..3 { _ = pool.sign(numbers[rng.below(8)]) }
  for at, (a, b) in pairs { expect pool.compare(a, b) == answers[at] }

  pool.set_max_bits(1)
  for at, (a, b) in pairs {
    again = pool.compare(a, b)
    expect again == answers[at] or (again == :undecided and answers[at] != :equal)
  }
}

test "the exact value lies between a float's two neighbors" (seed: u64) {
  sample = samples.generate(seed)
  var pool = Pool.new(simplifying: each(false, true))
  for at, number in build(edit pool, sample) {
    x = pool.to_float(number) else panic("the default limit is high enough")
    expect is_next_to(sample, at, x)
  }
}

test "under a low limit, a float is that close or is withheld" (seed: u64) {
  sample = samples.generate(seed)
  var pool = Pool.new(simplifying: each(false, true))
  numbers = build(edit pool, sample)
  for limit in 44..=68 by 3 {
    pool.set_max_bits(limit)
    for at, number in numbers {
      x = pool.to_float(number) else continue
      expect is_next_to(sample, at, x)
    }
  }
}

test "floats at the edges" {
  var pool = Pool.new()
  zero = disguised_zero(edit pool)
  expect pool.to_float(zero) == 0.0 and pool.to_float(root(edit pool, 2)) == F64(2).sqrt()
  expect pool.to_float(pool.add(zero, two_to_minus(edit pool, 1074))) == 5e-324
  expect pool.to_float(power(edit pool, pool.integer(-10), 401)) == -F64.infinity()

  pool.set_max_bits(32)
  expect pool.to_float(root(edit pool, 2)) is none
}

test "a zero that has been proved has a float, even under a low limit" {
  var pool = Pool.new(100)
  zero = disguised_zero(edit pool)
  expect pool.to_float(zero) is none
  expect pool.sign(zero) == :zero and pool.to_float(zero) == 0.0
}

test "an undecided simplification, division and root all blame the limit" {
  var pool = Pool.new(1000)
  x = squared(edit pool, surd(edit pool, 1, 1, 2), 12)
  zero = pool.sub(pool.add(x, x), pool.mul(x, pool.integer(2)))
  var message = ""
  match each(0..3) {
    0 => _ = pool.simplify(x)
    1 => _ = pool.div(x, zero)
    else => _ = pool.sqrt(zero)
  } catch problem {
    expect problem == :undecided
    message = "{problem}"
  }

  expect message == "undecided within the precision limit (max_bits)"
}

test "a construction that closes takes no long estimates" {
  var pool = Pool.new(simplifying: true)
  (one, start) = (pool.integer(1), root(edit pool, 2))
  var x = start
  for _ in 0..500 {
    x = pool.sqrt(pool.mul(x, pool.div(pool.add(pool.mul(x, x), x), pool.add(x, one))))
    expect pool.compare(x, start) == :equal
  }

  expect pool.evaluator.work == 0
}

test "a refused root says why, and leaves the pool usable" {
  var pool = Pool.new(simplifying: each(false, true)), message = ""
  (two, three) = (root(edit pool, 2), root(edit pool, 3))
  _ = pool.sqrt(pool.sub(two, three)) catch problem { message = "{problem}" }
  expect message == "square root of a negative number"

  product = pool.mul(pool.sqrt(pool.sub(three, two)), pool.sqrt(pool.add(three, two)))
  expect pool.compare(product, pool.integer(1)) == :equal
}

test "beyond a float's range, a float is infinite or 0, and the sign is still known" {
  var pool = Pool.new(simplifying: each(false, true))
  expect pool.to_float(pool.mul(ten_to(edit pool, 400), root(edit pool, 2))) == F64.infinity()

  tiny = pool.div(root(edit pool, 2), ten_to(edit pool, 400))
  expect pool.to_float(tiny) == 0.0 and pool.sign(tiny) == :positive
}

test "an order is undecided under a lower limit, and is found again under a higher one" {
  var pool = Pool.new(simplifying: each(false, true))
  above = pool.add(root(edit pool, 2), two_to_minus(edit pool, 2000))
  expect pool.compare(above, root(edit pool, 2)) == :greater
  pool.set_max_bits(100)
  expect pool.compare(above, root(edit pool, 2)) == :undecided
  pool.set_max_bits(3000)
  expect pool.compare(above, root(edit pool, 2)) == :greater
}
