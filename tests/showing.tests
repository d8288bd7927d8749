// Showing a number as a formula.

import big
import radicals { Number, Pool, Problem, default_max_bits }
import random
import ../bench/numbers { root, squared }
import ../core/samples
import ./helpers { build, disguised_zero, surd, ten_to }
import ./reader

fn reads_as(edit pool: Pool, text: Str, x: Number) -> Bool {
  value = reader.value_of(edit pool, text) catch :negative_root { return false }
  order = pool.compare(value, x)
  expect order != :undecided
  order == :equal
}

fn check_text(edit pool: Pool, x: Number) {
  text = pool.show(x)
  expect reads_as(edit pool, text, x)
  for clash in ["+ -", "- -", "--", "*-", "/-"] { expect not text.contains(clash) }
}

// Its constants are unrelated, so two ways to group it don't have the same value by chance.
fn random_tree(edit pool: Pool, edit rng: random.Rng, leaves: Int) -> Number fails Problem {
  x = if leaves == 1 {
    (p, q) = (2 + rng.below(1 << 40), 2 + rng.below(1 << 40))
    match rng.below(6) {
      0 => pool.integer(p)
      1 => pool.fraction(1, q)
      2 => pool.fraction(p, q)
      3 => pool.big_integer(
        big.Integer.from_int(p).shl(64).add_int(q).mul_int(2 * rng.below(2) - 1)
      )
      else => root(edit pool, p)
    }
  } else {
    left = 1 + rng.below(leaves - 1)
    (a, b) =
      (random_tree(edit pool, edit rng, left), random_tree(edit pool, edit rng, leaves - left))
    match rng.below(4) {
      0 => pool.add(a, b)
      1 => pool.sub(a, b)
      2 => pool.mul(a, b)
      else => pool.div(a, b)
    }
  }

  match rng.below(8) {
    0 | 1 => pool.neg(x)
    2 => pool.neg(pool.neg(x))
    3 => pool.sqrt(if pool.sign(x) == :negative { pool.neg(x) } else { x })
    else => x
  }
}

// Rule 10: a text has exactly its number's value.

test "a text has its number's value, before and after zeros are found or it's simplified" (
  seed: u64,
) {
  var pool = Pool.new(simplifying: true)
  numbers = build(edit pool, samples.generate(seed))
  for x in numbers { check_text(edit pool, x) }

  last = numbers[numbers.size - 1]
  for x in numbers {
    difference = pool.sub(x, last)
    built_on_it = pool.sub(pool.neg(difference), pool.mul(difference, x))
    _ = pool.sign(difference)
    check_text(edit pool, built_on_it)
    check_text(edit pool, pool.simplify(x))
  }
}

test "a text has its number's value, and loses it without any pair of its brackets" (seed: u64) {
  var rng = random.new(seed), pool = Pool.new(simplifying: true)
  for leaves in 1..=6 {
    x = random_tree(edit pool, edit rng, leaves)
    check_text(edit pool, x)

    text = pool.show(x)
    var opened = List<Int>()
    for at, byte in text.bytes {
      if byte == '(' { opened.push(at) }
      if byte != ')' { continue }
      start = opened.pop() else panic("the brackets match")
      (before, inside, after) = (text[..start], text[start + 1..at], text[at + 1..])
      if before.ends_with("√") {
        expect not inside.bytes.all(c => c.is_digit())
      } else {
        expect not reads_as(edit pool, "{before}{inside}{after}", x)
      }
    }
  }
}

// The notation that README.md gives.

test "an integer shows all its digits, and a fraction has its sign in front" {
  var pool = Pool.new()
  expect pool.show(pool.integer(0)) == "0" and pool.show(pool.integer(-7)) == "-7"
  expect pool.show(pool.fraction(6, -8)) == "-3/4"
  expect pool.show(ten_to(edit pool, 40)) == "1" + "0".repeat(40)
  expect pool.show(pool.integer(Int.min_value())) == "-9223372036854775808"
}

test "a simplified fraction of any size shows as a plain one" {
  var pool = Pool.new()
  top = each(big.Integer.from_int(1), big.Integer.from_int(3), big.Integer.from_int(3).pow(200))
  bottom = big.Integer.from_int(2).pow(each(1, 62, 63, 300))
  signed = each(top, top.neg())
  x = pool.div(
    pool.add(pool.big_integer(signed), disguised_zero(edit pool)),
    pool.big_integer(bottom),
  )
  expect pool.show(pool.simplify(x)) == "{signed}/{bottom}"
}

test "a root has brackets unless it's of an integer" {
  var pool = Pool.new()
  expect pool.show(root(edit pool, 2)) == "√2" and pool.show(pool.neg(root(edit pool, 2))) == "-√2"
  expect pool.show(pool.sqrt(pool.fraction(2, 3))) == "√(2/3)"
  expect pool.show(pool.sqrt(root(edit pool, 2))) == "√(√2)"
  expect pool.show(pool.sqrt(pool.neg(pool.integer(Int.min_value())))) == "√9223372036854775808"
}

test "brackets are shown only where the value needs them" {
  var pool = Pool.new()
  (a, b, c) = (root(edit pool, 2), root(edit pool, 3), root(edit pool, 5))
  expect pool.show(pool.sub(pool.sub(a, b), c)) == "√2 - √3 - √5"
  expect pool.show(pool.sub(a, pool.sub(b, c))) == "√2 - (√3 - √5)"
  expect pool.show(pool.div(a, pool.mul(b, c))) == "√2/(√3*√5)"
  expect pool.show(pool.mul(a, pool.add(pool.integer(1), b))) == "√2*(1 + √3)"

  expect pool.show(pool.add(a, pool.sub(b, c))) == "√2 + √3 - √5"
  expect pool.show(pool.mul(a, pool.div(b, c))) == "√2*√3/√5"
  expect pool.show(pool.div(pool.div(a, b), c)) == "√2/√3/√5"
  expect pool.show(pool.div(a, pool.div(b, c))) == "√2/(√3/√5)"
}

test "a fraction comes first, unless it only divides" {
  var pool = Pool.new()
  expect pool.show(pool.div(pool.add(pool.integer(1), root(edit pool, 5)), pool.integer(2)))
    == "(1 + √5)/2"
  expect pool.show(pool.add(root(edit pool, 2), pool.integer(-3))) == "-3 + √2"
  expect pool.show(pool.mul(root(edit pool, 2), pool.fraction(2, 3))) == "2/3*√2"
  expect pool.show(pool.div(root(edit pool, 2), pool.integer(-3))) == "-√2/3"
}

test "a minus sign moves to the front of its term, and two of them cancel" {
  var pool = Pool.new()
  (a, b, c) = (root(edit pool, 2), root(edit pool, 3), root(edit pool, 5))
  expect pool.show(pool.add(a, pool.neg(b))) == "√2 - √3"
  expect pool.show(pool.sub(a, pool.integer(-3))) == "√2 + 3"
  expect pool.show(pool.add(a, pool.mul(b, pool.integer(-3)))) == "√2 - 3*√3"
  expect pool.show(pool.div(a, pool.neg(b))) == "-√2/√3"
  expect pool.show(pool.neg(pool.neg(a))) == "√2"
  expect pool.show(pool.add(a, pool.sub(pool.neg(b), c))) == "√2 - √3 - √5"
  expect pool.show(pool.add(a, pool.neg(pool.add(b, c)))) == "√2 - (√3 + √5)"
  expect pool.show(pool.sub(a, pool.neg(pool.add(b, c)))) == "√2 + √3 + √5"
}

test "a part that was found to be zero shows as 0" {
  var pool = Pool.new()
  zero = disguised_zero(edit pool)
  x = pool.sub(root(edit pool, 7), zero)
  expect pool.sign(zero) == :zero
  expect pool.show(zero) == "0" and pool.show(x) == "√7 - 0"
}

test "brackets go by the operations, and stay around a part that was found to be zero" {
  var pool = Pool.new(simplifying: each(false, true))
  zero = pool.sub(pool.mul(root(edit pool, 2), root(edit pool, 3)), root(edit pool, 6))
  difference = pool.sub(root(edit pool, 2), pool.sub(root(edit pool, 3), zero))
  sum = pool.sub(root(edit pool, 2), pool.add(root(edit pool, 3), zero))
  expect pool.sign(zero) == :zero
  expect pool.show(difference) == "√2 - (√3 - 0)" and pool.show(sum) == "√2 - (0 + √3)"
}

// Rule 6: sharing never blows up a text.

test "a shared part is named only if it has more than 60 characters" {
  var pool = Pool.new()
  (short, long) = (
    pool.add(root(edit pool, 2), ten_to(edit pool, 54)),
    pool.add(root(edit pool, 2), ten_to(edit pool, 55)),
  )
  (short_text, long_text) = (pool.show(short), pool.show(long))
  expect short_text.char_count() == 60 and long_text.char_count() == 61
  expect pool.show(pool.mul(short, short)) == "({short_text})*({short_text})"
  expect pool.show(pool.mul(long, long)) == "t1*t1 where t1 = {long_text}"
  expect pool.show(pool.neg(pool.sqrt(long))) == "-√({long_text})"
}

test "a name has brackets only under a root, and stands for its part's negation too" {
  var pool = Pool.new()
  (large, radical) = (ten_to(edit pool, 60), root(edit pool, 2))
  x = each(large, pool.sub(radical, pool.neg(large)), pool.div(large, radical))
  definition = "where t1 = {pool.show(x)}"
  expect pool.show(pool.div(pool.sqrt(x), x)) == "√(t1)/t1 {definition}"
  expect pool.show(pool.sub(pool.sub(root(edit pool, 3), x), pool.neg(x)))
    == "√3 - t1 + t1 {definition}"
}

test "squaring again and again doesn't double the text" {
  var pool = Pool.new()
  x = surd(edit pool, 1, 1, 2)
  (first, second) = (["(1 + √2)"; 8].join("*"), ["t1"; 32].join("*"))
  expect pool.show(squared(edit pool, x, 9)) == "t2*t2 where t1 = {first}, t2 = {second}"
  expect pool.show(squared(edit pool, x, 1000)).size < 40_000
}

test "however parts are shared, a text has its number's value and grows only with the pool" (
  seed: u64,
) {
  var rng = random.new(seed), pool = Pool.new(simplifying: true)
  var numbers: List<Number> = [
    root(edit pool, 2),
    surd(edit pool, -1, 1, 3),
    pool.neg(ten_to(edit pool, 60)),
  ]
  for _ in 0..100 {
    // Only sums take two late numbers, which keeps the values small enough to compare.
    (a, b) = (numbers[numbers.size - 1], numbers[numbers.size - 1 - rng.below(3)])
    early = numbers[rng.below(3)]
    numbers.push(match rng.below(7) {
      0 | 1 => pool.add(a, b)
      2 => pool.sub(early, a)
      3 => pool.sub(a, pool.mul(b, early))
      4 => pool.div(a, early)
      5 => pool.div(a, pool.integer(-3))
      else => pool.neg(a)
    })
  }

  x = numbers[numbers.size - 1]
  expect pool.show(x).char_count() <= 150 * pool.size()
  check_text(edit pool, x)
}

// Rule 11: showing changes no later answer. It doesn't simplify, and needs no precision.

test "showing changes no later answer, and the limit changes no text" (seed: u64, limit: u8) {
  var pool = Pool.new(simplifying: each(false, true))
  numbers = build(edit pool, samples.generate(seed))
  texts = numbers.map(x => pool.show(x))
  pool.set_max_bits(Int(limit) + 1)

  var unshown = copy pool
  expect numbers.map(x => pool.show(x)) == texts
  for x in numbers {
    _ = pool.show(x)
    expect pool.sign(x) == unshown.sign(x) and pool.to_float(x) == unshown.to_float(x)
    expect pool.to_fraction(x) == unshown.to_fraction(x) and pool.size() == unshown.size()
  }
}

test "showing doesn't simplify, in either kind of pool" {
  var pool = Pool.new(simplifying: each(false, true))
  nested = pool.sqrt(pool.add(pool.integer(5), root(edit pool, 24)))
  zero = pool.sub(pool.sub(nested, root(edit pool, 2)), root(edit pool, 3))
  expect pool.show(zero) == "√(5 + √24) - √2 - √3" and pool.show(pool.simplify(zero)) == "0"

  radical = pool.sqrt(pool.sub(pool.integer(3), root(edit pool, 8)))
  half = pool.div(pool.sub(radical, root(edit pool, 2)), pool.integer(2))
  expect pool.show(pool.simplify(half)) == "-1/2"
  expect pool.show(half) == "(√(3 - √8) - √2)/2"
}

test "showing needs no precision" {
  var pool = Pool.new()
  radical = pool.sqrt(pool.big_integer(big.Integer.from_int(10).pow(40).add_int(1)))
  x = pool.sub(radical, ten_to(edit pool, 20))
  pool.set_max_bits(1)
  expect pool.show(x) == "√10000000000000000000000000000000000000001 - 100000000000000000000"

  pool.set_max_bits(default_max_bits)
  expect pool.sign(x) == :positive
}
