// Rule 5: dividing by zero and the root of a negative number are refused, and say why.

import radicals { Pool }
import ../bench/numbers { root, squared, two_to, two_to_minus }
import ../core/samples
import ./helpers { build, disguised_zero, surd }

test "a division or a root is refused exactly when it has no value" (seed: u64) {
  sample = samples.generate(seed)
  var pool = Pool.new(simplifying: each(false, true))
  numbers = build(edit pool, sample)
  for a, x in numbers {
    for b in max(a - 3, 0)..a {
      sign = sample.model.compare(sample.values[a], sample.values[b])
      difference = pool.sub(x, numbers[b])
      if sign == 0 {
        expect pool.div(x, difference) fails :division_by_zero
      } else {
        expect pool.div(x, difference) succeeds
      }

      if sign < 0 {
        expect pool.sqrt(difference) fails :negative_root
      } else {
        expect pool.sqrt(difference) succeeds
      }
    }
  }
}

test "a zero is reported as a divisor, however it's disguised" {
  var pool = Pool.new()
  zero = disguised_zero(edit pool)
  divisor = each(
    pool.integer(0),
    zero,
    pool.neg(zero),
    pool.mul(zero, zero),
    pool.div(zero, root(edit pool, 7)),
  )

  expect pool.div(each(pool.integer(1), pool.integer(0), divisor), divisor) fails :division_by_zero
  expect pool.div(pool.integer(1), pool.sqrt(divisor)) fails :division_by_zero
  expect pool.fraction(1, 0) fails :division_by_zero
}

test "a tiny divisor isn't zero, and a tiny negative number has no root" {
  var pool = Pool.new()
  tiny = pool.add(disguised_zero(edit pool), two_to_minus(edit pool, 3000))
  inverse = two_to(edit pool, 3000)
  expect pool.compare(pool.div(pool.integer(1), tiny), inverse) == :equal
  expect pool.compare(pool.sqrt(tiny), two_to_minus(edit pool, 1500)) == :equal
  expect pool.sqrt(pool.neg(tiny)) fails :negative_root
}

test "a refused root says why, and leaves the pool usable" {
  var pool = Pool.new(simplifying: each(false, true)), message = ""
  (two, three) = (root(edit pool, 2), root(edit pool, 3))
  _ = pool.sqrt(pool.sub(two, three)) catch problem { message = "{problem}" }
  expect message == "square root of a negative number"

  product = pool.mul(pool.sqrt(pool.sub(three, two)), pool.sqrt(pool.add(three, two)))
  expect pool.compare(product, pool.integer(1)) == :equal
}

test "an undecided simplification, division and root all blame the limit" {
  var pool = Pool.new(1000)
  x = squared(edit pool, surd(edit pool, 1, 1, 2), 12)
  zero = pool.sub(pool.add(x, x), pool.mul(x, pool.integer(2)))
  var message = ""
  match each(0..3) {
    0 => _ = pool.simplify(x)
    1 => _ = pool.div(x, zero)
    else => _ = pool.sqrt(zero)
  } catch problem {
    expect problem == :undecided
    message = "{problem}"
  }

  expect message == "undecided within the precision limit (max_bits)"
}
