// A number's float is within one unit in the last place, or is withheld.

import radicals { Pool }
import ../bench/numbers { root, two_to_minus }
import ../core/samples
import ./helpers { build, disguised_zero, is_next_to, power, ten_to }

test "the exact value lies between a float's two neighbors" (seed: u64) {
  sample = samples.generate(seed)
  var pool = Pool.new(simplifying: each(false, true))
  for at, number in build(edit pool, sample) {
    x = pool.to_float(number) else panic("the default limit is high enough")
    expect is_next_to(sample, at, x)
  }
}

test "under a low limit, a float is that close or is withheld" (seed: u64) {
  sample = samples.generate(seed)
  var pool = Pool.new(simplifying: each(false, true))
  numbers = build(edit pool, sample)
  for limit in 44..=68 by 3 {
    pool.set_max_bits(limit)
    for at, number in numbers {
      x = pool.to_float(number) else continue
      expect is_next_to(sample, at, x)
    }
  }
}

test "floats at the edges" {
  var pool = Pool.new()
  zero = disguised_zero(edit pool)
  expect pool.to_float(zero) == 0.0 and pool.to_float(root(edit pool, 2)) == F64(2).sqrt()
  expect pool.to_float(pool.add(zero, two_to_minus(edit pool, 1074))) == 5e-324
  expect pool.to_float(power(edit pool, pool.integer(-10), 401)) == -F64.infinity()

  pool.set_max_bits(32)
  expect pool.to_float(root(edit pool, 2)) is none
}

test "beyond a float's range, a float is infinite or 0, and the sign is still known" {
  var pool = Pool.new(simplifying: each(false, true))
  expect pool.to_float(pool.mul(ten_to(edit pool, 400), root(edit pool, 2))) == F64.infinity()

  tiny = pool.div(root(edit pool, 2), ten_to(edit pool, 400))
  expect pool.to_float(tiny) == 0.0 and pool.sign(tiny) == :positive
}

test "a zero that has been proved has a float, even under a low limit" {
  var pool = Pool.new(100)
  zero = disguised_zero(edit pool)
  expect pool.to_float(zero) is none
  expect pool.sign(zero) == :zero and pool.to_float(zero) == 0.0
}
