import sim
import tasks

fn Pool.power(edit self, x: Number, n: Int) -> Number {
  var product = @integer(1)
  for _ in 0..n { product = @mul(product, x) }
  product
}

test "whole numbers compare as Ints do" (a: Int, b: Int) {
  var pool = Pool.new()
  expected: Order = if a < b { :less } else if a == b { :equal } else { :greater }
  expect pool.compare(pool.integer(a), pool.integer(b)) == expected
}

test "arithmetic goes on past an Int's range" {
  var pool = Pool.new()
  cube = pool.power(pool.integer(Int.min_value()), 3)
  expected = big.Integer.from_int(Int.min_value()).pow(3)
  expect pool.compare(cube, pool.big_integer(expected)) == :equal
  expect pool.compare(cube, pool.big_integer(expected.add_int(1))) == :less
  expect pool.sign(cube) == :negative and pool.sign(pool.neg(cube)) == :positive
}

test "a number from another pool is caught" {
  sim.allow_panics(1)
  var pool = Pool.new(), other = Pool.new()
  _ = pool.integer(1)
  stranger = each(other.integer(2), other.add(other.integer(2), other.integer(3)))
  expect tasks.isolated(() => pool.id(stranger)) fails tasks.StopReport { .. }
}
