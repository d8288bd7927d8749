// Tests of the pool itself. The rules in NOTES.md are tested through the public calls here:
//
//   1 to 4     tests/comparing.tests
//   5          tests/refusing.tests
//   6, 10, 11  tests/showing.tests, and test/showing.stet for large numbers
//   7 to 9     tests/simplifying.tests, and test/simplifying.stet for large numbers
//   12         test/depth.stet
//   13         tests/giving_up.tests
//   14         test/footprint.stet and slow/footprint.stet
//   15         test/mixing.stet and slow/mixing.stet
//
// tests/floats.tests is for `to_float`, and test/racing.stet times the two kinds of pool.

import sim
import tasks
import ./bench/numbers { root }

type Call =
  | add
  | sub
  | mul
  | div
  | compare
  | neg
  | sqrt
  | sign
  | to_float
  | simplify
  | to_fraction
  | show

// A call that takes one number is given `a`.
fn make_call(take pool: Pool, call: Call, a: Number, b: Number) {
  match call {
    :add => _ = pool.add(a, b)
    :sub => _ = pool.sub(a, b)
    :mul => _ = pool.mul(a, b)
    :div => _ = pool.div(a, b)
    :compare => _ = pool.compare(a, b)
    :neg => _ = pool.neg(a)
    :sqrt => _ = pool.sqrt(a)
    :sign => _ = pool.sign(a)
    :to_float => _ = pool.to_float(a)
    :simplify => _ = pool.simplify(a)
    :to_fraction => _ = pool.to_fraction(a)
    :show => _ = pool.show(a)
  } catch _ {}
}

test "a number from another pool is caught" {
  sim.allow_panics(1)
  var pool = Pool.new(), other = Pool.new()
  _ = pool.integer(1)
  stranger = each(other.integer(2), other.add(other.integer(2), other.integer(3)))
  expect tasks.isolated(() => pool.id(stranger)) fails tasks.StopReport { .. }
}

test "every call catches a number from another pool, in either place" {
  sim.allow_panics(1)
  var pool = Pool.new(), other = Pool.new()
  own = [pool.integer(5), root(edit pool, 7), pool.integer(0)]

  // Its position is in use here, so without the check the call would go on with 5.
  stranger = other.integer(2)
  (call, mine) = (each(Call.all), each(own))
  is_second = call is :add | :sub | :mul | :div | :compare and each(false, true)
  (a, b) = if is_second { (mine, stranger) } else { (stranger, mine) }
  expect tasks.isolated(() => make_call(pool, call, mine, mine)) succeeds
  expect tasks.isolated(() => make_call(pool, call, a, b)) fails tasks.StopReport { .. }
}

test "comparing numbers that are far apart adds nothing to the pool" {
  var pool = Pool.new()
  (a, b) = (root(edit pool, 2), root(edit pool, 3))
  size = pool.size()
  expect pool.compare(a, b) == :less and pool.compare(b, a) == :greater and pool.size() == size
}

test "a construction that closes takes no long estimates" {
  var pool = Pool.new(simplifying: true)
  (one, start) = (pool.integer(1), root(edit pool, 2))
  var x = start
  for _ in 0..500 {
    x = pool.sqrt(pool.mul(x, pool.div(pool.add(pool.mul(x, x), x), pool.add(x, one))))
    expect pool.compare(x, start) == :equal
  }

  expect pool.evaluator.work == 0
}
