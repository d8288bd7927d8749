import big { Integer }
import radicals { Rationality }
import ./numbers { ramanujan, two_to_minus }

fn over_two_to(numerator: Int, exponent: Size) -> Rationality {
  :fraction(Integer.from_int(numerator), Integer.from_int(1).shl(exponent))
}

fn corner(edit pool: Pool, sides: Int, steps: Int) -> Point {
  walk(edit pool, plane.point(edit pool, 1, 0), squared_side(edit pool, sides), steps)
}

test "a polygon closes in a simplifying pool, and not a step early" {
  var pool = Pool.new(simplifying: true)
  sides = each(8, 10, 12, 17)
  end = corner(edit pool, sides, sides)
  expect plane.likeness(edit pool, end, plane.point(edit pool, 1, 0)) == :same

  before = corner(edit pool, sides, sides - 1)
  expect pool.sign(before.y) == :negative
  expect pool.to_fraction(before.y) == if sides == 12 { over_two_to(-1, 1) } else { :irrational }
}

test "the 17-gon's end is an exact zero to build on" {
  var pool = Pool.new(simplifying: true)
  end = corner(edit pool, 17, 17)
  one = pool.integer(1)
  tiny = two_to_minus(edit pool, 5000)
  expect match each(0..3) {
    0 => pool.div(one, end.y) fails :division_by_zero
    1 => pool.compare(pool.sqrt(end.y), pool.integer(0)) == :equal
    else => pool.compare(pool.add(end.x, tiny), one) == :greater
  }
}

test "an ordinary pool closes the 17-gon once it's simplified" {
  var pool = Pool.new()
  expect pool.sign(pool.simplify(corner(edit pool, 17, 17).y)) == :zero
}

test "a segment that's halved by ruler and compass has its exact fraction" {
  (simplifying, times) = each((true, 6), (true, 100), (false, 6))
  var pool = Pool.new(simplifying: simplifying)
  expect pool.to_fraction(halved(edit pool, times).x) == over_two_to(3, times)
}

test "two perimeters of 200 sides are equal, and irrational" {
  var pool = Pool.new(simplifying: true)
  (up, down) = perimeters(edit pool, 200)
  expect pool.compare(up, down) == :equal and pool.to_fraction(up) == :irrational
  expect pool.to_fraction(pool.div(up, pool.add(down, down))) == over_two_to(1, 1)
}

test "Theodorus's spiral reaches √17" {
  var pool = Pool.new(simplifying: true)
  expect pool.to_fraction(spiral(edit pool, 16)) == over_two_to(17, 0)
}

test "three constructions in one pool keep their answers, even when the limit is raised" {
  var pool = Pool.new(simplifying: true)
  (start, side) = (plane.point(edit pool, 1, 0), squared_side(edit pool, 8))
  var turning = start, stepping = start, signs = List<radicals.Sign>()
  for turns in 1..=2000 {
    turning = turn(edit pool, turning, pool.fraction(3, 5), pool.fraction(4, 5))
    signs.push(pool.sign(turning.x))
    if turns % 10 == 0 {
      stepping = walk(edit pool, stepping, side, 8)
      expect pool.compare(stepping.x, start.x) == :equal
    }

    if turns % 100 == 0 {
      expect pool.compare(ramanujan(edit pool, 499 + turns / 100), pool.integer(3)) == :less
    }

    if turns == 1000 { pool.set_max_bits(1 << 21) }
  }

  expect signs.count(sign => sign == :positive) == 1000
  expect signs.count(sign => sign == :negative) == 1000
}
