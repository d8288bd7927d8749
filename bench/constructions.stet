// Constructions whose values stay simple, though their expressions don't.

import radicals { Number, Pool }
import ../demo/plane { Circle, Line, Point }
import ./numbers { linear, root }

// Returns the squared side of a regular polygon in the unit circle.
pub fn squared_side(edit pool: Pool, sides: Int) -> Number {
  match sides {
    8 => linear(edit pool, 2, -1, root(edit pool, 2))
    10 => pool.div(linear(edit pool, 3, -1, root(edit pool, 5)), pool.integer(2))
    12 => linear(edit pool, 2, -1, root(edit pool, 3))
    17 => linear(edit pool, 2, -2, gauss_cosine(edit pool))
    else => panic("there's no formula here for that polygon")
  }
}

// Returns cos(2π/17), by Gauss's formula.
pub fn gauss_cosine(edit pool: Pool) -> Number {
  r = root(edit pool, 17)
  (m, p) = (pool.sqrt(linear(edit pool, 34, -2, r)), pool.sqrt(linear(edit pool, 34, 2, r)))
  inner = pool.sqrt(pool.sub(pool.sub(linear(edit pool, 17, 3, r), m), pool.add(p, p)))
  sum = pool.add(pool.add(linear(edit pool, -1, 1, r), m), pool.add(inner, inner))
  pool.div(sum, pool.integer(16))
}

// Steps a compass counterclockwise around a circle whose center is (0, 0).
pub fn walk(
  edit pool: Pool,
  start: Point,
  squared_step: Number,
  steps: Int,
  radius: Int = 1,
) -> Point {
  center = plane.point(edit pool, 0, 0)
  ring = Circle { center, squared_radius: pool.integer(radius * radius) }
  var at = start
  for _ in 0..steps {
    at = plane.circles_meet(edit pool, ring, Circle { center: at, squared_radius: squared_step })
  }

  at
}

// Turns a point around (0, 0).
pub fn turn(edit pool: Pool, at: Point, cosine: Number, sine: Number) -> Point {
  Point {
    x: pool.sub(pool.mul(at.x, cosine), pool.mul(at.y, sine)),
    y: pool.add(pool.mul(at.x, sine), pool.mul(at.y, cosine)),
  }
}

// Halves the segment from (0, 0) to (3, 1) again and again, and returns its far end.
pub fn halved(edit pool: Pool, times: Int) -> Point {
  a = plane.point(edit pool, 0, 0)
  var b = plane.point(edit pool, 3, 1)
  for _ in 0..times {
    (around_a, around_b) = (plane.circle(edit pool, a, a, b), plane.circle(edit pool, b, a, b))
    from = plane.circles_meet(edit pool, around_a, around_b)
    to = plane.circles_meet(edit pool, around_b, around_a)
    b = plane.lines_meet(edit pool, Line { from, to }, Line { from: a, to: b })
  }

  b
}

// Returns the sum of √(k² + 1) for k up to n, and the sum of √(4k² + 4) / 2 from the other end.
pub fn perimeters(edit pool: Pool, n: Int) -> (Number, Number) {
  var up = pool.integer(0), down = pool.integer(0)
  for k in 1..=n { up = pool.add(up, root(edit pool, k * k + 1)) }
  for k in reverse 1..=n {
    down = pool.add(down, pool.div(root(edit pool, 4 * k * k + 4), pool.integer(2)))
  }

  (up, down)
}

// Returns the squared distance from the center, after some steps of Theodorus's spiral.
pub fn spiral(edit pool: Pool, steps: Int) -> Number {
  var x = pool.integer(1), y = pool.integer(0)
  for _ in 0..steps {
    length = pool.sqrt(pool.add(pool.mul(x, x), pool.mul(y, y)))
    (x, y) = (pool.sub(x, pool.div(y, length)), pool.add(y, pool.div(x, length)))
  }

  pool.add(pool.mul(x, x), pool.mul(y, y))
}
