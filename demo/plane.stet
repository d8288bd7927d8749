// Ruler and compass, on top of the package.

import radicals { Number, Pool }

pub data Point { x: Number, y: Number }
pub data Line { from: Point, to: Point }
pub data Circle { center: Point, squared_radius: Number }
pub type Likeness = same | different | undecided

pub fn point(edit pool: Pool, x: Int, y: Int) -> Point {
  Point { x: pool.integer(x), y: pool.integer(y) }
}

pub fn likeness(edit pool: Pool, a: Point, b: Point) -> Likeness {
  match (pool.compare(a.x, b.x), pool.compare(a.y, b.y)) {
    (:equal, :equal) => :same
    (:less | :greater, _) | (_, :less | :greater) => :different
    else => :undecided
  }
}

// Returns the circle around `center` whose radius is the distance from a to b.
pub fn circle(edit pool: Pool, center: Point, a: Point, b: Point) -> Circle {
  span = offset(edit pool, a, b)
  Circle { center, squared_radius: dot(edit pool, span, span) }
}

pub fn midpoint(edit pool: Pool, a: Point, b: Point) -> Point {
  moved(edit pool, a, offset(edit pool, a, b), pool.fraction(1, 2))
}

// Fails with `:division_by_zero` if the lines are parallel.
pub fn lines_meet(edit pool: Pool, a: Line, b: Line) -> Point {
  along = offset(edit pool, a.from, a.to)
  across = turned_left(edit pool, offset(edit pool, b.from, b.to))
  gap = offset(edit pool, a.from, b.from)
  moved(
    edit pool,
    a.from,
    along,
    pool.div(dot(edit pool, gap, across), dot(edit pool, along, across)),
  )
}

// Returns the crossing that's farther along the line. Fails with `:negative_root` if there's none.
pub fn line_meets_circle(edit pool: Pool, line: Line, ring: Circle) -> Point {
  along = offset(edit pool, line.from, line.to)
  to_center = offset(edit pool, line.from, ring.center)
  length = dot(edit pool, along, along)
  foot = pool.div(dot(edit pool, to_center, along), length)
  power = pool.div(pool.sub(dot(edit pool, to_center, to_center), ring.squared_radius), length)
  half_chord = pool.sqrt(pool.sub(pool.mul(foot, foot), power))
  moved(edit pool, line.from, along, pool.add(foot, half_chord))
}

// Returns the crossing on the left, as seen from a's center toward b's. Fails with `:negative_root`
// if there's none, and with `:division_by_zero` if the centers are the same.
pub fn circles_meet(edit pool: Pool, a: Circle, b: Circle) -> Point {
  along = offset(edit pool, a.center, b.center)
  length = dot(edit pool, along, along)
  lead = pool.div(pool.sub(a.squared_radius, b.squared_radius), length)
  foot = pool.mul(pool.add(lead, pool.integer(1)), pool.fraction(1, 2))
  height = pool.sqrt(pool.sub(pool.div(a.squared_radius, length), pool.mul(foot, foot)))
  moved(edit pool, moved(edit pool, a.center, along, foot), turned_left(edit pool, along), height)
}

fn offset(edit pool: Pool, from: Point, to: Point) -> Point {
  Point { x: pool.sub(to.x, from.x), y: pool.sub(to.y, from.y) }
}

fn turned_left(edit pool: Pool, v: Point) -> Point { Point { x: pool.neg(v.y), y: v.x } }

fn dot(edit pool: Pool, u: Point, v: Point) -> Number {
  pool.add(pool.mul(u.x, v.x), pool.mul(u.y, v.y))
}

fn moved(edit pool: Pool, from: Point, along: Point, times: Number) -> Point {
  Point {
    x: pool.add(from.x, pool.mul(along.x, times)),
    y: pool.add(from.y, pool.mul(along.y, times)),
  }
}
