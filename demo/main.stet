// Asks whether some ruler-and-compass constructions really close, where floats can't tell.

import radicals { Pool }
import ./plane { Circle, Line, Point }

// Steps a compass, opened from a to b, around the unit circle, and says whether it gets back to its
// start. Half of the steps go each way, which keeps the expressions shallow.
fn walk(edit pool: Pool, a: Point, b: Point, steps: Int) -> Text {
  unit = unit_circle(edit pool)
  var ahead = plane.point(edit pool, 1, 0), behind = plane.point(edit pool, 1, 0)
  for step in 0..steps {
    if step % 2 == 0 {
      ahead = plane.circles_meet(edit pool, unit, plane.circle(edit pool, ahead, a, b))
    } else {
      behind = plane.circles_meet(edit pool, plane.circle(edit pool, behind, a, b), unit)
    }
  }

  verdict = plane.likeness(edit pool, ahead, behind)
  "{shown(edit pool, ahead)} and {shown(edit pool, behind)}: {verdict.name}"
}

fn unit_circle(edit pool: Pool) -> Circle {
  Circle { center: plane.point(edit pool, 0, 0), squared_radius: pool.integer(1) }
}

fn shown(edit pool: Pool, point: Point) -> Text {
  parts = [point.x, point.y].map(part => pool.to_float(part).map(x => x.to_fixed(15)) else "?")
  "({parts.join(", ")})"
}

// Ptolemy's construction. The side of a pentagon is the distance from (0, 1) to this point.
fn pentagon_mark(edit pool: Pool) -> Point {
  (origin, top) = (plane.point(edit pool, 0, 0), plane.point(edit pool, 0, 1))
  middle = plane.midpoint(edit pool, origin, plane.point(edit pool, -1, 0))
  arc = plane.circle(edit pool, middle, middle, top)
  plane.line_meets_circle(edit pool, Line { from: middle, to: origin }, arc)
}

// A pentagon's diagonal is parallel to the side that it doesn't touch.
fn diagonal_meets_side(edit pool: Pool, a: Point, b: Point) -> Text {
  var corners: List<Point> = [plane.point(edit pool, 1, 0)]
  for last in 0..3 {
    compass = plane.circle(edit pool, corners[last], a, b)
    corners.push(plane.circles_meet(edit pool, unit_circle(edit pool), compass))
  }

  diagonal = Line { from: corners[0], to: corners[3] }
  side = Line { from: corners[1], to: corners[2] }
  crossing = plane.lines_meet(edit pool, diagonal, side) catch problem { return "{problem}" }
  shown(edit pool, crossing)
}

fn main() {
  var pool = Pool.new()
  (origin, top) = (plane.point(edit pool, 0, 0), plane.point(edit pool, 0, 1))
  Console.print("A hexagon's ends: {walk(edit pool, origin, top, 6)}")

  mark = pentagon_mark(edit pool)
  Console.print("A pentagon's ends: {walk(edit pool, mark, top, 5)}")

  // This ratio of Fibonacci numbers is within 10^-36 of the mark.
  close = Point { ..mark, x: pool.fraction(679891637638612258, 1100087778366101931) }
  Console.print("A near miss's ends: {walk(edit pool, close, top, 5)}")

  Console.print("Where a diagonal meets the far side: {diagonal_meets_side(edit pool, mark, top)}")

  var hasty = Pool.new(max_bits: 200)
  (hasty_mark, hasty_top) = (pentagon_mark(edit hasty), plane.point(edit hasty, 0, 1))
  Console.print("The pentagon with only 200 bits: {walk(edit hasty, hasty_mark, hasty_top, 5)}")
}
