type Coordinate = Int where -20 <= it <= 20
type Corner = (Coordinate, Coordinate)

// The bisector of the angle at `apex`, found by marking off the same length on both arms.
fn bisector(edit pool: Pool, apex: Point, a: Point, b: Point) -> Line {
  mark = line_meets_circle(edit pool, Line { from: apex, to: b }, circle(edit pool, apex, apex, a))
  Line { from: apex, to: midpoint(edit pool, a, mark) }
}

test "a triangle's angle bisectors meet in one point" (p: Corner, q: Corner, r: Corner) {
  var pool = Pool.new()
  [a, b, c] = [p, q, r].map(((x, y)) => point(edit pool, x, y)) else panic("there are three")
  if (q.0 - p.0) * (r.1 - p.1) == (q.1 - p.1) * (r.0 - p.0) {
    expect lines_meet(
      edit pool,
      Line { from: a, to: b },
      Line { from: a, to: c },
    ) fails :division_by_zero
    return
  }

  shared = bisector(edit pool, a, b, c)
  first = lines_meet(edit pool, shared, bisector(edit pool, b, c, a))
  second = lines_meet(edit pool, bisector(edit pool, c, a, b), shared)
  expect likeness(edit pool, first, second) == :same
  expect likeness(edit pool, first, a) == :different
}
