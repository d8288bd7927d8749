// Questions where nothing is zero, which a simplifying pool has to answer about as soon as an
// ordinary one. Each function returns true if its answers are the known ones.

import radicals { Number, Pool, Problem }
import unix
import ./constructions { linear }
import ./footprint { capped }
import ./simplifying

// Turns (1, 0) by the angle whose cosine is 3/5, asks about each x, and returns x² + y².
fn turned(edit pool: Pool, steps: Int, ask: fn(edit Pool, Number)) -> Number {
  (cosine, sine) = (pool.fraction(3, 5), pool.fraction(4, 5))
  var x = pool.integer(1), y = pool.integer(0)
  for _ in 0..steps {
    (x, y) = (
      pool.sub(pool.mul(x, cosine), pool.mul(y, sine)),
      pool.add(pool.mul(x, sine), pool.mul(y, cosine)),
    )
    ask(edit pool, x)
  }

  pool.add(pool.mul(x, x), pool.mul(y, y))
}

fn turning_signs(edit pool: Pool) -> Bool {
  var signs = List<radicals.Sign>()
  _ = turned(edit pool, 40_000, (edit own, x) => signs.push(own.sign(x)))
  signs.count(sign => sign == :positive) == 20_001
    and signs.count(sign => sign == :negative) == 19_999
    and signs.last() == :negative
}

fn turning_floats(edit pool: Pool) -> Bool {
  var floats = List<F64?>()
  _ = turned(edit pool, 20_000, (edit own, x) => floats.push(own.to_float(x)))
  every at, float in floats {
    float is some(x) and (x - (F64(at + 1) * F64(4).atan2(3.0)).cos()).abs() < 1e-9
  }
}

// Without the signs, 40,000 steps take too many terms for one question.
fn stays_on_circle(edit pool: Pool, steps: Int) -> Bool {
  square = turned(edit pool, steps, (edit own, x) => { _ = own.sign(x) })
  pool.compare(square, pool.integer(1)) == :equal and simplifying.is_whole(edit pool, square, 1)
}

fn ramanujan(edit pool: Pool) -> Bool {
  for depth in 2..=700 {
    var x = pool.integer(1)
    for k in reverse 2..=depth { x = pool.sqrt(linear(edit pool, 1, k, x)) }
    if pool.compare(x, pool.integer(3)) != :less { return false }
  }

  true
}

// Unlike the clock's time, this doesn't count the turns of other programs.
fn cpu_micros() -> Int {
  :ok(user, system, _) = Process.resource_usage() else panic("a process can read its own usage")
  user + system
}

// Asks both kinds of pool, and returns true if they're right and the simplifying one kept up.
fn keeps_up(title: Str, ask: fn(edit Pool) -> Bool fails Problem) -> Bool {
  start = cpu_micros()
  is_ordinary_right = capped(1000, title, false, ask)
  middle = cpu_micros()
  capped(1000, "  in a simplifying pool", true, (edit pool) => {
    ask(edit pool) and cpu_micros() - middle < 8 * (middle - start) + 50_000
  }) and is_ordinary_right
}

// Prints each verdict with its time, and returns true if all are right.
pub fn answers_all() -> Bool {
  results = [
    keeps_up("20,000 turns, with floats", turning_floats),
    keeps_up("40,000 turns, with signs", turning_signs),
    keeps_up("Ramanujan's root at 699 depths", ramanujan),
    capped(
      1000,
      "5,000 turns, and their radius",
      true,
      (edit pool) => stays_on_circle(edit pool, 5000),
    ),
    capped(
      1000,
      "40,000 turns, and their radius",
      true,
      (edit pool) => stays_on_circle(edit pool, 40_000),
    ),
  ]

  not results.has(false)
}
