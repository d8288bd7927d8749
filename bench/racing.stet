// Questions where nothing is zero, which a simplifying pool has to answer about as soon as an
// ordinary one. Each function returns true if its answers are the known ones.

import big { Integer }
import radicals { Number, Pool, Problem }
import ../demo/plane
import ./constructions { turn }
import ./harness { capped, cpu_micros }
import ./numbers { is_whole, linear, primes, product, ramanujan, root, squared, two_to_minus }

// Turns (1, 0) by the angle whose cosine is 3/5, asks about each x, and returns x² + y².
fn turned(edit pool: Pool, steps: Int, ask: fn(edit Pool, Number)) -> Number {
  (cosine, sine) = (pool.fraction(3, 5), pool.fraction(4, 5))
  var at = plane.point(edit pool, 1, 0)
  for _ in 0..steps {
    at = turn(edit pool, at, cosine, sine)
    ask(edit pool, at.x)
  }

  pool.add(pool.mul(at.x, at.x), pool.mul(at.y, at.y))
}

fn turning_signs(edit pool: Pool) -> Bool {
  var signs = List<radicals.Sign>()
  _ = turned(edit pool, 40_000, (edit own, x) => signs.push(own.sign(x)))
  signs.count(sign => sign == :positive) == 20_001
    and signs.count(sign => sign == :negative) == 19_999
    and signs.last() == :negative
}

fn turning_floats(edit pool: Pool) -> Bool {
  var floats = List<F64?>()
  _ = turned(edit pool, 20_000, (edit own, x) => floats.push(own.to_float(x)))
  every at, float in floats {
    float is some(x) and (x - (F64(at + 1) * F64(4).atan2(3.0)).cos()).abs() < 1e-9
  }
}

// Without the signs, 12,000 steps take too many terms for one question.
fn stays_on_circle(edit pool: Pool, steps: Int) -> Bool {
  square = turned(edit pool, steps, (edit own, x) => { _ = own.sign(x) })
  pool.compare(square, pool.integer(1)) == :equal and is_whole(edit pool, square, 1)
}

fn stays_below_three(edit pool: Pool) -> Bool {
  for depth in 2..=700 {
    if pool.compare(ramanujan(edit pool, depth), pool.integer(3)) != :less { return false }
  }

  true
}

// The ways in which simplifying can be costly.
type Cost = terms | conjugates | roots | steps | squares | common_factor | cancellation

fn costly(edit pool: Pool, cost: Cost) -> Number {
  one = pool.integer(1)
  match cost {
    :terms => product(edit pool, one, 3, 2, primes)
    :conjugates => pool.div(one, constructions.perimeters(edit pool, 20).0)
    :roots => {
      (up, down) = constructions.perimeters(edit pool, 2000)
      pool.add(up, down)
    }
    :steps => {
      var x = one
      for _ in 0..50_000 {
        x = pool.add(pool.mul(x, pool.fraction(3, 5)), root(edit pool, 2))
      }

      x
    }
    :squares => {
      small = pool.div(root(edit pool, 2), pool.integer(1 << 50))
      squared(edit pool, pool.add(one, small), 40)
    }
    :common_factor => {
      large = Integer.from_int(1).shl(500_000)
      (a, b) = (large.mul_int(3).magnitude.sqrt(), large.mul_int(5).magnitude.sqrt())
      pool.div(pool.big_integer(a.to_integer()), pool.big_integer(b.to_integer()))
    }

    // Its form is quick to find, but has long terms that take many bits to add up.
    :cancellation => {
      tiny = squared(edit pool, linear(edit pool, -1, 1, root(edit pool, 2)), 17)
      pool.mul(tiny, constructions.perimeters(edit pool, 100).0)
    }
  }
}

// Each number is a construction of its own, with few parts and a form of 200,000 bits.
fn unrelated_powers(edit pool: Pool) -> Bool {
  tiny = two_to_minus(edit pool, 600)
  for k in 0..20_000 {
    x = squared(
      edit pool,
      pool.add(pool.integer(1), pool.div(root(edit pool, 2), pool.integer((1 << 50) + k))),
      12,
    )
    if pool.compare(pool.add(x, tiny), x) != :greater { return false }
  }

  true
}

// Asks each kind of question about a number that's 2^-bits above x + 1 - 1.
fn near_misses(edit pool: Pool, x: Number, bits: Size) -> Bool {
  one = pool.integer(1)
  same = pool.sub(pool.add(x, one), one)
  tiny = two_to_minus(edit pool, bits)
  gaps = [1, 2, 3].map(n => pool.sub(pool.add(x, linear(edit pool, 0, n, tiny)), same))
  pool.sign(pool.add(x, tiny)) == :positive
    and pool.compare(pool.sub(x, tiny), same) == :less
    and pool.sign(pool.div(one, gaps[0])) == :positive
    and pool.sign(pool.sqrt(gaps[1])) == :positive
    and pool.to_float(gaps[2]) == F64(3).ldexp(-bits)
}

// Asks both kinds of pool, and returns true if they're right and the simplifying one kept up.
fn keeps_up(title: Str, ask: fn(edit Pool) -> Bool fails Problem) -> Bool {
  start = cpu_micros()
  is_ordinary_right = capped(1000, title, :ordinary, ask)
  middle = cpu_micros()
  capped(1000, "  in a simplifying pool", :simplifying, (edit pool) => {
    ask(edit pool) and cpu_micros() - middle < 8 * (middle - start) + 50_000
  }) and is_ordinary_right
}

// Prints each verdict with its time, and returns true if all are right.
pub fn answers_all() -> Bool {
  results = [
    keeps_up("20,000 turns, with floats", turning_floats),
    keeps_up("40,000 turns, with signs", turning_signs),
    keeps_up("Ramanujan's root at 699 depths", stays_below_three),
    keeps_up("20,000 unrelated powers", unrelated_powers),
    capped(
      1000,
      "5,000 turns, and their radius",
      :simplifying,
      (edit pool) => stays_on_circle(edit pool, 5000),
    ),
    capped(
      1000,
      "12,000 turns, and their radius",
      :simplifying,
      (edit pool) => stays_on_circle(edit pool, 12_000),
    ),
  ]

  kinds = Cost.all.flat_map(cost => [600, 5000].map(bits => {
    keeps_up("{cost.name}, to {bits} bits", (edit pool) => {
      near_misses(edit pool, costly(edit pool, cost), bits)
    })
  }))

  not results.has(false) and not kinds.has(false)
}
