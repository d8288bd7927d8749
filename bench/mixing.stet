// Constructions that share only constants, which have to take about as long in one simplifying pool
// as in two.

import radicals { Number, Pool }
import ../demo/plane { Point }
import ./constructions { squared_side, turn, walk }
import ./harness { cpu_micros, verdict }
import ./numbers { linear, primes, ramanujan, root, sum_of_roots, two_to, two_to_minus }

// `rounds` is about how many take a few milliseconds.
table Kind        | rounds: Int {
  turning_signs   | 20
  turning_floats  | 20
  turning_by_root | 20
  laps            | 40
  fresh_laps      | 40
  ramanujan       | 1
  squares         | 20
  small_misses    | 200
  inverses        | 2
  unasked_sum     | 20
  giving_up       | 1
}

// A construction that's extended, and asked about, a round at a time.
type Job { kind: Kind, at: Point, rounds: Int = 0, positives: Int = 0, float: F64? = none }

fn Job.new(edit pool: Pool, kind: Kind) -> Job { Job { kind, at: plane.point(edit pool, 1, 0) } }

// Returns true if the round's answers are the known ones.
fn Job.take_round(edit self, edit pool: Pool) -> Bool {
  @rounds += 1
  match @kind {
    :turning_signs | :turning_floats =>
      @ten_turns(edit pool, pool.fraction(3, 5), pool.fraction(4, 5))
    :turning_by_root => {
      sine = pool.mul(root(edit pool, 2), pool.fraction(2, 3))
      @ten_turns(edit pool, pool.fraction(1, 3), sine)
    }
    :laps => @lap(edit pool, 1)
    :fresh_laps => {
      @at = plane.point(edit pool, @rounds, 0)
      @lap(edit pool, @rounds)
    }
    :ramanujan => pool.compare(ramanujan(edit pool, 499 + @rounds), pool.integer(3)) == :less

    // Each of these is far quicker by one way: simplifying, an estimate, or the separation bound.
    :squares => {
      t = plus_roots(edit pool, @rounds, 5)
      pool.compare(pool.sqrt(pool.mul(t, t)), t) == :equal
    }
    :small_misses => {
      inverse = pool.div(pool.integer(1), plus_roots(edit pool, @rounds, 8))
      tiny = two_to_minus(edit pool, 600)
      pool.compare(pool.add(inverse, tiny), inverse) == :greater
    }
    :inverses => {
      (one, t) = (pool.integer(1), plus_roots(edit pool, @rounds, 9))
      pool.compare(pool.mul(pool.div(one, t), t), one) == :equal
    }
    :unasked_sum => {
      term = root(edit pool, 101)
      for _ in 0..1000 { @at.x = pool.add(@at.x, term) }
      true
    }
    :giving_up => @gives_up(edit pool)
  }
}

// Returns n plus the roots of the first few primes.
fn plus_roots(edit pool: Pool, n: Int, count: Size) -> Number {
  pool.add(sum_of_roots(edit pool, primes[..count]), pool.integer(n))
}

// Finds megabytes of roots, before it comes to an integer that's too long.
fn Job.gives_up(self, edit pool: Pool) -> Bool {
  large = linear(edit pool, 0, 2 * @rounds + 1, two_to(edit pool, 20_001))
  var total = pool.integer(0)
  for k in 1..=600 {
    x = pool.sqrt(linear(edit pool, k, 1, large))
    total = pool.add(total, pool.sub(pool.add(x, x), linear(edit pool, 0, 2, x)))
  }

  pool.to_fraction(pool.add(total, two_to(edit pool, (1 << 20) + @rounds))) == :undecided
}

fn Job.ten_turns(edit self, edit pool: Pool, cosine: Number, sine: Number) -> Bool {
  for _ in 0..10 {
    @at = turn(edit pool, @at, cosine, sine)
    if @kind is :turning_floats {
      @float = pool.to_float(@at.x) else return false
    } else {
      sign = pool.sign(@at.x)
      if sign is :zero | :undecided { return false }
      @positives += Int(sign == :positive)
    }
  }

  true
}

// Steps a compass round an octagon, on a circle of any radius.
fn Job.lap(edit self, edit pool: Pool, radius: Int) -> Bool {
  side = pool.mul(squared_side(edit pool, 8), pool.integer(radius * radius))
  @at = walk(edit pool, @at, side, 8, radius)
  pool.compare(@at.x, pool.integer(radius)) == :equal
}

// A kind of construction, and how many rounds it takes before the other has its go.
type Share = (Kind, Int)

// Returns the first job and the time for all of them in one pool, or none if an answer was wrong.
fn run(shares: [Share], goes: Int) -> (Job, Int)? {
  start = cpu_micros()
  var pool = Pool.new(simplifying: true)
  var jobs = shares.map(((kind, _)) => Job.new(edit pool, kind))
  for _ in 0..goes {
    for at, share in shares {
      for _ in 0..share.1 {
        if not jobs[at].take_round(edit pool) { return none }
      }
    }
  }

  (jobs[0], cpu_micros() - start)
}

// Prints both times, and returns true if the answers are right and one pool kept up with two.
fn mixes(a: Share, b: Share, goes: Int, is_known: fn(Job) -> Bool) -> Bool {
  title = "{goes} × ({a.1} {a.0.name}, {b.1} {b.0.name})".pad_end(50)
  (some((_, first)), some((_, second)), some((job, both))) = (
    run([a], goes),
    run([b], goes),
    run([a, b], goes),
  ) else {
    Console.print("{title}WRONG")
    return false
  }

  is_right = is_known(job) and both < 3 * (first + second) + 50_000
  times = "{both / 1000} ms, against {(first + second) / 1000} ms apart"
  Console.print("{title}{verdict(is_right)}  {times}")
  is_right
}

// Prints each verdict with its times, and returns true if all are right.
pub fn answers_all() -> Bool {
  var results: List<Bool> = [
    mixes((:turning_signs, 1), (:laps, 1), 1000, job => job.positives == 4999),
    mixes((:turning_floats, 1), (:laps, 1), 1000, job => {
      job.float is some(x) and x.to_fixed(12) == "0.515390222380"
    }),
    mixes((:turning_signs, 1), (:laps, 1), 2000, job => job.positives == 10_000),
    mixes((:turning_signs, 1), (:fresh_laps, 1), 1000, job => job.positives == 4999),
    mixes((:ramanujan, 1), (:laps, 1), 80, _ => true),
  ]

  // The floats are of the same numbers as the signs.
  kinds = Kind.all.filter(kind => kind != :turning_floats)
  for at, a in kinds {
    for b in kinds[..at] {
      results.push(mixes((a, a.rounds), (b, b.rounds), 20, _ => true))
    }
  }

  not results.has(false)
}

// As `answers_all`, but one go is enough to fill the caches, or to have simplifying free its
// memory.
pub fn answers_long_goes() -> Bool {
  results = [
    mixes((:turning_signs, 300), (:turning_by_root, 300), 10, _ => true),
    mixes((:turning_signs, 300), (:laps, 2000), 10, _ => true),
    mixes((:laps, 200), (:giving_up, 4), 50, _ => true),
  ]

  not results.has(false)
}
