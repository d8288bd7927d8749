// The ways to ask whether a number is zero, for tests that try each of them.

import radicals { Number, Pool }
import ../bench/numbers { root }
import ./helpers { plain }

pub type Question =
  | sign
  | compare(Int)  // Compares x + √n with √n.
  | div           // Divides 1 by x.
  | sqrt
  | to_float
  | to_fraction

// `nonzero` has whatever else the answer says, so that two answers can be compared.
pub type Answer = zero | nonzero(Text) | undecided

pub fn ask(edit pool: Pool, question: Question, x: Number) -> Answer {
  match question {
    :sign => answer(pool.sign(x), :zero, :undecided)
    :compare(n) => {
      offset = root(edit pool, n)
      answer(pool.compare(pool.add(x, offset), offset), :equal, :undecided)
    }
    :div => {
      _ = pool.div(pool.integer(1), x) catch problem {
        return answer(problem, :division_by_zero, :undecided)
      }

      :nonzero("has an inverse")
    }
    :sqrt => {
      found = pool.sqrt(x) catch problem {
        return if problem is :undecided { :undecided } else { :nonzero("{problem}") }
      }

      if found == pool.integer(0) { :zero } else { :nonzero("has a root") }
    }
    :to_float => {
      float = pool.to_float(x) else return :undecided
      if float == 0.0 { :zero } else { :nonzero("{float}") }
    }
    :to_fraction => answer(pool.to_fraction(x), plain(0, 1), :undecided)
  }
}

fn answer<T: Equal + Shown>(found: T, zero: T, undecided: T) -> Answer {
  if found == zero { :zero } else if found == undecided { :undecided } else { :nonzero("{found}") }
}
