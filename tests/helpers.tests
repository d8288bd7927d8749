// Numbers and checks that several files of tests use. bench/numbers.stet has the others.

import big
import radicals { Number, Pool, Rationality }
import ../bench/numbers { linear, root }
import ../core/model
import ../core/samples { Sample }

pub fn power(edit pool: Pool, x: Number, n: Int) -> Number {
  var product = pool.integer(1)
  for _ in 0..n { product = pool.mul(product, x) }
  product
}

pub fn ten_to(edit pool: Pool, n: Size) -> Number {
  pool.big_integer(big.Integer.from_int(10).pow(n))
}

// Returns a + b√n.
pub fn surd(edit pool: Pool, a: Int, b: Int, n: Int) -> Number {
  linear(edit pool, a, b, root(edit pool, n))
}

// Returns √2 + √3 - √(5 + 2√6), which is zero.
pub fn disguised_zero(edit pool: Pool) -> Number {
  pool.sub(pool.add(root(edit pool, 2), root(edit pool, 3)), pool.sqrt(surd(edit pool, 5, 2, 6)))
}

// Returns the number for each step, up to the first that's refused as undecided.
pub fn build(edit pool: Pool, sample: Sample) -> List<Number> {
  var numbers = List<Number>()
  for step in sample.steps {
    number = match step {
      :integer(n) => pool.big_integer(n)
      :add(a, b) => pool.add(numbers[a], numbers[b])
      :sub(a, b) => pool.sub(numbers[a], numbers[b])
      :mul(a, b) => pool.mul(numbers[a], numbers[b])
      :div(a, b) => pool.div(numbers[a], numbers[b])
      :sqrt(a) => pool.sqrt(numbers[a])
    } catch :undecided {
      break
    }

    numbers.push(number)
  }

  numbers
}

pub fn plain(numerator: Int, denominator: Int) -> Rationality {
  :fraction(big.Integer.from_int(numerator), big.Integer.from_int(denominator))
}

// Returns true if the exact value of the sample's step lies between x's two neighbors.
pub fn is_next_to(sample: Sample, at: Int, x: F64) -> Bool {
  sample.model.compare(model.float(x.nextafter(-F64.infinity())), sample.values[at]) < 0
    and sample.model.compare(model.float(x.nextafter(F64.infinity())), sample.values[at]) > 0
}
