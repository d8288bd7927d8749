// Reads a formula as README.md says to, for the tests of `show`. It shares no code with the writer.

import big
import radicals { Number, Pool }

type Reader { rest: Str, named: List<Number> = [] }

// Panics if the text isn't a formula, and fails if it has no value.
pub fn value_of(edit pool: Pool, text: Str) -> Number fails radicals.Problem {
  (formula, definitions) = text.cut_text(" where ")
  var reader = Reader { rest: definitions else "" }
  while not reader.rest.is_empty() {
    expect reader.named.is_empty() or reader.skip(", ")
    expect reader.skip("t{reader.named.size + 1} = ")
    reader.named.push(reader.sum(edit pool))
  }

  reader.rest = formula
  value = reader.sum(edit pool)
  expect reader.rest == ""
  value
}

fn Reader.skip(edit self, symbol: Str) -> Bool {
  @rest = @rest.strip_prefix(symbol) else return false
  true
}

fn Reader.sum(edit self, edit pool: Pool) -> Number fails radicals.Problem {
  var value = @product(edit pool)
  loop {
    if @skip(" + ") {
      value = pool.add(value, @product(edit pool))
    } else if @skip(" - ") {
      value = pool.sub(value, @product(edit pool))
    } else {
      return value
    }
  }
}

fn Reader.product(edit self, edit pool: Pool) -> Number fails radicals.Problem {
  var value = @factor(edit pool)
  loop {
    if @skip("*") {
      value = pool.mul(value, @factor(edit pool))
    } else if @skip("/") {
      value = pool.div(value, @factor(edit pool))
    } else {
      return value
    }
  }
}

// Any factor may be negated, so that a test can take out any brackets and still read the text.
fn Reader.factor(edit self, edit pool: Pool) -> Number fails radicals.Problem {
  if @skip("-") { return pool.neg(@factor(edit pool)) }
  is_root = @skip("√")
  value = if @skip("(") {
    inside = @sum(edit pool)
    expect @skip(")")
    inside
  } else if @skip("t") {
    number = @digits().to_int() else panic("expected a name")
    @named[number - 1]
  } else {
    pool.big_integer(big.Integer.parse_decimal(@digits()) else panic("expected a number"))
  }

  if is_root { pool.sqrt(value) } else { value }
}

fn Reader.digits(edit self) -> Str {
  digits = @rest[..@rest.skip(0, decimal_digits)]
  @rest = @rest[digits.size..]
  digits
}

const decimal_digits = ascii_set("0123456789")

test "the reader follows precedence, and groups from the left" {
  var pool = Pool.new()
  (text, n) =
    each(("9 - 3 - 2", 4), ("9 - (3 - 2)", 8), ("12/3*2", 8), ("-2 + 3*4", 10), ("√4*√(7 + 2)", 6))
  expect pool.compare(value_of(edit pool, text), pool.integer(n)) == :equal
}

test "the reader takes a name as one value" {
  var pool = Pool.new()
  value = value_of(edit pool, "t2*t1 - t1 where t1 = 1 + 2, t2 = 9 - t1")
  expect pool.compare(value, pool.integer(15)) == :equal
}
