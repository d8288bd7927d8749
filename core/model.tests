// A slow and exact model of numbers with square roots, for the other tests to compare against.
//
// It uses no approximation, no separation bound and none of the package's code. The sign of
// a + b√r follows from the signs of a, b and a² - b²r, which have one root fewer.

import big { Integer }

// `root(level, a, b)` is a + b√r, where r is the radicand at that level. The parts and the radicand
// only use lower levels.
type Surd = whole(Integer) | root(Int, Surd, Surd)

pub type Value { top: Surd, bottom: Surd }
pub type Model { radicands: List<Surd> }

pub fn Model.new() -> Model { Model { radicands: [] } }

pub fn Model.root_count(self) -> Int { @radicands.size }

fn small(n: Int) -> Surd { :whole(Integer.from_int(n)) }

fn surd(level: Int, a: Surd, b: Surd) -> Surd {
  if b == small(0) { a } else { :root(level, a, b) }
}

fn level_of(x: Surd) -> Int {
  if x is :root(level, _, _) { level } else { -1 }
}

fn parts(x: Surd, level: Int) -> (Surd, Surd) {
  if x is :root(own, a, b) and own == level { (a, b) } else { (x, small(0)) }
}

fn sum(x: Surd, y: Surd) -> Surd {
  if x is :whole(m) and y is :whole(n) { return :whole(m.add(n)) }
  level = max(level_of(x), level_of(y))
  (a, b) = parts(x, level)
  (c, d) = parts(y, level)
  surd(level, sum(a, c), sum(b, d))
}

fn Model.product(self, x: Surd, y: Surd) -> Surd {
  if x is :whole(m) and y is :whole(n) { return :whole(m.mul(n)) }
  if x == small(0) or y == small(0) { return small(0) }
  level = max(level_of(x), level_of(y))
  (a, b) = parts(x, level)
  (c, d) = parts(y, level)
  plain = sum(@product(a, c), @product(@product(b, d), @radicands[level]))
  surd(level, plain, sum(@product(a, d), @product(b, c)))
}

fn Model.surd_sign(self, x: Surd) -> Int {
  match x {
    :whole(n) => n.sign()
    :root(level, a, b) => {
      (first, second) = (@surd_sign(a), @surd_sign(b))
      if first * second >= 0 { return (first + second).sign() }
      second_squared = @product(@product(b, b), @radicands[level])
      first * @surd_sign(sum(@product(a, a), @product(small(-1), second_squared)))
    }
  }
}

pub fn integer(n: Int) -> Value { Value { top: small(n), bottom: small(1) } }

// Returns n · 2^exponent.
pub fn dyadic(n: Integer, exponent: Int) -> Value {
  bottom = Integer.from_int(1).shl(max(-exponent, 0))
  Value { top: :whole(n.shl(max(exponent, 0))), bottom: :whole(bottom) }
}

pub fn float(x: F64) -> Value {
  (fraction, exponent) = x.frexp()
  dyadic(Integer.from_float(fraction.ldexp(53)) else panic("it isn't finite"), exponent - 53)
}

// Returns -1, 0 or 1.
pub fn Model.sign(self, x: Value) -> Int { @surd_sign(x.top) * @surd_sign(x.bottom) }

pub fn Model.compare(self, x: Value, y: Value) -> Int { @sign(@sub(x, y)) }

pub fn Model.abs(self, x: Value) -> Value { @mul(x, integer(@sign(x))) }

pub fn Model.add(self, x: Value, y: Value) -> Value {
  top = sum(@product(x.top, y.bottom), @product(y.top, x.bottom))
  Value { top, bottom: @product(x.bottom, y.bottom) }
}

pub fn Model.sub(self, x: Value, y: Value) -> Value { @add(x, @mul(y, integer(-1))) }

pub fn Model.mul(self, x: Value, y: Value) -> Value {
  Value { top: @product(x.top, y.top), bottom: @product(x.bottom, y.bottom) }
}

pub fn Model.div(self, x: Value, y: Value) -> Value? {
  if @sign(y) == 0 { return none }
  @mul(x, Value { top: y.bottom, bottom: y.top })
}

// √(t/b) is √(tb) / |b|.
pub fn Model.sqrt(edit self, x: Value) -> Value? {
  if @sign(x) < 0 { return none }
  if @sign(x) == 0 { return integer(0) }
  @radicands.push(@product(x.top, x.bottom))
  bottom = @product(x.bottom, small(@surd_sign(x.bottom)))
  Value { top: :root(@radicands.size - 1, small(0), small(1)), bottom }
}

test "the model knows that √2 + √3 is √(5 + 2√6), and lies between 3.146 and 3.147" {
  var model = Model.new()
  roots = [2, 3, 6].map(n => model.sqrt(integer(n)) else panic("it's positive"))
  left = model.add(roots[0], roots[1])
  right = model.sqrt(model.add(integer(5), model.mul(integer(2), roots[2])))
  expect right is some(nested) and model.compare(left, nested) == 0
  expect model.compare(model.mul(left, integer(1000)), integer(3146)) == 1
  expect model.compare(model.mul(left, integer(1000)), integer(3147)) == -1
}

test "the model refuses what has no value" {
  var model = Model.new()
  expect model.div(integer(1), integer(0)) is none and model.sqrt(integer(-1)) is none
}
