import ./model { Model, Value }

// Forms over √2, √(1 + √2) and √(5 - √(1 + √2)), none of which follows from the others.
pub data Field { radicands: List<Form>, model: Model, roots: List<Value> }

pub fn Field.new() -> Field {
  radicands: List<Form> = [
    small(0),
    small(2),
    pair(1, small(1), small(1)),
    pair(2, small(5), small(-1)),
  ]
  var field = Field { radicands, model: Model.new(), roots: [model.integer(0)] }
  for radicand in radicands[1..] {
    root = field.model.sqrt(field.value_of(radicand)) else panic("it's positive")
    field.roots.push(root)
  }

  field
}

pub fn Field.value_of(self, x: Form) -> Value {
  match x {
    :whole(n) => model.dyadic(n, 0)
    :pair(root, a, b) =>
      @model.add(@value_of(a.value), @model.mul(@value_of(b.value), @roots[root]))
  }
}

// Small coefficients make many terms cancel, and many forms lack a root.
pub type Coefficients = [i8; 8]

pub fn from_coefficients(all: [i8]) -> Form {
  if all.size == 1 { return small(all[0] % 4) }
  half = all.size / 2
  pair(u64(half).bit_width(), from_coefficients(all[..half]), from_coefficients(all[half..]))
}

test "sums, products and signs agree with the exact model" (p: Coefficients, q: Coefficients) {
  var budget = Budget.new(1 << 20)
  field = Field.new()
  (x, y) = (from_coefficients(p), from_coefficients(q[..each(1, 2, 8)]))
  (u, v) = (field.value_of(x), field.value_of(y))
  (sum, product) = (x.add(y, edit budget), x.mul(y, field.radicands, edit budget))
  expect field.model.compare(field.value_of(sum), field.model.add(u, v)) == 0
  expect field.model.compare(field.value_of(product), field.model.mul(u, v)) == 0
  expect x.sign(field.radicands, edit budget) == field.model.sign(u)

  // A value has one form, however it's reached.
  expect sum.add(y.neg(edit budget), edit budget) == x
  expect y.mul(x, field.radicands, edit budget) == product
}

test "a conjugate takes the last root away" (p: Coefficients) {
  var budget = Budget.new(1 << 20)
  x = from_coefficients(p)
  product = x.mul(x.conjugate(edit budget), Field.new().radicands, edit budget)
  expect product.last_root() < max(x.last_root(), 1) and product.is_zero() == x.is_zero()
}

test "a common factor is found and taken out" {
  var budget = Budget.new(1 << 20)
  x = pair(2, small(-12), pair(1, small(0), small(18)))
  expect [0, 4, 35].map(n => x.common_factor(Integer.from_int(n), edit budget).to_int())
    == [6, 2, 1]
  expect x.div_exactly(Integer.from_int(6), edit budget)
    == pair(2, small(-2), pair(1, small(0), small(3)))
}

test "a form with as many roots as the default limit allows fits on the stack" {
  var budget = Budget.new(1 << 20), x = small(1)
  for root in 1..=budget.max_roots() { x = pair(root, x, small(1)) }
  radicands = List.filled(budget.max_roots() + 1, small(2))
  expect x.mul(of_root(1), radicands, edit budget).add(x, edit budget).keep(edit budget) succeeds
}

type Operation = add | neg | mul | sign | common_factor | div_exactly | keep

// The shape's bits say whether each root is added to the form so far, or multiplies it.
test "at the highest limit, a form of any shape and depth is worked out or refused" {
  var budget = Budget.new(1 << 40), x = small(2)
  (shape, depth) = (each(0, 0xff, 0x35), each(1000, 600_000))
  for root in 1..=depth {
    x = if (shape >> (root % 8)) % 2 == 0 {
      pair(root, x, small(2))
    } else {
      pair(root, small(2), x)
    }
  }

  (radicands, two) = (List.filled(depth + 1, small(2)), Integer.from_int(2))
  is_right = match each(Operation.all) {
    :add => x.add(x, edit budget).last_root() == depth
    :neg => x.neg(edit budget).last_root() == depth
    :mul => x.mul(of_root(1), radicands, edit budget).last_root() == depth
    :sign => x.sign(radicands, edit budget) == 1
    :common_factor => x.common_factor(two, edit budget) == two
    :div_exactly => x.div_exactly(two, edit budget).last_root() == depth
    :keep => x.keep(edit budget) > depth
  } catch _ {
    depth > 1000
  }

  expect is_right
}

test "a short form is worked out or refused, however deep its radicands lead" {
  var budget = Budget.new(1 << 40)
  depth = 600_000

  // Each root is of the product of the two before it, or else of 2 plus the one before it.
  if each(false, true) {
    radicands = List.filled_by(depth + 1, root => {
      if root < 3 { small(2) } else { pair(root - 1, small(0), of_root(root - 2)) }
    })

    _ = radicands[depth].mul(of_root(depth - 1), radicands, edit budget) catch _ { return }
  } else {
    radicands = List.filled_by(depth + 1, root => {
      if root < 2 { small(2) } else { pair(root - 1, small(2), small(1)) }
    })

    expect (pair(depth, small(2), small(-1)).sign(radicands, edit budget) catch _ { 1 }) == 1
  }
}
