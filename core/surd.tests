import ./form { Coefficients, Field }
import ./model { Value }

fn value_in(field: Field, x: Surd) -> Value {
  field.model.div(field.value_of(x.top), model.dyadic(x.bottom, 0)) else panic("it isn't zero")
}

fn from_coefficients(all: [i8], bottom: u8, edit budget: Budget) -> Surd {
  over(form.from_coefficients(all), Integer.from_int(Int(bottom) % 12 + 1), edit budget)
}

test "the four operations agree with the exact model, in lowest terms" (
  p: Coefficients,
  q: Coefficients,
  bottoms: (u8, u8),
) {
  var budget = Budget.new(1 << 20)
  field = Field.new()
  x = from_coefficients(p[..each(1, 8)], bottoms.0, edit budget)
  y = from_coefficients(q[..each(1, 4, 8)], bottoms.1, edit budget)
  (u, v) = (value_in(field, x), value_in(field, y))
  product = x.mul(y, field.radicands, edit budget)
  var results: List<(Surd, Value)> = [
    (x.add(y, edit budget), field.model.add(u, v)),
    (x.sub(y, edit budget), field.model.sub(u, v)),
    (product, field.model.mul(u, v)),
  ]

  if field.model.div(u, v) is some(quotient) {
    results.push((x.div(y, field.radicands, edit budget), quotient))
    expect product.div(y, field.radicands, edit budget) == x
  }

  for (found, expected) in results {
    expect field.model.compare(value_in(field, found), expected) == 0
    expect found.top.common_factor(found.bottom, edit budget).to_int() == 1
  }
}

test "a sum of many roots divides its own multiple, though its inverse is too large" {
  var budget = Budget.new(1 << 16), radicands: List<Form> = [form.small(0)]
  var sum = whole(form.small(1))
  for n in 2..200 {
    if any divisor in 2..n { n % divisor == 0 } { continue }
    radicands.push(form.small(n))
    sum = sum.add(of_root(radicands.size - 1), edit budget)
  }

  ratio = over(each(form.small(-3), form.of_root(1)), Integer.from_int(7), edit budget)
  expect sum.mul(ratio, radicands, edit budget).div(sum, radicands, edit budget) == ratio
  expect whole(form.small(0)).div(sum, radicands, edit budget).top.is_zero()
  expect ratio.div(sum, radicands, edit budget) fails :too_large
}
