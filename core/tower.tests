// Takes roots one after another, each in the field that the last one left.
type Builder { tower: Tower = Tower.new(), budget: Budget = Budget.new(1 << 20), field: Root = 0 }

fn integer(n: Int) -> Surd { surd.whole(form.small(n)) }

fn Builder.sqrt(edit self, x: Surd) -> Surd {
  root = @tower.sqrt(@field, x, edit @budget)
  @field = max(@field, root.last_root())
  root
}

fn Builder.root_count(self) -> Int { @tower.fields[@field].root_count }

fn Builder.mul(edit self, x: Surd, y: Surd) -> Surd { x.mul(y, @tower.radicands, edit @budget) }

// Returns a + bx.
fn Builder.linear(edit self, a: Int, b: Int, x: Surd) -> Surd {
  integer(a).add(@mul(integer(b), x), edit @budget)
}

test "a root that follows from those before it adds nothing to the field" {
  var builder = Builder {}
  (two, three) = (builder.sqrt(integer(2)), builder.sqrt(integer(3)))
  expect builder.sqrt(integer(8)) == builder.linear(0, 2, two)
  expect builder.sqrt(builder.linear(5, 1, builder.sqrt(integer(24))))
    == two.add(three, edit builder.budget)
  expect builder.sqrt(builder.linear(3, -2, two)) == builder.linear(-1, 1, two)
  expect builder.sqrt(integer(0)) == integer(0) and builder.root_count() == 2
}

test "an integer's root can follow from a nested one" {
  var builder = Builder {}
  _ = builder.sqrt(builder.linear(5, 2, builder.sqrt(integer(6))))
  _ = [2, 3].map(n => builder.sqrt(integer(n)))
  expect builder.root_count() == 2

  // Neither nested root has a plainer form, but their product is √7 · (1 + √2).
  two = builder.sqrt(integer(2))
  x = builder.linear(3, 1, two)
  _ = builder.sqrt(x)
  _ = builder.sqrt(builder.mul(builder.linear(3, -1, two), builder.linear(3, 2, two)))
  expect builder.root_count() == 4
  _ = builder.sqrt(integer(7))
  expect builder.root_count() == 4
}

// Returns a positive number that's made of two of the roots.
fn Builder.mixture(edit self, roots: [Surd], picks: [u8; 4]) -> Surd {
  first = @linear(Int(picks[0] % 7), Int(picks[0] / 7 % 3) - 1, roots[Int(picks[1]) % roots.size])
  x = first.add(@linear(0, Int(picks[2] % 3), roots[Int(picks[3]) % roots.size]), edit @budget)
  sign = x.top.sign(@tower.radicands, edit @budget)
  if sign == 0 { integer(5) } else { @mul(x, integer(sign)) }
}

// Any square in the field that lacks its later roots has this shape, so none of them may look new.
test "the root of a square times any radicands is found in the field" (
  radicands: [[u8; 4]; 5],
  picks: [u8; 4],
  mask: u8,
) {
  var builder = Builder {}, roots: List<Surd> = [integer(1)]
  for choice in radicands { roots.push(builder.sqrt(builder.mixture(roots, choice))) }

  var expected = builder.mixture(roots[..each(2, 4, 6)], picks)
  for at, root in roots {
    if (mask >> at) % 2 == 1 { expected = builder.mul(expected, root) }
  }

  field = builder.field
  expect builder.sqrt(builder.mul(expected, expected)) == expected and builder.field == field
}

test "many nested roots side by side take no search through their products" {
  var builder = Builder {}, product = integer(1)
  two = builder.sqrt(integer(2))
  for n in 2..100 {
    root = builder.sqrt(builder.linear(n, 1, two))
    if n % 10 == 0 { product = builder.mul(product, root) }
  }

  field = builder.field
  expect builder.sqrt(builder.mul(product, product)) == product and builder.field == field
}

test "roots nest as deep as the limit allows, and no deeper" {
  var builder = Builder { budget: Budget.new(1024) }, x = integer(0)
  for _ in 0..512 {
    builder.budget.start_part(1 << 30)
    x = builder.sqrt(builder.linear(2, 1, x))
  }

  expect builder.root_count() == 512
  expect builder.sqrt(builder.linear(2, 1, x)) fails :too_large
}

test "numbers whose roots were taken in different orders are joined in one field" (
  radicands: [[u8; 4]; 3],
  picks: [u8; 4],
) {
  var builder = Builder {}, results = List<Surd>()
  for first in [[2, 3], [6, 35, 2]] {
    builder.field = no_root
    for n in first { _ = builder.sqrt(integer(n)) }
    var roots: List<Surd> = [builder.sqrt(integer(2)), builder.sqrt(integer(3))]
    for choice in radicands { roots.push(builder.sqrt(builder.mixture(roots, choice))) }
    results.push(builder.mixture(roots, picks))
  }

  at = each(0, 1)
  (x, y) = builder.tower.join(results[at], results[1 - at], edit builder.budget)
  expect x == y and results.has(x)
}

test "a form that's deeper than the stack is refused when it's moved to another field" {
  var builder = Builder { budget: Budget.new(1 << 40) }
  var x = form.small(1)
  var images = Map<Root, Surd>()
  for root in 1..=200_000 {
    x = x.add(form.of_root(root), edit builder.budget)
    images[root] = integer(1)
  }

  expect builder.tower.substituted(x, images, edit builder.budget) fails :too_large
}
