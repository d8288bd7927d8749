// The separation bound: how close to zero an expression can be without being zero.
//
// This is the bound of Burnikel, Funke, Mehlhorn, Schirra and Schmitt ("A separation bound for real
// algebraic expressions", 2001), with numerators and denominators kept in factored form.
//
// Each value is written as ± a product of powers of *atoms*. An atom is an algebraic integer in the
// field that the expression's roots generate, and its *height* is at least the absolute value of
// each of its conjugates. Only an atom that isn't zero gets a negative power. So the value is U/L,
// for algebraic integers whose conjugates are at most u and l, the products of the heights.
//
// Say that the field's degree is at most D (degree.stet). If U isn't zero, the product of its
// conjugates is a whole number other than zero, so |U| >= 1 / u^(D - 1), and
//
//     |value| >= 1 / (u^(D - 1) · l)
//
// The paper multiplies denominators at each sum. Factors let a sum use their least common multiple
// instead, which matters in geometry, where a point's coordinates share their denominators.

import ./degree
import ./graph { Graph, Id }
import ./magnitude { Magnitude }
import ./memory { OutOfRoom }
import ./ratio { Ratio }
import ./schedule

// A product past either size is merged into two atoms. That loosens the bound, but keeps the time
// linear in the size of the expression.
const max_factors = 64
const max_power = 1 << 30

// An atom is a position in `Atoms.heights`.
type Factor { atom: Size, power: Int }

// It's sorted by atom, and has no power of 0.
type Product = List<Factor>

// `of_word` lets constants with the same odd part share an atom.
type Atoms { heights: List<Magnitude> = [], of_word: Map<Int, Size> = Map() }

// These allow for the spare space in a list or a map that grows by doubling.
fn Atoms.bytes(self) -> Int { 16 * @heights.size + 48 * @of_word.size }
fn bytes_in(product: [Factor]) -> Int { 128 + 32 * product.size }

// Returns a bound B such that the node's value is either zero, or at least 1 / B in size.
pub fn bound(graph: Graph, root: Id, room: Int) -> Magnitude {
  // It's made from this node's two heights, and every doubling that's counted among its parts.
  claim if succeeds {
    last schedule.in_room(root: root) returned some(parts)
      and last heights(root: root) returned (u, l)
      and last degree.doublings(ids: parts.order) returned doublings
      and last from_heights(numerator: u, denominator: l, doublings: doublings) returned found
      and result == found
  }

  plan = schedule.in_room(graph, root, room, _ => false) else fail OutOfRoom {}
  (numerator, denominator) = heights(graph, root, plan, room - plan.bytes())
  from_heights(numerator, denominator, degree.doublings(graph, plan.order))
}

// Returns u and l.
fn heights(graph: Graph, root: Id, plan: schedule.Schedule, room: Int) -> (Magnitude, Magnitude) {
  var atoms = Atoms {}, products = Map<Id, Product>(), waiting_bytes = 0
  for position, id in plan.order {
    product = atoms.limited(atoms.product_for(graph, id, products))
    waiting_bytes += bytes_in(product)
    if waiting_bytes + atoms.bytes() > room { fail OutOfRoom {} }

    products[id] = product
    (a, b) = graph.op(id).operands() else continue
    for operand in [a, b] {
      if not plan.is_read_after(operand, position) and products.swap_remove(operand) is some(used) {
        waiting_bytes -= bytes_in(used)
      }
    }
  }

  product = product_of(products, root)
  (atoms.height(product, 1), atoms.height(product, -1))
}

// Returns at least u^(D - 1) · l, where D is 2^doublings.
fn from_heights(numerator: Magnitude, denominator: Magnitude, doublings: Size) -> Magnitude {
  claim every u: Ratio, l: Ratio {
    if numerator.is_upper_bound(u) and denominator.is_upper_bound(l) {
      result.is_upper_bound(u.power((1 << doublings) - 1).times(l))
    }
  }

  // Each doubling takes u^(D - 1) to u^(2D - 1).
  var conjugates = magnitude.one
  for done in 0..doublings {
    invariant every u: Ratio {
      if numerator.is_upper_bound(u) { conjugates.is_upper_bound(u.power((1 << done) - 1)) }
    }

    spec others = (1 << done) - 1
    prove every u: Ratio {
      u.power(others).times(u.power(others)).times(u) == u.power((1 << (done + 1)) - 1)
    } by {
      ratio.powers_multiply(u, others, others)
      ratio.powers_multiply(u, 2 * others, 1)
    }

    conjugates = conjugates.mul_up(conjugates).mul_up(numerator)
  }

  conjugates.mul_up(denominator)
}

fn product_of(products: Map<Id, Product>, id: Id) -> read Product {
  products.get(id) else panic("a product is kept until its last use")
}

fn Atoms.product_for(edit self, graph: Graph, id: Id, products: Map<Id, Product>) -> Product {
  match graph.op(id) {
    :fraction(x) => quotient(@word(x.numerator.abs()), @word(x.denominator))
    :large(position) => {
      n = graph.large_integer(position).magnitude
      twos = n.trailing_zeros() else panic("a large integer isn't zero")
      times(@power_of_two(twos), [@fresh(magnitude.above(n, twos))])
    }
    :add(a, b) | :sub(a, b) => @sum(product_of(products, a), product_of(products, b))
    :mul(a, b) => times(product_of(products, a), product_of(products, b))
    :div(a, b) => quotient(product_of(products, a), product_of(products, b))
    :sqrt(a) => @root(product_of(products, a))
  }
}

// Returns a new atom, which sorts after all the others.
fn Atoms.fresh(edit self, height: Magnitude) -> Factor {
  @heights.push(height)
  Factor { atom: @heights.size - 1, power: 1 }
}

fn Atoms.word(edit self, n: Int) -> Product {
  require n >= 0

  twos = if n == 0 { 0 } else { n.trailing_zeros() }
  odd = n >> twos
  if odd == 1 { return @power_of_two(twos) }
  times(@power_of_two(twos), [Factor { atom: @word_atom(odd), power: 1 }])
}

fn Atoms.power_of_two(edit self, power: Int) -> Product {
  if power == 0 { [] } else { [Factor { atom: @word_atom(2), power }] }
}

fn Atoms.word_atom(edit self, n: Int) -> Size {
  atom = @of_word.get_or_insert(n, @heights.size)
  if atom == @heights.size { @heights.push(magnitude.round_up(n, 0)) }
  atom
}

// With their common factor C taken out, A ± B is C · (A/C ± B/C). No power in A/C or B/C is
// negative, so the second part is an algebraic integer.
fn Atoms.sum(edit self, a: [Factor], b: [Factor]) -> Product {
  var common = merged(a, b, (m, n) => min(m, n))
  height = @height(quotient(a, common), 1).add_up(@height(quotient(b, common), 1))
  common.push(@fresh(height))
  common
}

// Even powers come out of the root. What's left under it is a product of atoms, and the root of an
// algebraic integer is one too.
fn Atoms.root(edit self, radicand: [Factor]) -> Product {
  var outside = merged(radicand, [], (power, _) => power.floor_div(2))
  inside = merged(radicand, [], (power, _) => power.floor_mod(2))
  outside.push(@fresh(@height(inside, 1).sqrt_up()))
  outside
}

fn Atoms.limited(edit self, take product: Product) -> Product {
  if product.size <= max_factors and product.all(factor => factor.power.abs() <= max_power) {
    return product
  }

  (top, bottom) = (@height(product, 1), @height(product, -1))
  [@fresh(top), Factor { ..@fresh(bottom), power: -1 }]
}

// Returns the height of the product's numerator if `side` is 1, or of its denominator if it's -1.
fn Atoms.height(self, product: [Factor], side: Int) -> Magnitude {
  var height = magnitude.one
  for factor in product {
    power = factor.power * side
    if power > 0 { height = height.mul_up(@heights[factor.atom].pow_up(power)) }
  }

  height
}

fn times(a: [Factor], b: [Factor]) -> Product { merged(a, b, (m, n) => m + n) }
fn quotient(a: [Factor], b: [Factor]) -> Product { merged(a, b, (m, n) => m - n) }

// Combines each atom's two powers. An atom that a product lacks has the power 0 there.
fn merged(a: [Factor], b: [Factor], combine: fn(Int, Int) -> Int) -> Product {
  var product = List<Factor>(), i = 0, j = 0
  while i < a.size or j < b.size {
    is_in_a = j == b.size or (i < a.size and a[i].atom <= b[j].atom)
    is_in_b = i == a.size or (j < b.size and b[j].atom <= a[i].atom)
    atom = if is_in_a { a[i].atom } else { b[j].atom }
    power = combine(if is_in_a { a[i].power } else { 0 }, if is_in_b { b[j].power } else { 0 })
    if power != 0 { product.push(Factor { atom, power }) }
    i += Int(is_in_a)
    j += Int(is_in_b)
  }

  product
}
