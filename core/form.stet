// Sums of terms, each of which is an integer times a product of distinct roots.
//
// A root is the square root of its *radicand*, a form that only has earlier roots. If no root
// follows from the others, each value has just one form, so zero and the integers show at a glance.

import big { Integer }
import ./budget { Budget }
import ./memory

// About what a pair takes, apart from its integers' digits.
const pair_bytes = 120

// A position in the list of radicands. A later root has a higher one.
pub type Root = Size

// It's below every root, and stands for having none.
pub const no_root: Root = 0

// `pair(root, a, b)` is a + b · root. Its parts only have earlier roots, and b isn't zero.
pub type Form = whole(Integer) | pair(Root, Frozen<Form>, Frozen<Form>)

// The prover has no real numbers, so in claims any integers may stand for the roots. The arithmetic
// uses only the laws that they share with real numbers, and never that a root is irrational.
pub spec fn Form.at(self, roots: [Int]) -> Int {
  match self {
    :whole(n) => n.value()
    :pair(root, a, b) => a.at(roots) + b.at(roots) * root_at(root, roots)
  }
}

pub spec fn root_at(root: Int, roots: [Int]) -> Int { roots.get(root) else 1 }

pub spec fn are_roots(radicands: [Form], roots: [Int]) -> Bool {
  (every root in roots { root > 0 }) and every root, radicand in radicands {
    root_at(root, roots) * root_at(root, roots) == radicand.at(roots)
  }
}

pub proof fn earlier_roots_hold(earlier: [Form], radicands: [Form], roots: [Int]) {
  about are_roots(earlier, roots), are_roots(radicands, roots)
  claim if earlier.is_prefix_of(radicands) and are_roots(radicands, roots) {
    are_roots(earlier, roots)
  }
}

pub fn small(n: Int) -> Form { :whole(Integer.from_int(n)) }

pub fn of_root(root: Root) -> Form { pair(root, small(0), small(1)) }

fn pair(root: Root, take a: Form, take b: Form) -> Form {
  claim every roots: List<Int> {
    result.at(roots) == (old a).at(roots) + (old b).at(roots) * root_at(root, roots)
  }

  if b.is_zero() { a } else { :pair(root, Frozen.of(a), Frozen.of(b)) }
}

// As `pair`, but counts the memory, which includes any integer that's copied into it.
fn new_pair(root: Root, take a: Form, take b: Form, edit budget: Budget) -> Form {
  claim every roots: List<Int> {
    if succeeds {
      result.at(roots) == (old a).at(roots) + (old b).at(roots) * root_at(root, roots)
    }
  }

  if not b.is_zero() {
    budget.allocate(pair_bytes + a.digit_bytes() + b.digit_bytes())
  }

  pair(root, a, b)
}

// Returns the size of what a copy doesn't share.
pub fn Form.digit_bytes(self) -> Int {
  if self is :whole(n) { memory.size_of(n) } else { 0 }
}

pub fn Form.is_zero(self) -> Bool { self is :whole(n) and n.is_zero() }

pub fn Form.last_root(self) -> Root {
  if self is :pair(root, _, _) { root } else { no_root }
}

// Returns a and b such that this is a + b · root.
pub fn Form.parts(self, root: Root) -> (Form, Form) {
  claim every roots: List<Int> {
    @at(roots) == result.0.at(roots) + result.1.at(roots) * root_at(root, roots)
  }

  if self is :pair(own, a, b) and own == root {
    (copy a.value, copy b.value)
  } else {
    (copy self, small(0))
  }
}

// allow(may-not-terminate): each call has an earlier last root.
pub fn Form.add(self, other: Form, edit budget: Budget) -> Form {
  claim every roots: List<Int> {
    if succeeds { result.at(roots) == @at(roots) + other.at(roots) }
  }

  if @is_zero() { return other }
  if other.is_zero() { return self }
  if self is :whole(m) and other is :whole(n) { return :whole(budget.add(m, n)) }

  budget.spend(1)
  root = max(@last_root(), other.last_root())
  (a, b) = @parts(root)
  (c, d) = other.parts(root)
  budget.descend()
  sum = new_pair(root, a.add(c, edit budget), b.add(d, edit budget), edit budget)
  budget.ascend()
  sum
}

pub fn Form.scaled(self, factor: Integer, edit budget: Budget) -> Form {
  claim every roots: List<Int> {
    if succeeds { result.at(roots) == @at(roots) * factor.value() }
  }

  if @is_zero() or factor.to_int() == 1 { return self }
  match self {
    :whole(n) => :whole(budget.mul(n, factor))
    :pair(root, a, b) => {
      budget.spend(1)
      budget.descend()
      product =
        new_pair(root, a.scaled(factor, edit budget), b.scaled(factor, edit budget), edit budget)
      budget.ascend()
      product
    }
  }
}

pub fn Form.neg(self, edit budget: Budget) -> Form {
  claim every roots: List<Int> {
    if succeeds { result.at(roots) == -@at(roots) }
  }

  @scaled(Integer.from_int(-1), edit budget)
}

// (a + b√r)(c + d√r) is ac + bdr + (ad + bc)√r.
// allow(may-not-terminate): each call has an earlier last root.
pub fn Form.mul(self, other: Form, radicands: [Form], edit budget: Budget) -> Form {
  claim every roots: List<Int> {
    if succeeds and are_roots(radicands, roots) { result.at(roots) == @at(roots) * other.at(roots) }
  }

  if @is_zero() or other.is_zero() { return small(0) }
  if self is :whole(n) { return other.scaled(n, edit budget) }
  if other is :whole(n) { return @scaled(n, edit budget) }

  budget.spend(1)
  root = max(@last_root(), other.last_root())
  (a, b) = @parts(root)
  (c, d) = other.parts(root)
  budget.descend()
  ac = a.mul(c, radicands, edit budget)
  bdr = b.mul(d, radicands, edit budget).mul(radicands[root], radicands, edit budget)
  ad = a.mul(d, radicands, edit budget)
  bc = b.mul(c, radicands, edit budget)
  budget.ascend()
  new_pair(root, ac.add(bdr, edit budget), ad.add(bc, edit budget), edit budget)
}

// Returns a form whose product with this one lacks its last root.
pub fn Form.conjugate(self, edit budget: Budget) -> Form {
  :pair(root, a, b) = self else return small(1)
  if a.is_zero() { of_root(root) } else { pair(root, a.value, b.neg(edit budget)) }
}

// Returns a² - b²r, for a + b√r.
pub fn Form.norm(self, radicands: [Form], edit budget: Budget) -> Form {
  :pair(root, a, b) = self else panic("it has a root")
  bbr = b.mul(b.value, radicands, edit budget).mul(radicands[root], radicands, edit budget)
  a.mul(a.value, radicands, edit budget).add(bbr.neg(edit budget), edit budget)
}

// Returns -1, 0 or 1. It's exact, but each root can triple the time.
// allow(may-not-terminate): each call has an earlier last root.
pub fn Form.sign(self, radicands: [Form], edit budget: Budget) -> Int {
  claim every roots: List<Int> {
    if succeeds and are_roots(radicands, roots) { result == @at(roots).sign() }
  }

  budget.spend(1)
  match self {
    :whole(n) => n.sign()
    :pair(_, a, b) => {
      budget.descend()
      (first, second) = (a.sign(radicands, edit budget), b.sign(radicands, edit budget))
      sign = if first * second >= 0 {
        (first + second).sign()
      } else {
        first * @norm(radicands, edit budget).sign(radicands, edit budget)
      }

      budget.ascend()
      sign
    }
  }
}

// Returns the greatest common divisor of n and all the coefficients.
pub fn Form.common_factor(self, n: Integer, edit budget: Budget) -> Integer {
  if @is_zero() or n.to_int() == 1 { return copy n }
  match self {
    :whole(m) => budget.gcd(m, n)
    :pair(_, a, b) => {
      budget.descend()
      factor = a.common_factor(b.common_factor(n, edit budget), edit budget)
      budget.ascend()
      factor
    }
  }
}

pub fn Form.div_exactly(self, divisor: Integer, edit budget: Budget) -> Form {
  claim every roots: List<Int> {
    if succeeds { result.at(roots) * divisor.value() == @at(roots) }
  }

  if @is_zero() or divisor.to_int() == 1 { return self }
  match self {
    :whole(n) => :whole(budget.div_exactly(n, divisor))
    :pair(root, a, b) => {
      budget.descend()
      quotient = new_pair(
        root,
        a.div_exactly(divisor, edit budget),
        b.div_exactly(divisor, edit budget),
        edit budget,
      )
      budget.ascend()
      quotient
    }
  }
}

// Returns its size, as if it shared nothing.
pub fn Form.bytes(self, edit budget: Budget) -> Int { @measure(false, edit budget) }

// As `bytes`, but fails unless a part's value may hold each coefficient.
pub fn Form.keep(self, edit budget: Budget) -> Int { @measure(true, edit budget) }

fn Form.measure(self, is_kept: Bool, edit budget: Budget) -> Int {
  match self {
    :whole(n) => {
      if is_kept { budget.keep(n) }
      memory.size_of(n)
    }
    :pair(_, a, b) => {
      budget.descend()
      bytes = pair_bytes + a.measure(is_kept, edit budget) + b.measure(is_kept, edit budget)
      budget.ascend()
      bytes
    }
  }
}
