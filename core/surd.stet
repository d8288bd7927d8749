// Forms over a whole denominator, which are closed under the four operations.

import big { Integer }
import ./budget { Budget }
import ./form { Form, Root, are_roots }
import ./memory
import ./ratio { Ratio }

part proofs/surd

// It's in lowest terms, so a value has just one surd, as it has one form.
pub type Surd { pub readonly top: Form, pub readonly bottom: Integer }
  where not bottom.negative and not bottom.is_zero()

pub spec fn Surd.at(self, roots: [Int]) -> Ratio {
  Ratio { top: @top.at(roots), bottom: @bottom.value() }
}

pub fn whole(take top: Form) -> Surd { Surd { top, bottom: Integer.from_int(1) } }

pub fn of_root(root: Root) -> Surd { whole(form.of_root(root)) }

pub fn over(top: Form, bottom: Integer, edit budget: Budget) -> Surd {
  claim every roots: List<Int> {
    if succeeds {
      result.top.at(roots) * bottom.value() == top.at(roots) * result.bottom.value()
    }
  }

  canceled(top, bottom, top.common_factor(bottom, edit budget), edit budget)
}

fn canceled(top: Form, bottom: Integer, factor: Integer, edit budget: Budget) -> Surd {
  claim every roots: List<Int> {
    if succeeds {
      result.top.at(roots) * bottom.value() == top.at(roots) * result.bottom.value()
    }
  }

  Surd { top: top.div_exactly(factor, edit budget), bottom: budget.div_exactly(bottom, factor) }
}

pub fn Surd.last_root(self) -> Root { @top.last_root() }

pub fn Surd.neg(self, edit budget: Budget) -> Surd {
  Surd { top: @top.neg(edit budget), bottom: copy @bottom }
}

pub fn Surd.add(self, other: Surd, edit budget: Budget) -> Surd {
  claim every roots: List<Int> {
    if succeeds { result.at(roots).is_same(@at(roots).plus(other.at(roots))) }
  }

  shared = budget.gcd(@bottom, other.bottom)
  (left, right) = (budget.div_exactly(@bottom, shared), budget.div_exactly(other.bottom, shared))
  top = @top.scaled(right, edit budget).add(other.top.scaled(left, edit budget), edit budget)

  // Only a factor that the denominators share can cancel.
  canceled(top, budget.mul(left, other.bottom), top.common_factor(shared, edit budget), edit budget)
}

pub fn Surd.sub(self, other: Surd, edit budget: Budget) -> Surd {
  claim every roots: List<Int> {
    if succeeds { result.at(roots).is_same(@at(roots).minus(other.at(roots))) }
  }

  @add(other.neg(edit budget), edit budget)
}

pub fn Surd.mul(self, other: Surd, radicands: [Form], edit budget: Budget) -> Surd {
  claim every roots: List<Int> {
    if succeeds and are_roots(radicands, roots) {
      result.at(roots).is_same(@at(roots).times(other.at(roots)))
    }
  }

  // Roots can multiply to a factor that neither side had.
  if @top is :pair(_, _, _) and other.top is :pair(_, _, _) {
    top = @top.mul(other.top, radicands, edit budget)
    return over(top, budget.mul(@bottom, other.bottom), edit budget)
  }

  // Canceling crosswise takes only linear time if one side is short.
  (x, y) = (over(@top, other.bottom, edit budget), over(other.top, @bottom, edit budget))
  Surd { top: x.top.mul(y.top, radicands, edit budget), bottom: budget.mul(x.bottom, y.bottom) }
}

pub fn Surd.div(self, divisor: Surd, radicands: [Form], edit budget: Budget) -> Surd {
  claim every roots: List<Int> {
    if succeeds and are_roots(radicands, roots) {
      result.at(roots).times(divisor.at(roots)).is_same(@at(roots))
    }
  }

  if @top.is_zero() { return self }

  // Conjugates can double the terms for each root, even if the quotient is plain.
  var top = self, bottom = divisor
  if leading_terms(self, divisor, edit budget) is some((a, b))
      and a.mul(divisor, radicands, edit budget) == b.mul(self, radicands, edit budget) {
    (top, bottom) = (a, b)
  }

  loop {
    invariant every roots: List<Int> {
      if are_roots(radicands, roots) {
        is_proportion(top.at(roots), bottom.at(roots), @at(roots), divisor.at(roots))
      }
    }

    if bottom.top is :whole(n) {
      inverse = Surd { top: :whole(bottom.bottom.mul_int(n.sign())), bottom: n.abs() }
      prove every roots: List<Int> {
        ratio.whole(1).is_same(bottom.at(roots).times(inverse.at(roots)))
      }

      return top.mul(inverse, radicands, edit budget)
    }

    conjugate = bottom.top.conjugate(edit budget)
    content = conjugate.common_factor(Integer.from_int(0), edit budget)
    factor = whole(conjugate.div_exactly(content, edit budget))
    top = top.mul(factor, radicands, edit budget)
    bottom = bottom.mul(factor, radicands, edit budget)
  }
}

// Returns what multiplies the roots of y's last term, in x and in y. It returns none if y has no
// roots, or if x doesn't end with them.
fn leading_terms(x: Surd, y: Surd, edit budget: Budget) -> (Surd, Surd)? {
  if y.top is :whole(_) { return none }
  var a = x.top, b = y.top
  while b is :pair(root, _, _) {
    if a.last_root() != root { return none }
    (a, b) = (a.parts(root).1, b.parts(root).1)
  }

  (over(a, x.bottom, edit budget), over(b, y.bottom, edit budget))
}

// Fails unless a part's value may hold each integer, and returns its size in bytes.
pub fn Surd.keep(self, edit budget: Budget) -> Int {
  budget.keep(@bottom)
  @top.keep(edit budget) + memory.size_of(@bottom)
}
