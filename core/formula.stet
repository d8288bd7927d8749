// An expression in the shape that it's written in, with each minus sign at the front of a term.
//
// A graph stores -x and x/2 as products, and its constants have signs. Here a product or a quotient
// hands its operands' signs up to the nearest sum, so that `a + b*-3` can be written `a - 3*b`.

import big
import ./fraction { Fraction }
import ./graph { Graph, Id, are_exact }
import ./ratio { Ratio }
import ./schedule

part proofs/formula

// A part's position in its formula. Its operands always come before it.
pub type Position = Size

// A negation isn't a part, so a long run of them costs nothing each time that it's written.
pub data Term { is_negated: Bool, position: Position }

pub type Part =
  | integer(big.Nat)
  | sum(Term, Term)
  | product(Position, Position)
  | quotient(Position, Position)
  | root(Term)

pub type Formula { pub readonly parts: List<Part> = [] }

// Says that `found` starts with a value for each part, which is what its operands' values give.
spec fn Formula.has_values(self, found: [Ratio]) -> Bool {
  @parts.size <= found.size
    and every position, part in @parts { is_value_of(part, found, found[position]) }
}

spec fn is_value_of(part: Part, found: [Ratio], x: Ratio) -> Bool {
  opaque
  match part {
    :integer(n) => x == ratio.whole(n.value())
    :sum(a, b) => x == a.at(found).plus(b.at(found))
    :product(a, b) => x == value_at(found, a).times(value_at(found, b))
    :quotient(a, b) => x == value_at(found, a).over(value_at(found, b))
    :root(a) => x.is_root_of(a.at(found))
  }
}

spec fn Term.at(self, found: [Ratio]) -> Ratio {
  opaque
  x = value_at(found, @position)
  Ratio { top: if @is_negated { -x.top } else { x.top }, bottom: x.bottom }
}

spec fn value_at(found: [Ratio], position: Int) -> Ratio { found.get(position) else ratio.whole(0) }

spec fn are_terms(terms: Map<Id, Term>, found: [Ratio], values: [Ratio]) -> Bool {
  every id, term in terms { id < values.size and matches(term.at(found), values[id]) }
}

// Returns the parts of a node, and the term that has its value. Shared parts stay shared.
pub fn of(graph: Graph, root: Id) -> (Formula, Term) {
  claim every values: List<Ratio>, found: List<Ratio> {
    if are_exact(graph, values) and result.0.has_values(found) {
      root < values.size and result.1.at(found).is_same(values[root])
    }
  }

  var formula = Formula {}, terms = Map<Id, Term>()
  for id in schedule.of(graph, root, _ => false).order {
    invariant every values: List<Ratio>, found: List<Ratio> {
      if are_exact(graph, values) and formula.has_values(found) { are_terms(terms, found, values) }
    }

    terms[id] = formula.add_node(graph, id, terms)
  }

  (formula, term_of(terms, root))
}

// Returns how many times each part is an operand.
pub fn Formula.use_counts(self) -> List<Int> {
  var counts = List.filled(@parts.size, 0)
  for part in @parts {
    match part {
      :integer(_) => {}
      :sum(Term { position: a, .. }, Term { position: b, .. })
          | :product(a, b)
          | :quotient(a, b) => {
        counts[a] += 1
        counts[b] += 1
      }
      :root(a) => counts[a.position] += 1
    }
  }

  counts
}

fn term_of(terms: Map<Id, Term>, id: Id) -> Term {
  terms.get(id) else panic("a node is scheduled before its uses")
}

fn Formula.add_node(edit self, graph: Graph, id: Id, terms: Map<Id, Term>) -> Term {
  claim (old @parts).is_prefix_of(@parts)
  claim every values: List<Ratio>, found: List<Ratio> {
    if are_exact(graph, values) and @has_values(found) and are_terms(terms, found, values) {
      id < values.size and matches(result.at(found), values[id])
    }
  }

  match graph.op(id) {
    :fraction(x) => @over(@integer(big.Integer.from_int(x.numerator)), x.denominator)
    :large(position) => @integer(graph.large_integer(position))
    :add(a, b) => {
      (first, second) = fraction_first(graph, a, b)
      @sum(term_of(terms, first), term_of(terms, second))
    }
    :sub(a, b) => @difference(term_of(terms, a), term_of(terms, b))
    :mul(a, b) => {
      (first, second) = fraction_first(graph, a, b)
      if graph.op(first) is :fraction(x) and x.numerator.abs() == 1 {
        prove every values: List<Ratio> {
          if are_exact(graph, values) { first < values.size and matches(x.value(), values[first]) }
        }

        @times_unit(term_of(terms, second), x)
      } else {
        @product(term_of(terms, first), term_of(terms, second))
      }
    }
    :div(a, b) => @quotient(term_of(terms, a), term_of(terms, b))
    :sqrt(a) => @push(:root(term_of(terms, a)))
  }
}

// A graph keeps these operands in the order that it met them, but `1 + √5` and `2*√3` read better.
fn fraction_first(graph: Graph, a: Id, b: Id) -> (Id, Id) {
  if graph.op(b) is :fraction(_) { (b, a) } else { (a, b) }
}

fn Formula.integer(edit self, n: big.Integer) -> Term {
  claim every found: List<Ratio> {
    if @has_values(found) { result.at(found) == ratio.whole(n.value()) }
  }

  @push(:integer(n.magnitude)).negated_if(n.negative)
}

fn Formula.over(edit self, a: Term, denominator: Int) -> Term {
  if denominator == 1 { a } else { @quotient(a, @integer(big.Integer.from_int(denominator))) }
}

fn Formula.sum(edit self, a: Term, b: Term) -> Term {
  claim every found: List<Ratio> {
    if @has_values(found) { result.at(found) == a.at(found).plus(b.at(found)) }
  }

  @push(:sum(a, b))
}

fn Formula.difference(edit self, a: Term, b: Term) -> Term {
  claim every found: List<Ratio> {
    if @has_values(found) { result.at(found) == a.at(found).minus(b.at(found)) }
  }

  @sum(a, b.negated_if(true))
}

// Multiplies by 1/n or -1/n, with no `1*` in the text.
fn Formula.times_unit(edit self, a: Term, x: Fraction) -> Term {
  require x.numerator.abs() == 1
  claim every found: List<Ratio> {
    if @has_values(found) { result.at(found) == x.value().times(a.at(found)) }
  }

  @over(a, x.denominator).negated_if(x.numerator < 0)
}

fn Formula.product(edit self, a: Term, b: Term) -> Term {
  claim every found: List<Ratio> {
    if @has_values(found) { result.at(found) == a.at(found).times(b.at(found)) }
  }

  @push(:product(a.position, b.position)).negated_if(a.is_negated != b.is_negated)
}

fn Formula.quotient(edit self, a: Term, b: Term) -> Term {
  claim every found: List<Ratio> {
    if @has_values(found) { result.at(found) == a.at(found).over(b.at(found)) }
  }

  @push(:quotient(a.position, b.position)).negated_if(a.is_negated != b.is_negated)
}

fn Formula.push(edit self, take part: Part) -> Term {
  @parts.push(part)
  Term { is_negated: false, position: @parts.size - 1 }
}

fn Term.negated_if(self, condition: Bool) -> Term {
  Term { ..self, is_negated: @is_negated != condition }
}
