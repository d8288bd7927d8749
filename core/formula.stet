// An expression in the shape that it's written in, with each minus sign at the front of a term.
//
// A graph stores -x and x/2 as products, and its constants have signs. Here a product or a quotient
// hands its operands' signs up to the nearest sum, so that `a + b*-3` can be written `a - 3*b`.

import big
import ./graph { Graph, Id, Op }
import ./schedule

// A part's position in its formula. Its operands always come before it.
pub type Position = Size

// A negation isn't a part, so a long run of them costs nothing each time that it's written.
pub data Term { is_negated: Bool, position: Position }

pub type Part =
  | integer(big.Nat)
  | sum(Term, Term)
  | product(Position, Position)
  | quotient(Position, Position)
  | root(Term)

pub type Formula { pub readonly parts: List<Part> = [] }

// Returns the parts of a node, and the term that has its value. Shared parts stay shared.
pub fn of(graph: Graph, root: Id) -> (Formula, Term) {
  var formula = Formula {}, terms = Map<Id, Term>()
  for id in schedule.of(graph, root, _ => false).order {
    terms[id] = formula.add_node(graph, graph.op(id), terms)
  }

  (formula, term_of(terms, root))
}

// Returns how many times each part is an operand.
pub fn Formula.use_counts(self) -> List<Int> {
  var counts = List.filled(@parts.size, 0)
  for part in @parts {
    match part {
      :integer(_) => {}
      :sum(Term { position: a, .. }, Term { position: b, .. })
          | :product(a, b)
          | :quotient(a, b) => {
        counts[a] += 1
        counts[b] += 1
      }
      :root(a) => counts[a.position] += 1
    }
  }

  counts
}

fn term_of(terms: Map<Id, Term>, id: Id) -> Term {
  terms.get(id) else panic("a node is scheduled before its uses")
}

fn Formula.add_node(edit self, graph: Graph, op: Op, terms: Map<Id, Term>) -> Term {
  match op {
    :fraction(x) => @over(@integer(big.Integer.from_int(x.numerator)), x.denominator)
    :large(position) => @integer(graph.large_integer(position))
    :add(a, b) => {
      (first, second) = fraction_first(graph, a, b)
      @push(:sum(term_of(terms, first), term_of(terms, second)))
    }
    :sub(a, b) => @push(:sum(term_of(terms, a), term_of(terms, b).negated_if(true)))
    :mul(a, b) => {
      (first, second) = fraction_first(graph, a, b)
      if graph.op(first) is :fraction(x) and x.numerator.abs() == 1 {
        @over(term_of(terms, second), x.denominator).negated_if(x.numerator < 0)
      } else {
        @product(term_of(terms, first), term_of(terms, second))
      }
    }
    :div(a, b) => @quotient(term_of(terms, a), term_of(terms, b))
    :sqrt(a) => @push(:root(term_of(terms, a)))
  }
}

// A graph keeps these operands in the order that it met them, but `1 + √5` and `2*√3` read better.
fn fraction_first(graph: Graph, a: Id, b: Id) -> (Id, Id) {
  if graph.op(b) is :fraction(_) { (b, a) } else { (a, b) }
}

fn Formula.integer(edit self, n: big.Integer) -> Term {
  @push(:integer(n.magnitude)).negated_if(n.negative)
}

fn Formula.over(edit self, a: Term, denominator: Int) -> Term {
  if denominator == 1 { a } else { @quotient(a, @integer(big.Integer.from_int(denominator))) }
}

fn Formula.product(edit self, a: Term, b: Term) -> Term {
  @push(:product(a.position, b.position)).negated_if(a.is_negated != b.is_negated)
}

fn Formula.quotient(edit self, a: Term, b: Term) -> Term {
  @push(:quotient(a.position, b.position)).negated_if(a.is_negated != b.is_negated)
}

fn Formula.push(edit self, take part: Part) -> Term {
  @parts.push(part)
  Term { is_negated: false, position: @parts.size - 1 }
}

fn Term.negated_if(self, condition: Bool) -> Term {
  Term { ..self, is_negated: @is_negated != condition }
}
