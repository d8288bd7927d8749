// Writes an expression as text, in the notation that README.md gives. It uses no recursion, so an
// expression can be of any depth.

import ./formula { Formula, Part, Position, Term }
import ./graph { Graph, Id }

// What's still to be written.
type Piece =
  | symbol(Str)
  | first_term(Term)
  | later_term(Term)  // It brings its own ` + ` or ` - `.
  | factor(Position)
  | divisor(Position)

pub fn show(graph: Graph, root: Id) -> Text {
  (found, whole) = formula.of(graph, root)
  write(found.parts, whole)
}

fn write(parts: [Part], whole: Term) -> Text {
  var text = "", pending: List<Piece> = [:first_term(whole)]
  while pending.pop() is some(piece) {
    match piece {
      :symbol(symbol) => text.add(symbol)
      :first_term(term) | :later_term(term) => {
        is_first = piece is :first_term(_)

        // A sum that's added needs no brackets, so its terms join those around it.
        if not term.is_negated and parts[term.position] is :sum(a, b) {
          put_next(edit pending, [
            if is_first { :first_term(a) } else { :later_term(a) },
            :later_term(b),
          ])
        } else {
          put_next(edit pending, [:symbol(sign(is_first, term.is_negated)), :factor(term.position)])
        }
      }
      :factor(position) => match parts[position] {
        :integer(n) => text.add(n.decimal())
        :sum(a, b) =>
          put_next(edit pending, [:symbol("("), :first_term(a), :later_term(b), :symbol(")")])
        :product(a, b) => put_next(edit pending, [:factor(a), :symbol("*"), :factor(b)])
        :quotient(a, b) => put_next(edit pending, [:factor(a), :symbol("/"), :divisor(b)])
        :root(a) => if not a.is_negated and parts[a.position] is :integer(_) {
          put_next(edit pending, [:symbol("√"), :factor(a.position)])
        } else {
          put_next(edit pending, [:symbol("√("), :first_term(a), :symbol(")")])
        }
      }
      :divisor(position) => if parts[position] is :product(_, _) | :quotient(_, _) {
        put_next(edit pending, [:symbol("("), :factor(position), :symbol(")")])
      } else {
        pending.push(:factor(position))
      }
    }
  }

  text
}

table sign(is_first: Bool, is_negated: Bool) -> Str {
  true  | false => ""
  true  | true  => "-"
  false | false => " + "
  false | true  => " - "
}

fn put_next(edit pending: List<Piece>, pieces: [Piece]) {
  from pieces

  for piece in reverse pieces { pending.push(piece) }
}
