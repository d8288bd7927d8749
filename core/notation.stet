// Writes an expression as text, in the notation that README.md gives. It uses no recursion, so an
// expression can be of any depth.

import ./formula { Part, Position, Term }
import ./graph { Graph, Id }

// A shared part whose text has more characters than this is written once, under a name. Without
// that, each level of sharing could double the text.
const longest_repeated = 60

// What's still to be written.
type Piece =
  | symbol(Str)
  | first_term(Term)
  | later_term(Term)  // It brings its own ` + ` or ` - `.
  | factor(Position)
  | divisor(Position)

pub fn show(graph: Graph, root: Id) -> Text {
  (found, whole) = formula.of(graph, root)
  var names = Map<Position, Text>(), definitions = List<Text>()

  // Operands come first, so each text is measured with the names that it will have.
  for position, count in found.use_counts() {
    if count < 2 { continue }
    text = write(found.parts, names, Term { is_negated: false, position })
    if text.char_count() <= longest_repeated { continue }
    name = "t{names.size + 1}"
    definitions.push("{name} = {text}")
    names[position] = name
  }

  text = write(found.parts, names, whole)
  if definitions.is_empty() { text } else { "{text} where {definitions.join(", ")}" }
}

fn write(parts: [Part], names: Map<Position, Text>, whole: Term) -> Text {
  var text = "", pending: List<Piece> = [:first_term(whole)]
  while pending.pop() is some(piece) {
    match piece {
      :symbol(symbol) => text.add(symbol)
      :first_term(term) | :later_term(term) => {
        is_first = piece is :first_term(_)

        // A sum that's added needs no brackets, so its terms join those around it.
        if is_bare(term, names) and parts[term.position] is :sum(a, b) {
          put_next(edit pending, [
            if is_first { :first_term(a) } else { :later_term(a) },
            :later_term(b),
          ])
        } else {
          put_next(edit pending, [:symbol(sign(is_first, term.is_negated)), :factor(term.position)])
        }
      }
      :factor(position) | :divisor(position) if names.get(position) is some(name) => text.add(name)
      :factor(position) => match parts[position] {
        :integer(n) => text.add(n.decimal())
        :sum(a, b) =>
          put_next(edit pending, [:symbol("("), :first_term(a), :later_term(b), :symbol(")")])
        :product(a, b) => put_next(edit pending, [:factor(a), :symbol("*"), :factor(b)])
        :quotient(a, b) => put_next(edit pending, [:factor(a), :symbol("/"), :divisor(b)])
        :root(a) => if is_bare(a, names) and parts[a.position] is :integer(_) {
          put_next(edit pending, [:symbol("√"), :factor(a.position)])
        } else {
          put_next(edit pending, [:symbol("√("), :first_term(a), :symbol(")")])
        }
      }
      :divisor(position) => if parts[position] is :product(_, _) | :quotient(_, _) {
        put_next(edit pending, [:symbol("("), :factor(position), :symbol(")")])
      } else {
        pending.push(:factor(position))
      }
    }
  }

  text
}

// Returns true if the term is written as just its part, with no sign and no name.
fn is_bare(term: Term, names: Map<Position, Text>) -> Bool {
  not term.is_negated and not names.has(term.position)
}

table sign(is_first: Bool, is_negated: Bool) -> Str {
  true  | false => ""
  true  | true  => "-"
  false | false => " + "
  false | true  => " - "
}

fn put_next(edit pending: List<Piece>, pieces: [Piece]) {
  from pieces

  for piece in reverse pieces { pending.push(piece) }
}
