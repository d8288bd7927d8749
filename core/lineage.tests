// Returns x + √n, some number of times over.
fn extended(edit graph: Graph, take x: Id, n: Int, times: Int) -> Id {
  for _ in 0..times { x = graph.add(x, graph.sqrt(graph.integer(n))) }
  x
}

test "two sums from one constant stay apart, even once they've been compared" {
  var graph = Graph.new(), lineage = Lineage.new()
  side = graph.sub(graph.integer(2), graph.sqrt(graph.integer(2)))
  var short = extended(edit graph, side, 2, 100), long = extended(edit graph, side, 3, 500)
  (first, second) = (lineage.assign(graph, short), lineage.assign(graph, long))
  expect first != second

  for _ in 0..10 {
    (short, long) = (extended(edit graph, short, 2, 1), extended(edit graph, long, 3, 1))
    gap = graph.sub(short, long)
    expect lineage.assign(graph, gap) == second
    expect lineage.assign(graph, short) == first and lineage.assign(graph, long) == second
  }
}

test "small questions go together if they build on one sum, and not if they only share a root" {
  var graph = Graph.new(), lineage = Lineage.new()
  base = extended(edit graph, graph.integer(1), 2, 5)
  (x, y) = (graph.add(base, graph.integer(7)), graph.add(base, graph.integer(8)))
  other = extended(edit graph, graph.integer(3), 2, 5)
  expect lineage.assign(graph, x) == lineage.assign(graph, y)
  expect lineage.assign(graph, x) != lineage.assign(graph, other)
}

test "a row of numbers that are made from their neighbors soon counts as few constructions" {
  var graph = Graph.new(), lineage = Lineage.new()
  var row = List.filled_by(400, n => graph.sqrt(graph.integer(4 * n + 2)))
  for _ in 0..200 {
    row = List.filled_by(row.size - 1, at => graph.add(row[at], row[at + 1]))
  }

  expect Set.of(row.map(id => lineage.assign(graph, id))).size <= 5
}
