// Returns x + √n, some number of times over.
fn extended(edit graph: Graph, take x: Id, n: Int, times: Int) -> Id {
  for _ in 0..times { x = graph.add(x, graph.sqrt(graph.integer(n))) }
  x
}

test "two sums from one constant stay apart, even once they've been compared" {
  var graph = Graph.new(), lineage = Lineage.new()
  side = graph.sub(graph.integer(2), graph.sqrt(graph.integer(2)))
  var short = extended(edit graph, side, 2, 100), long = extended(edit graph, side, 3, 500)
  (first, second) = (lineage.assign(graph, short), lineage.assign(graph, long))
  expect first != second

  for _ in 0..10 {
    gap = graph.sub(short, long)
    expect lineage.assign(graph, gap) == second
    (short, long) = (extended(edit graph, short, 2, 1), extended(edit graph, long, 3, 1))
    expect lineage.assign(graph, short) == first and lineage.assign(graph, long) == second
  }
}

test "small questions go together if they're mostly one part, and not if they only share a root" {
  var graph = Graph.new(), lineage = Lineage.new()
  base = extended(edit graph, graph.integer(1), 2, 5)
  (x, y) = (graph.add(base, graph.integer(7)), graph.add(base, graph.integer(8)))
  other = extended(edit graph, graph.integer(3), 2, 5)
  expect lineage.assign(graph, x) == lineage.assign(graph, y)
  expect lineage.assign(graph, x) != lineage.assign(graph, other)
}
