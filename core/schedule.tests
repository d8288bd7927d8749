import ./samples

test "each part of a random expression comes once, after its operands" (seed: u64) {
  var graph = Graph.new()
  for root in samples.generate(seed).build(edit graph) {
    plan = of(graph, root, _ => false)
    expect Set.of(plan.order).size == plan.order.size and plan.order.last() == root
    expect has_at_most(graph, root, plan.order.size)
    expect not has_at_most(graph, root, plan.order.size - 1)
    for position, id in plan.order {
      expect id == root or plan.is_read_after(id, position)
      (a, b) = graph.op(id).operands() else continue
      expect plan.order[..position].has(a) and plan.order[..position].has(b)
    }
  }
}

test "a shared part is visited once, before its uses" {
  var graph = Graph.new()
  two = graph.integer(2)
  _ = graph.integer(99)
  root = graph.sqrt(two)
  sum = graph.add(root, two)
  product = graph.mul(sum, root)
  plan = of(graph, product, _ => false)
  expect plan.order == [two, root, sum, product]
  expect plan.is_read_after(two, 1) and not plan.is_read_after(two, 2)
  expect plan.is_read_after(root, 2) and not plan.is_read_after(root, 3)
  expect plan.order.map(id => plan.lead(id)) == [1, 0, 0, 0]
  expect of(graph, product, id => id == root).order == [two, sum, product]
  expect of(graph, product, _ => true).order == []
}

test "a deep expression that doubles at each level takes one step for each node" {
  var graph = Graph.new()
  var x = graph.sqrt(graph.integer(2))
  for _ in 0..100_000 { x = graph.add(x, x) }
  expect of(graph, x, _ => false).order.size == 100_002
}

test "the terms of a long sum don't all wait at once" {
  var graph = Graph.new()
  terms = List.filled_by(100, n => graph.sqrt(graph.integer(4 * n + 2)))
  is_total_first = each(false, true)
  var total = terms[0]
  for term in terms[1..] {
    total = if is_total_first { graph.sub(total, term) } else { graph.add(term, total) }
  }

  plan = of(graph, total, _ => false)
  for position in 0..plan.order.size {
    expect plan.order[..position].count(id => plan.is_read_after(id, position)) <= 3
  }
}
