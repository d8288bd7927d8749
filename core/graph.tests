fn Graph.root_of(edit self, n: Int) -> Id { @sqrt(@integer(n)) }

test "a part that's built twice is stored once" {
  var graph = Graph.new()
  (a, b) = (graph.root_of(2), graph.root_of(3))
  built = [graph.add(a, b), graph.sub(a, b), graph.sub(b, a), graph.mul(a, b), graph.div(a, b)]
  size = graph.size()
  expect Set.of(built).size == 5
  expect built
    == [graph.add(b, a), graph.sub(a, b), graph.sub(b, a), graph.mul(b, a), graph.div(a, b)]
  expect graph.root_of(2) == a and graph.size() == size
}

test "nodes are still found after the table has grown" {
  var graph = Graph.new()
  for _ in 0..2 {
    for n in 0..5000 { expect graph.integer(n) == n }
  }
}

test "nodes whose tags collide stay apart" {
  var graph = Graph.new(), seen = Map<u32, Int>(), n = 0
  loop {
    n += 1
    first = seen.get_or_insert(tag_of(graph.hash_of(:fraction(fraction.whole(n * n * n)))), n)
    if first == n { continue }
    expect graph.integer(first * first * first) != graph.integer(n * n * n)
    break
  }
}

// A number from another pool is caught by its tag, so tags have to be as good as random.
test "similar expressions have different tags" {
  var graph = Graph.new()
  roots = List.filled_by(50, n => graph.root_of(4 * n + 2))
  for a in roots {
    for b in roots {
      _ = [graph.add(a, b), graph.sub(a, b), graph.mul(a, b), graph.div(a, b)]
    }
  }

  for n in 0..100 {
    _ = graph.div(graph.integer(n - 50), graph.integer(101))
    _ = graph.big_integer(big.Integer.from_int(n - 50).shl(64))
  }

  expect Set.of(List.filled_by(graph.size(), id => graph.tag(Id(id)))).size == graph.size()
}

test "an integer has one node, however it's given" {
  var graph = Graph.new()
  n = each(0, -5, Int.max_value(), Int.min_value())
  expect graph.integer(n) == graph.big_integer(big.Integer.from_int(n))
  large = big.Integer.from_int(10).pow(40)
  expect graph.big_integer(large) == graph.big_integer(large)
  expect graph.big_integer(large) != graph.big_integer(large.neg())
}

test "small fractions are worked out, and those that would overflow are kept as they are" {
  var graph = Graph.new()
  half = graph.div(graph.integer(2), graph.integer(4))
  expect graph.sqrt(graph.sub(half, graph.mul(half, half))) == half
  most = graph.integer(Int.max_value())
  expect graph.op(graph.add(most, most)) == :add(most, most)
}

test "exact identities add no nodes" {
  var graph = Graph.new()
  (zero, one, x) = (graph.integer(0), graph.integer(1), graph.root_of(2))
  expect [graph.add(x, zero), graph.add(zero, x), graph.sub(x, zero)] == [x, x, x]
  expect [graph.mul(x, one), graph.mul(one, x), graph.div(x, one)] == [x, x, x]
  expect [graph.sub(x, x), graph.mul(x, zero), graph.div(zero, x)] == [zero, zero, zero]
  expect graph.div(x, x) == one and graph.mul(x, x) == graph.integer(2)
  expect graph.size() == 4
}
