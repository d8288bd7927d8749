import big { Nat }

fn doublings_of(fractions: [(Int, Int)]) -> Int {
  var graph = Graph.new(), ids = List<Id>()
  for (top, bottom) in fractions {
    ids.push_unique(graph.sqrt(graph.div(graph.integer(top), graph.integer(bottom))))
  }

  doublings(graph, ids)
}

// Among n numbers whose roots give the degree 2^k, just 2^(n - k) subsets have a square product.
fn exact_doublings(fractions: [(Int, Int)]) -> Int {
  var squares: u64 = 0
  for subset in 0..1 << fractions.size {
    var product = Nat.from_u64(1)
    for at, (top, bottom) in fractions {
      if (subset >> at) % 2 == 0 { continue }
      product = product.mul(Nat.from_u64(u64(top))).mul(Nat.from_u64(u64(bottom)))
    }

    if product.sqrt().pow(2) == product { squares += 1 }
  }

  fractions.size - squares.trailing_zeros()
}

type Small = Int where 1 <= it <= 60
type Positive = Int where it > 0

test "the count is exact for small fractions" (drawn: List<(Small, Small)>) {
  fractions = drawn.first_items(7).map(((top, bottom)) => (Int(top), Int(bottom)))
  expect doublings_of(fractions) == exact_doublings(fractions)
}

test "the count is never too low" (drawn: List<(Positive, Positive)>) {
  fractions = drawn.first_items(7).map(((top, bottom)) => (Int(top), Int(bottom)))
  expect doublings_of(fractions) >= exact_doublings(fractions)
}

test "related roots count once" {
  expect doublings_of([(2, 1), (3, 1), (6, 1), (3, 4), (8, 27)]) == 2
  expect doublings_of([(1009, 1), (1009 * 12, 1), (3 * 1013 * 1013, 1)]) == 2
}

test "roots are still counted when the bits run out" {
  primes = List.filled_by(500, n => n).filter(n => n > 1 and every d in 2..n { n % d != 0 })
  expect primes.size > 64 and doublings_of(primes.map(prime => (prime, 1))) == primes.size
  expect doublings_of(primes.map(prime => (1, prime))) == primes.size
}

test "a nested root always counts" {
  var graph = Graph.new()
  inner = graph.sqrt(graph.integer(2))
  outer = graph.sqrt(inner)
  expect doublings(graph, [inner, outer]) == 2
}
