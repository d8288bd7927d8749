// Some are beyond a word, and some are the primes that witnesses start with.
fn factors() -> List<Integer> {
  small = [-1, 2, 3, 4099, 4111, 1_000_003].map(n => Integer.from_int(n))
  small + [61, 127].map(exponent => bit(exponent).sub_int(1))
}

// Each number is given by the powers of those factors, so its square part is known.
test "an integer is related exactly when its odd powers are a sum of earlier ones" (
  numbers: List<[u8; 8]>,
) {
  var budget = Budget.new(1 << 20), known = List<Frozen<Known>>(), reached = Set.of([0])
  for powers in numbers {
    var n = Integer.from_int(1), odd = 0
    for at, factor in factors() {
      n = n.mul(factor.pow(powers[at] % 4))
      odd |= Int(powers[at] % 2) << at
    }

    match relate(n, known, edit budget) {
      :related(positions, root) => {
        for at in positions { n = n.mul(known[at].n) }
        expect reached.has(odd) and root.mul(root) == n
      }
      :unrelated(row) => {
        expect not reached.has(odd)
        known.push(Frozen.of(row))
        reached.extend(reached.map(other => other ^ odd))
      }
    }
  }
}

test "among the integers up to 500, just the primes are unrelated to those before" {
  var budget = Budget.new(1 << 20), known = List<Frozen<Known>>(), prime = 1
  for n in 1..=500 {
    if relate(Integer.from_int(n), known, edit budget) is :unrelated(row) {
      prime = prime_after(prime)
      expect n == prime
      known.push(Frozen.of(row))
    }
  }

  expect known.size == 95
}

test "an integer that looks like a square at many primes isn't taken for one" {
  var budget = Budget.new(1 << 20), n = Integer.from_int(2), prime = least_prime
  for _ in 0..3 * trials {
    prime = prime_after(prime)
    n = n.mul_int(prime)
  }

  expect relate(n.add_int(1), [], edit budget) is :unrelated(row) and row.prime > prime
}

test "a square factor is split off" (n: u32, factor: u8) {
  var budget = Budget.new(1 << 20)
  (inside, outside) = (Int(n) + 1, max(Int(factor), 1))
  (a, b) = split(Integer.from_int(inside * outside * outside), edit budget)
  expect a.mul(a).mul(b).to_int() == inside * outside * outside
  expect b.compare(Integer.from_int(inside)) <= 0

  large = bit(100).add_int(inside)
  expect split(large.mul(large), edit budget) == (large, Integer.from_int(1))
}
