# Reviews

## 2027-01-07, second review, at 038aff5
I found four more bugs, and no wrong answer. The code is the same as in the review below, so its two bugs still stand.

### Bugs
**1. One comparison can take gigabytes.** This adds the same fractions in two orders, in an ordinary pool at the default limit:

```stet
var pool = Pool.new()
var up = pool.integer(0), down = pool.integer(0)
for k in 1..=n { up = pool.add(up, pool.fraction(1, k)) }
for k in reverse 1..=n { down = pool.add(down, pool.fraction(1, k)) }
_ = pool.compare(up, down)
```

| n | `up` against `down` | `up` against (`up` + 1) - 1 |
|-:|-|-|
| 10,000 | equal, 0.6 s, 330 MB | equal, 0.2 s, 47 MB |
| 30,000 | equal, 6 s, 2.9 GB | equal, 1.4 s, 86 MB |
| 50,000 | undecided, 14 s, 6.3 GB | equal, 4 s, 97 MB |
| 100,000 | undecided, 35 s, 12.6 GB | undecided, 12 s, 125 MB |

It should answer, or say undecided, in about the memory of the last column. README.md says that estimates are cached "in about 32 MB", and gives no exception. On a machine with less memory than this, the caller would lose the program, and not be told undecided. A simplifying pool finds 50,000 equal in 150 MB, but it takes 12.6 GB for 100,000 too.

**2. A simplifying pool takes seconds for each close comparison of nested roots, where an ordinary one takes milliseconds.** This cuts Ramanujan's √(1 + 2√(1 + 3√(1 + …))) at each depth, and compares it with its limit of 3:

```stet
var pool = Pool.new(simplifying: true)
for depth in 2..=n {
  var x = pool.integer(1)
  for k in reverse 2..=depth { x = pool.sqrt(pool.add(pool.integer(1), pool.mul(pool.integer(k), x))) }
  _ = pool.compare(x, pool.integer(3))  // :less
}
```

| n | Ordinary pool | Simplifying pool |
|-:|-|-|
| 500 | 0.4 s | 0.2 s |
| 525 | 0.4 s | 31 s |
| 550 | 0.5 s | 97 s |
| 700 | 1 s | stopped after 500 s |

It should take about a second, since nothing here is equal, and the ordinary pool finds every order that quickly. At depth 525, one comparison takes 2.5 s against 2 ms. The first review's bug 1 is like it, but that needs one construction of tens of thousands of steps. Here each number is separate, and has only some hundreds of roots.

**3. Giving up on a large number leaves a small part of it undecided from then on.** Each of these 1,000 numbers is 1:

```stet
var pool = Pool.new(simplifying: true)
var s = pool.integer(0), total = pool.integer(0), ones = List<Number>()
for p in [2, 3, 5, 7, 11, 13, 17] { s = pool.add(s, pool.sqrt(pool.integer(p))) }
for k in 1..=1000 {
  t = pool.add(s, pool.integer(k))
  ones.push(pool.mul(pool.div(pool.integer(1), t), t))
  total = pool.add(total, ones[k - 1])
}
_ = pool.to_fraction(total)      // :undecided, which the rule for terms allows
_ = pool.to_fraction(ones[379])  // :undecided
```

The last answer should be 1/1. It is, in under 1 ms, if `total` isn't asked about first, and the other 999 are 1/1 either way. That number is far inside README.md's limits. NOTES.md says that giving up "leaves the pool usable", and that what stays too large is the number and what's built on it, not its parts. Instead `simplify(ones[379])` fails too. With y as the sum of √(k² + 1) for k up to 20, comparing `ones[379]` + y with 1 + y goes from equal to undecided. `set_max_bits` clears it.

**4. As JavaScript or Wasm, nested roots overflow the stack at the default limit.** Take the program in the first review's bug 2, with 2,000 roots in place of 60,000, and stop at its first `to_fraction`. It should give `:irrational`, as it does natively, or else `:undecided`, since README.md says that the cap of 16,384 roots makes the work fit on the stack. Under `stet test --js` and `stet test --wasm`, it panics with `Depth`. 1,000 nested roots are fine there. This matters only if a web page imports the package, which README.md neither promises nor rules out.

### For the owner to decide
README.md or NOTES.md allows each of these, but they could hurt a user.
- **An ordinary pool can be undecided on a short construction with no roots at all.** Turn (1, 0) by the angle with cosine (k² - 1)/(k² + 1) and sine 2k/(k² + 1), for each k from 2 to 301. Then x² + y² against 1 is undecided, though `to_fraction` gives 1/1 at once. 250 turns are found equal. README.md warns only of roots, where it says what equality costs.
- **The order of a sum decides whether it can be simplified.** √1 + √2 + … + √5000 is found irrational in 0.4 s, and the same sum from the other end is undecided. I stopped a comparison of the two, in a simplifying pool, after 60 s.
- **A failed `simplify` has the wrong message.** It prints "a sign couldn't be decided within the precision limit (max_bits)", though no sign was asked for.

### What I tried
All of it went through the public calls, from programs and tests that aren't committed. Apart from the bugs above, nothing disagreed or panicked.
- README.md's three programs, in a new project after `stet add`, and the demo. The three printed what README.md says.
- 20,000 values around the smallest, smallest normal and largest floats, plain and disguised, against exact fractions in Python: their floats, signs and orders.
- 1,500 expressions with 60 to 200 different prime denominators, which is past where the bound merges its factors. Each was compared with its exact value and with the nearest simpler fraction, and the roots of the positive ones with close fractions.
- 56,600 questions on known identities and near misses, in 36 long-lived simplifying pools with limits of 200 to 4,000 bits. Those pools gave up hundreds of times on the way, and were copied in mid-use.
- The 17-gon and the 257-gon from Gauss's periods, 17,000 compass steps round a 17-gon, a telescoping sum of 9,999 inverses, and tours summed in both directions.
- Floats of up to 400,000 running totals, backward and shuffled, and of 1,000,000 shares of one total, which overflow the cache.
- 16,000 nested roots inside tasks, `tasks.isolated` and parallel loops, and sums of 2,000 roots as JavaScript and Wasm.

## 2027-01-07, at 6363311
I found two bugs, and no wrong answer.

### Bugs
**1. A simplifying pool takes minutes and gigabytes for signs that an ordinary one gives in seconds.** This turns a point by the 3-4-5 angle again and again, at the default limit, and asks each time which side of the y axis it's on:

```stet
var pool = Pool.new(simplifying: true)
(c, s) = (pool.fraction(3, 5), pool.fraction(4, 5))
var x = pool.integer(1), y = pool.integer(0)
for _ in 0..steps {
  (x, y) = (pool.sub(pool.mul(x, c), pool.mul(y, s)), pool.add(pool.mul(x, s), pool.mul(y, c)))
  _ = pool.sign(x)
}
```

| Steps | Ordinary pool | Simplifying pool |
|-:|-|-|
| 10,000 | 0.2 s, 56 MB | 3 s, 270 MB |
| 20,000 | 0.5 s, 83 MB | 18 s, 530 MB |
| 40,000 | 1.5 s, 100 MB | 128 s, 1.5 GB |
| 100,000 | 11 s, 140 MB | stopped after 400 s, near step 60,000, at 3.1 GB |

It should take seconds, since no x is zero, and the ordinary pool finds the same signs that quickly. NOTES.md names these 100,000 rotations as too much to simplify, and says that such a number is handled as in an ordinary pool, after "seconds and less than 1 GB". That does happen if only the last sign is asked for: 11 s and 220 MB.

**2. With a raised limit, simplifying deeply nested roots overflows the stack.**

```stet
var pool = Pool.new()
var x = pool.integer(0)
for _ in 0..60_000 { x = pool.sqrt(pool.add(x, pool.integer(2))) }
y = pool.sqrt(pool.add(x, pool.integer(1)))
_ = pool.to_fraction(y)  // :undecided
pool.set_max_bits(1 << 24)
_ = pool.to_fraction(y)  // panics
```

The second answer should be `:irrational`, as it is for 55,000 roots, or else `:undecided`. README.md says to retry in this way, and NOTES.md says that simplifying "works at any depth", and that the cap on roots keeps them from overflowing the stack. Instead the program ends with code 101 and `stopped: Depth … The recursion is too deep`. So do `simplify(y)`, and comparing y with (y + 1) - 1 in a simplifying pool at that limit. At limits of 2^20, 2^22 and 2^23, nearly as many roots as the cap allows were fine.

### For the owner to decide
README.md or NOTES.md allows each of these, but they could hurt a user.
- **Undecided can take minutes, and a caller has no limit on time.** Comparing the sum of the roots of the first 3,000 primes with the same sum in reverse takes 90 s in either kind of pool, and is undecided. With 1,000 primes, a simplifying pool says equal in 0.3 s, and an ordinary one gives up after 29 s.
- **The claims about the values from simplifying and showing say nothing about a pool that holds an irrational root.** In a scratch copy, I made `Simplifier.value` return 7 whenever its first root was √2, and its claim was still proved. README.md now says plainly that this case is argued and tested.
- **Equal is remembered in one order only.** Once √2 + √3 has been found equal to √(5 + √24), it stays so at a limit of 1 bit. With the arguments swapped, it's undecided there.
- **A part that's too large spoils what cancels it.** With t as the sum of the roots of the first 20 primes, neither (1/t)·t = 1 nor √(t·t) = t is decided in a simplifying pool.
- **Some texts make poor labels.** The negation of a part that's later found to be zero shows as `-0`. In one pool, √(5 + √24) simplified to `√3*(3 + √6)/3`, where a user would expect `√2 + √3`.

### What I tried
All of it went through the public calls, from programs that aren't committed.
- 108,000 random constructions in both kinds of pool, against 9,000-bit arithmetic in Python. They had disguised zeros, near misses, integers at the edges of a word and of a float, and limits that changed between questions. Every sign, order, refusal, float and fraction that was decided agreed, and every text read back as its number.
- 430,000 known identities among up to nine related and nested roots, multiplied and added in random orders. Each was found to be its fraction.
- 145,000 powers of small differences such as √(n + 1) - √n, at limits from 64 to 20,000 bits. None was taken for zero.
- Long runs: 200,000 steps round an octagon, a walk that never closes, Archimedes' polygons, Theodorus' spiral, Newton's method, the arithmetic-geometric mean and the logistic map.
- Inverses and roots of sums of 8 to 3,000 roots, limits of 1 and 2^40 bits, and showing an integer of 3,000,000 digits and numbers with 500,000 shared parts.
