# Reviews

## 2027-01-07, at 6363311
I found two bugs, and no wrong answer.

### Bugs
**1. A simplifying pool takes minutes and gigabytes for signs that an ordinary one gives in seconds.** This turns a point by the 3-4-5 angle again and again, at the default limit, and asks each time which side of the y axis it's on:

```stet
var pool = Pool.new(simplifying: true)
(c, s) = (pool.fraction(3, 5), pool.fraction(4, 5))
var x = pool.integer(1), y = pool.integer(0)
for _ in 0..steps {
  (x, y) = (pool.sub(pool.mul(x, c), pool.mul(y, s)), pool.add(pool.mul(x, s), pool.mul(y, c)))
  _ = pool.sign(x)
}
```

| Steps | Ordinary pool | Simplifying pool |
|-:|-|-|
| 10,000 | 0.2 s, 56 MB | 3 s, 270 MB |
| 20,000 | 0.5 s, 83 MB | 18 s, 530 MB |
| 40,000 | 1.5 s, 100 MB | 128 s, 1.5 GB |
| 100,000 | 11 s, 140 MB | stopped after 400 s, near step 60,000, at 3.1 GB |

It should take seconds, since no x is zero, and the ordinary pool finds the same signs that quickly. NOTES.md names these 100,000 rotations as too much to simplify, and says that such a number is handled as in an ordinary pool, after "seconds and less than 1 GB". That does happen if only the last sign is asked for: 11 s and 220 MB.

**2. With a raised limit, simplifying deeply nested roots overflows the stack.**

```stet
var pool = Pool.new()
var x = pool.integer(0)
for _ in 0..60_000 { x = pool.sqrt(pool.add(x, pool.integer(2))) }
y = pool.sqrt(pool.add(x, pool.integer(1)))
_ = pool.to_fraction(y)  // :undecided
pool.set_max_bits(1 << 24)
_ = pool.to_fraction(y)  // panics
```

The second answer should be `:irrational`, as it is for 55,000 roots, or else `:undecided`. README.md says to retry in this way, and NOTES.md says that simplifying "works at any depth", and that the cap on roots keeps them from overflowing the stack. Instead the program ends with code 101 and `stopped: Depth … The recursion is too deep`. So do `simplify(y)`, and comparing y with (y + 1) - 1 in a simplifying pool at that limit. At limits of 2^20, 2^22 and 2^23, nearly as many roots as the cap allows were fine.

### For the owner to decide
README.md or NOTES.md allows each of these, but they could hurt a user.
- **Undecided can take minutes, and a caller has no limit on time.** Comparing the sum of the roots of the first 3,000 primes with the same sum in reverse takes 90 s in either kind of pool, and is undecided. With 1,000 primes, a simplifying pool says equal in 0.3 s, and an ordinary one gives up after 29 s.
- **The claims about the values from simplifying and showing say nothing about a pool that holds an irrational root.** In a scratch copy, I made `Simplifier.value` return 7 whenever its first root was √2, and its claim was still proved. README.md now says plainly that this case is argued and tested.
- **Equal is remembered in one order only.** Once √2 + √3 has been found equal to √(5 + √24), it stays so at a limit of 1 bit. With the arguments swapped, it's undecided there.
- **A part that's too large spoils what cancels it.** With t as the sum of the roots of the first 20 primes, neither (1/t)·t = 1 nor √(t·t) = t is decided in a simplifying pool.
- **Some texts make poor labels.** The negation of a part that's later found to be zero shows as `-0`. In one pool, √(5 + √24) simplified to `√3*(3 + √6)/3`, where a user would expect `√2 + √3`.

### What I tried
All of it went through the public calls, from programs that aren't committed.
- 108,000 random constructions in both kinds of pool, against 9,000-bit arithmetic in Python. They had disguised zeros, near misses, integers at the edges of a word and of a float, and limits that changed between questions. Every sign, order, refusal, float and fraction that was decided agreed, and every text read back as its number.
- 430,000 known identities among up to nine related and nested roots, multiplied and added in random orders. Each was found to be its fraction.
- 145,000 powers of small differences such as √(n + 1) - √n, at limits from 64 to 20,000 bits. None was taken for zero.
- Long runs: 200,000 steps round an octagon, a walk that never closes, Archimedes' polygons, Theodorus' spiral, Newton's method, the arithmetic-geometric mean and the logistic map.
- Inverses and roots of sums of 8 to 3,000 roots, limits of 1 and 2^40 bits, and showing an integer of 3,000,000 digits and numbers with 500,000 shared parts.
