# Notes

## Open questions
- SPEC.md says that two numbers are equal only when the separation bound proves it. Exact identities, such as `x - x = 0`, `√x · √x = x` and arithmetic on small fractions, are applied as a number is built, so the bound is given the simplified difference, which may be plain 0. Is that allowed? We took it that it is, since otherwise a complicated number could be undecided against itself.
- SPEC.md doesn't say when a division by zero is reported. We report it at the division, so that every number that exists has a value. A divisor whose sign is undecided is refused too, with its own failure.
- SPEC.md doesn't mention the square root of a negative number. We refuse it in the same way.
- SPEC.md gives no precision limit. The caller chooses one, and the default is 2^20 bits.
- SPEC.md doesn't say how long a run of questions may take. The bound is worked out afresh for each number that looks like zero, so checking an equality at each of 10,000 steps of one construction takes about 6 s, and twice the steps take four times as long. Is that acceptable? We took it that it is. The alternative is to keep each part's factors, which costs memory for every part.
- SPEC.md doesn't say whether input may be hostile. We took it that it isn't. The hash is fixed, so 50,000 integers that were chosen to collide take 4 s to add, and a number could be made to pass as another pool's. The alternative is a seed that the caller gives each pool.

## Rules that must always hold
1. When I'm told less or greater, it's true, however close the two numbers are.
2. Two numbers are called equal only when the separation bound proves it.
3. If the precision limit is reached, I'm told undecided, and never given a guess.
4. If the limit is high enough, I get an answer: equal numbers are found equal.
5. Dividing by zero is reported, however the zero was disguised, and so is the root of a negative number. Neither ever gives me a number.
6. A part that I use many times is stored once and counted once, so sharing never blows up.

## Other rules
- The precision limit applies on both sides of the point. If floats don't settle a question, and it involves a value of more than about 2^max_bits, it's undecided.
- The limit bounds the size of each value, and not the time, which also grows with the number of parts.
- A pool remembers the zeros that it has proved. So a question that was undecided may be decided later at the same limit, and one that was answered zero or equal keeps that answer at any limit.
- Any other sign or order is worked out again each time. It's never contradicted, but may become undecided, as under a lower limit.
- A question that was undecided may stay so after one of its parts is proved zero, since its estimate is kept. `set_max_bits` drops the estimates, even if the limit is the same.
- The root of a number that's exactly zero is 0, however the zero was disguised. Zero divided by zero is a division by zero.
- A refused division or root leaves the pool and its numbers usable.
- Numbers have no `==`, since it would compare how they were built and not their values.
- `to_float` gives an infinity for a value beyond a float's range.
- `to_float` may give either neighbor of a value that's almost halfway between two floats. So equal numbers, or one number that's asked about twice, can get different floats.
