# Notes

## Rules that must always hold
1. When I'm told less or greater, it's true, however close the two numbers are.
2. Two numbers are called equal only when the separation bound proves it. Exact identities, such as `x - x = 0`, may be applied first, and simplifying counts as one.
3. If the precision limit is reached, I'm told undecided, and never given a guess.
4. If the limit is high enough, I get an answer: equal numbers are found equal.
5. Dividing by zero is reported at the division, however the zero was disguised, and the root of a negative number is refused. Neither ever gives me a number.
6. A part that I use many times is stored once and counted once, so sharing never blows up, even in a number's text.
7. Simplifying never changes a value, and never guesses: a fraction that I'm given is the number's exact value, and a number that's called irrational is so.
8. With a high enough limit, every number whose value is a fraction is found to be that fraction, unless that takes arithmetic through more than 40,000 roots at once, as a sum of that many independent roots does. That may be undecided at any limit. Nesting alone doesn't count.
9. A simplifying pool never contradicts an ordinary one.
10. A number's text, read as README.md says, has exactly the number's value.
11. Showing a number changes no later answer.
12. Outside a web page, no depth of nesting and no limit overflows the stack.
13. Giving up on a number never costs me an answer about one of its parts, so long as my questions are about just those two.
14. At the default limit, a question gets its answer or undecided in under 1 GB beyond the pool's own parts.
15. Two constructions that share only constants take at most a few times as long in one simplifying pool as in two, in whatever order I ask about them.

## Other rules
- A pool remembers the zeros that it has proved. So zero or equal keeps that answer at any limit, and a question that was undecided may be decided later at the same limit. Any other sign or order is worked out again each time. It's never contradicted, but may become undecided, as under a lower limit.
- The root of a number that's exactly zero is 0, however the zero was disguised, and zero divided by zero is a division by zero.
- A refused division or root leaves the pool and its numbers usable.
- `to_float` gives an infinity for a value beyond a float's range, and may give either neighbor of a value that's almost halfway between two floats. So equal numbers, or one number that's asked about twice, can get different floats.
- A number's fraction has a positive denominator, and zero is 0/1.
- A simplified number belongs to the same pool, and the original stays usable.
- Only a number's own roots count in simplifying it, and not the pool's others. Where several would do, as any two of √2, √3 and √6 would, it isn't promised which stay. So two equal numbers may simplify to different expressions, unless they're fractions.
- A question about a construction's latest step usually works out only the new parts. Simplifying doesn't redo the earlier steps of one whose values stay simple.
- The limit on terms counts work, and is the same for a sign or a float as for a fraction. So a long run of steps on large integers can be undecided though each fits the limit, as 100,000 rotations by a 3-4-5 angle are. But a part that an earlier, answered question needed counts against that question. So a simplifying pool that put off those steps' simplifying, while it answered their signs, does it all when it's needed, however long that takes.
- A number that was given up on as too large to simplify stays so until `set_max_bits` is called, unless its sign is found to be zero. If one part was too large by itself, a zero among the parts that weren't finished does that too. What was built on the number stays too large with it, even if the large part cancels.
- For rule 14, the pool's own parts include what answers leave in it: simplified numbers, the roots that were found for them, and the latest form. An estimate of a plain fraction isn't held, and a term that several forms share may count for each. `show` takes memory in step with the number's parts.
- For rule 15, a small shared part such as 2 - √2 counts as a constant too, once the constructions have some hundreds of parts.
- A number's text can change once one of its parts is found to be zero, and can depend on the order in which the pool met its parts. Its brackets go by the operations, and not by the operands' values, so `√2 - (0 + √3)` keeps them.
