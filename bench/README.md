# Benchmarks
Build them with `stet build bench/main.stet -o tmp/bench`, and run `tmp/bench`. Each script in test/ runs the benchmark that has its name, and slow/ has the cases that are too large for the gate.

These times are from one core of a Xeon server.

| Question | Time |
|-|-:|
| Build a nested root and compare it with a neighbor | 0.6 µs |
| Prove an equality with two roots | 7 µs |
| Check Gauss's formula for the 17-gon | 0.1 ms |
| Close a hexagon that's six constructions deep | 30 ms |
| Find a difference of 2^-1,000,000 | 0.1 s |
| Prove an equality that's 1,000,000 sums deep | 0.7 s |
| Give up at the default limit, on 20 nested roots | 1.5 s |
| Close a 17-gon step by step, in a simplifying pool | 1 ms |
| Take 10,000 steps round an octagon there, with a comparison at each | 0.3 s |
| Find two sums of 1,000 roots equal there | 0.4 s |
| Find 40,000 signs of a turning point there, against 1.8 s in an ordinary pool | 4.7 s |
| Mix 10,000 of those signs with 1,000 laps of an octagon there, against 0.35 s in two pools | 0.4 s |
| Simplify a sum that's 1,000,000 deep | 1.3 s |
| Give up on simplifying a product with 2^30 terms | 0.9 s |
| Build and show a sum that's 1,000,000 deep | 0.9 s |
