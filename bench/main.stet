// Times the package on large questions. It exits with 1 if any answer isn't the known one.

import ./depth
import ./footprint
import ./mixing
import ./questions
import ./racing
import ./showing
import ./simplifying

fn main() -> u8 {
  // The first two read the peak memory of the whole process.
  results = [
    footprint.answers_all(),
    racing.answers_all(),
    mixing.answers_all(),
    questions.answers_all(),
    simplifying.answers_all(),
    showing.answers_all(),
    depth.answers_all(),
  ]

  if results.has(false) { 1 } else { 0 }
}
