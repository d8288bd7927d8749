// Times the package on large questions. It exits with 1 if any answer isn't the known one.

import ./depth
import ./footprint
import ./questions
import ./showing
import ./simplifying

fn main() -> u8 {
  results = [
    footprint.answers_all(),  // It comes first, since it reads the peak of the whole process.
    questions.answers_all(),
    simplifying.answers_all(),
    showing.answers_all(),
    depth.answers_all(),
  ]

  if results.has(false) { 1 } else { 0 }
}
