// Times the package on large questions. It exits with 1 if any answer isn't the known one.

import ./questions
import ./showing
import ./simplifying

fn main() -> u8 {
  if questions.answers_all() and simplifying.answers_all() and showing.answers_all() {
    0
  } else {
    1
  }
}
