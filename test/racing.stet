// Checks that a simplifying pool keeps up with an ordinary one, on the benchmark's close questions.

import ../bench/racing

fn main() -> u8 {
  if racing.answers_all() { 0 } else { 1 }
}
