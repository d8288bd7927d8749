// Checks the benchmark's answers, which take a million nodes or the whole default precision.

import ../bench/questions

fn main() -> u8 {
  if questions.answers_all() { 0 } else { 1 }
}
