// Checks the benchmark's answers about simplifying, which take long constructions or the whole
// default limit.

import ../bench/simplifying

fn main() -> u8 {
  if simplifying.answers_all() { 0 } else { 1 }
}
