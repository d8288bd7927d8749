// Checks the benchmark's texts, which are of very deep or heavily shared numbers.

import ../bench/showing

fn main() -> u8 {
  if showing.answers_all() { 0 } else { 1 }
}
