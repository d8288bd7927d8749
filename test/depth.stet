// Checks the benchmark's answers about numbers that are deeper than the stack.

import ../bench/depth

fn main() -> u8 {
  if depth.answers_all() { 0 } else { 1 }
}
