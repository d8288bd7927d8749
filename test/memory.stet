// Checks the memory of the benchmark's questions that could take gigabytes.

import ../bench/memory

fn main() -> u8 {
  if memory.answers_all() { 0 } else { 1 }
}
