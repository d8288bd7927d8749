// Checks the memory of the benchmark's questions that could take gigabytes.

import ../bench/footprint

fn main() -> u8 {
  if footprint.answers_all() { 0 } else { 1 }
}
