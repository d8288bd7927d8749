// Checks two constructions in one simplifying pool, at sizes that are too slow for the gate.

import ../bench/mixing

fn main() -> u8 {
  if mixing.answers_long_goes() { 0 } else { 1 }
}
