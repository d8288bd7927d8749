// Checks that two constructions don't slow each other down in one simplifying pool.

import ../bench/mixing

fn main() -> u8 {
  if mixing.answers_all() { 0 } else { 1 }
}
