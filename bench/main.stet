// Times the package on large questions. It exits with 1 if any answer isn't the known one.

import ./questions

fn main() -> u8 {
  if questions.answers_all() { 0 } else { 1 }
}
