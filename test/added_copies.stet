// Adds to code that repeats. slow/added_copies.stet tries more orders.

import ../tests/additions { among_copies, among_negations, check, more_copies }

fn main() {
  // Few orders mislead a diff, and these include some that do.
  check("three additions", 8, draw => among_copies(13 + draw))
  check("more short copies", 20, seed => more_copies(seed, copies: 50, added: 8, lines: 10))
  check("more long copies", 2, seed => more_copies(seed, copies: 50, added: 8, lines: 100))
  check("calls among negations", 1, _ => among_negations(3000, 10))
}
