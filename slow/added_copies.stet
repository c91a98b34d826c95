// Adds to code that repeats, for many orders of the copies.

import ../tests/additions { among_copies, check, more_copies }

fn main() {
  check("three additions", 200, seed => among_copies(seed))
  check("a large addition", 3, seed => among_copies(seed, copies: 300, extra: 10))
  check("more long copies", 20, seed => more_copies(seed, copies: 50, added: 8, lines: 100))
}
