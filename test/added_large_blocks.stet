// The same as added_blocks.stet, with too many lines to try each against all of the others.

import ../tests/additions { among_lines, block_first, check }

fn main() {
  check("a flag on every fifth line", 1, seed => block_first(seed, 20_000, 100).flagged(5))
  check("a flag on every line", 1, seed => block_first(seed, 6000, 3000).flagged(1))
  check("added lines", 1, seed => among_lines(seed, 6000, 3000, 10))
}
