// Adds a block, and changes the lines after it so often that no long stretch is left as it was.

import ../tests/additions { among_lines, block_first, check }
import ../tests/dumps

fn main() {
  check("a flag on every line", 3, seed => block_first(seed, 1000, 500).flagged(1))
  check("a new operand", 3, seed => block_first(seed, 1000, 100).flagged(3, ", %xN"))
  check("no line breaks", 3, seed => block_first(seed, 1000, 100).flagged(5).on_one_line())
  check("numbered too", 3, seed => block_first(seed, 1000, 100).flagged(5).numbered())
  check("added lines", 3, seed => among_lines(seed, 1000, 100, 5))
  dumps.check(:source_lines, 1, kept: 1000, added: 10)
}
