// Adds lines before others that are numbered, so that a fixed token changes in each.

import ../tests/additions { block_first, check }
import ../tests/dumps

fn main() {
  check("one before 300", 50, seed => block_first(seed, 300, 1).numbered())
  check("one before 10,000", 1, seed => block_first(seed, 10_000, 1).numbered())
  check("2,000 before 10,000", 1, seed => block_first(seed, 10_000, 2000).numbered())
  check("numbers at the end", 10, seed => block_first(seed, 1000, 3).numbered("L ; line N"))
  check("numbered labels", 10, seed => block_first(seed, 1000, 50).numbered("iN: L"))
  dumps.check(:numbered_instructions, 10, kept: 100, added: 1)
}
