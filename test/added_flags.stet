// Many draws of one case like those in added_blocks.stet. Together they'd take over a minute.

import ../tests/additions { block_first, check }

fn main() {
  check("a flag on every fifth line", 50, seed => block_first(seed, 1000, 100).flagged(5))
}
