// Runs the half of the cases with globals alone that drawn.stet doesn't.

import ../tests/rules

fn main() { rules.check_many(:globals, from_percent: 50) }
