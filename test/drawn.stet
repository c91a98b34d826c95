// Runs half of the cases in slow/drawn.stet, which takes over a minute.

import ../tests/rules

fn main() { rules.check_many(:globals, percent: 50) }
