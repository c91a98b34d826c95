// Runs a quarter of the cases in slow/drawn_scopes.stet, which takes over a minute.

import ../tests/rules

fn main() { rules.check_many(:with_locals, to_percent: 25) }
