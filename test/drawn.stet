// Checks every rule on many drawn cases. drawn_rest.stet has the other half, so that neither takes
// a minute.

import ../tests/rules

fn main() { rules.check_many(:globals, to_percent: 50) }
