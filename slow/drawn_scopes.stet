// Checks every rule on many drawn cases whose scopes are interleaved.

import ../tests/rules

fn main() { rules.check_many(:with_locals) }
