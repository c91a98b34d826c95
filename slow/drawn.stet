// Checks every rule on many drawn cases.

import ../tests/rules

fn main() { rules.check_many(:globals) }
