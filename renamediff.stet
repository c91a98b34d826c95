// Compares two token sequences while allowing a consistent one-to-one renaming of their names, and
// reports the renaming apart from the real changes.

pub module

import ./src/token

pub type Token = token.Token
