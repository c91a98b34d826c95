// Hashes that are the same on every run, so that the search's answers are too.

// Any odd number with well-mixed bits would do.
pub const multiplier: u64 = 0x9e37_79b9_7f4a_7c15

// Adds a value to a hash. The result's top bits are the best mixed.
pub fn mix(hash: u64, value: i128) -> u64 {
  (((hash +% 1) *% multiplier).rotate_left(29) +% u64.wrap(value)) *% multiplier
}
