import ./cases

test "drawn cases keep every rule" (seed: u32) {
  for max_size in [6, 25, 100] { expect check(cases.draw(seed, max_size)) succeeds }
}
