import ./cases

test "drawn cases keep every rule" (seed: u32) {
  kinds = each(cases.Names.all)
  for max_size in [6, 25, 100] { expect check(cases.draw(seed, max_size, kinds)) succeeds }
}

test "one stray use is one break, however few uses its name has" (seed: u32) {
  kinds = each(cases.Names.all)
  for max_size in [6, 25, 100] {
    expect check_stray_use(cases.draw_stray_use(seed, max_size, kinds)) succeeds
  }
}

test "one added or removed line is never torn" (seed: u32) {
  kinds = each(cases.Names.all)
  for max_size in [6, 25, 100] {
    expect check_one_line(cases.draw_one_line(seed, max_size, kinds)) succeeds
  }
}

test "names that face each other once a line is mended are linked" {
  expect check(cases.draw(66_551, 25)) succeeds
}
