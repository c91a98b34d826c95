import ./cases
import ./functions

test "drawn cases keep every rule" (seed: u32) {
  kinds = each(cases.Names.all)
  for max_size in [6, 25, 100] { expect check(cases.draw(seed, max_size, kinds)) succeeds }
}

test "one stray use is one break, however few uses its name has" (seed: u32) {
  kinds = each(cases.Names.all)
  for max_size in [6, 25, 100] {
    expect check_stray_use(cases.draw_stray_use(seed, max_size, kinds)) succeeds
  }
}

test "one added or removed line is never torn" (seed: u32) {
  kinds = each(cases.Names.all)
  for max_size in [6, 25, 100] {
    expect check_one_line(cases.draw_one_line(seed, max_size, kinds)) succeeds
  }
}

test "names that face each other once a line is mended are linked" {
  expect check(cases.draw(66_551, 25)) succeeds
}

test "files of functions keep every rule" (
  seed: u32,
  naming: functions.Naming,
  pins_argument: Bool,
) {
  (case, _) =
    functions.generate(functions.Recipe { functions: 8, percent: 40, naming, templates: 3 }, seed)
  pinned: List<Text> = if pins_argument { ["%0"] } else { [] }
  expect check(Case { ..case, pinned }) succeeds
}

test "two locals whose scopes have no partners aren't counted on to be trimmed" {
  (empty, before_x, after_x) = (Token.fixed(""), Token.local("x", 7), Token.local("x", 1))
  expect check(Case {
    before: [:fixed("\n"), empty, before_x],
    after: [after_x, empty, :local("\n", 0), empty, empty, before_x, :name("\n"), after_x],
    pinned: ["x"],
  }) succeeds
}

test "pinned locals that stand in each other's place aren't lost in an edit" {
  expect check(cases.draw(733_924, 25, :with_locals)) succeeds
}

test "names that face each other once an edit is trimmed are linked" {
  expect check(cases.draw(584, 200, :with_locals)) succeeds
}
