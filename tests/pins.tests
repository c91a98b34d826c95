// Pinning a spelling that no name in either sequence has changes nothing.

import renamediff { Comparison, compare }
import ./additions
import ./cases

fn are_same(one: Comparison, other: Comparison) -> Bool {
  (one.pairs, one.renames, one.edits, one.breaks, one.folded_table())
    == (other.pairs, other.renames, other.edits, other.breaks, other.folded_table())
}

const unused_pins: List<List<Text>> = [["%in"], ["%in", "%out"], ["%in", "%out", "%sp"], ["load"]]

test "unused pins change nothing where code repeats" {
  addition = additions.among_copies(1)
  plain = addition.compare(:adding_globals)
  for pinned in unused_pins {
    expect are_same(addition.compare(:adding_globals, pinned), plain)
  }
}

test "nor does one beside a pin that's used" {
  addition = additions.among_copies(1)
  alone = addition.compare(:adding_globals, ["%1"])
  expect are_same(addition.compare(:adding_globals, ["%1", "%in"]), alone)
}

test "nor does any on a drawn case, even if a fixed token is spelled like it" (seed: u32) {
  check_unused_pins(cases.draw(seed, each(6, 25), each(cases.Names.all)))
}

test "nor on one that's too long for an exact diff" {
  check_unused_pins(cases.draw(each(0..20), 1500, each(cases.Names.all)))
}

fn check_unused_pins(case: cases.Case) {
  tokens = case.before + case.after
  names = Set.of(tokens.filter(token => token.is_name()).map(token => "{token.spelling()}"))
  unused =
    (["in", "out"] + tokens.map(token => "{token.spelling()}")).filter(pin => not names.has(pin))
  expect are_same(
    compare(case.before, case.after, unused + case.pinned),
    compare(case.before, case.after, case.pinned.filter(pin => names.has(pin))),
  )
}
