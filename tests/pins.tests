// Pinning a spelling that no name in either sequence has changes nothing.

import renamediff { Comparison }
import ./additions

fn are_same(one: Comparison, other: Comparison) -> Bool {
  (one.pairs, one.renames, one.edits, one.breaks, one.folded_table())
    == (other.pairs, other.renames, other.edits, other.breaks, other.folded_table())
}

const unused_pins: List<List<Text>> = [["%in"], ["%in", "%out"], ["%in", "%out", "%sp"], ["load"]]

test "unused pins change nothing where code repeats" {
  addition = additions.among_copies(1)
  plain = addition.compare(:adding_globals)
  for pinned in unused_pins {
    expect are_same(addition.compare(:adding_globals, pinned), plain)
  }
}

test "nor does one beside a pin that's used" {
  addition = additions.among_copies(1)
  alone = addition.compare(:adding_globals, ["%1"])
  expect are_same(addition.compare(:adding_globals, ["%1", "%in"]), alone)
}
