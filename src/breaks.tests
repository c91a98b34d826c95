import ./edits
import ./helpers { links_of, words }

// The breaks in one edit that replaces everything. Only `pin` has a counterpart.
fn breaks_in(removed: Str, added: Str, links: [(Int, Int)]) -> List<(Size, Size)> {
  (before, after, renaming) = (words(removed), words(added), Renaming.new(["pin"]))
  changes = edits.find(before, after, renaming, [])
  outcome = Outcome { before, after, pinned: ["pin"], renaming, pairs: [], edits: changes }
  find(outcome, links_of(links), Kept { names: Map(), scopes: Set() })
    .map(place => (place.before_index, place.after_index))
}

test "in the middle of an edit, the alignment says which names line up" {
  expect breaks_in("X pin a + Y", "Z W b pin c", [(1, 2), (2, 3), (3, 4)]) == [(1, 2), (2, 3)]
  expect breaks_in("X pin a + Y", "Z W b pin c", []) == []
}

test "at the ends of an edit, names line up though the alignment doesn't link them" {
  expect breaks_in("pin X a", "b Y Z pin", []) == [(0, 0), (2, 3)]
  expect breaks_in("pin", "a b", []) == [(0, 0)]
  expect breaks_in("pin X", "a b c", [(0, 1)]) == [(0, 1)]
  expect breaks_in("a", "b pin", []) == [(0, 1)]
}

test "two names that are both free don't break any pattern" {
  expect breaks_in("a pin", "b c", []) == [(1, 1)]
}

test "a name that an edit leaves as it was isn't a break, though the alignment missed it" {
  expect breaks_in("pin pin", "a pin", [(1, 0)]) == [(0, 0)]
  expect breaks_in("pin pin pin", "a pin b", [(1, 0)]) == [(0, 0), (2, 2)]
}
