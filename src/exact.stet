// Recognizes sequences that differ only by a renaming. They need no search, so the promise that
// they have no edits doesn't depend on one.

import ./renaming { Renaming }
import ./token { Token }

// Whether only unpinned names differ, and the tokens repeat in the same pattern in both sequences.
pub spec fn differ_only_by_renaming(before: [Token], after: [Token], pinned: [Text]) -> Bool {
  before.size == after.size
    and (every i in 0..before.size {
      before[i] == after[i] or (is_renamable(before[i], pinned) and is_renamable(after[i], pinned))
    })
    and every i in 0..before.size {
      every j in 0..before.size { (before[i] == before[j]) == (after[i] == after[j]) }
    }
}

spec fn is_renamable(token: Token, pinned: [Text]) -> Bool {
  token is :name(name) and not pinned.has(name)
}

// Returns a renaming that turns `before` into `after` by itself, if there is one.
pub fn find_renaming(before: [Token], after: [Token], pinned: [Text]) -> Renaming? {
  claim if differ_only_by_renaming(before, after, pinned) { result is not none }
  claim if result is some(found) { found.renamed(before) == after and found.pins(pinned) }

  if before.size != after.size { return none }

  var renaming = Renaming.new(pinned)
  for i, token in before {
    invariant renaming.pins(pinned)
    invariant every j in 0..i { renaming.new_token(before[j]) == after[j] }
    invariant every j in 0..i {
      if before[j].is_name() { renaming.is_settled(before[j]) }
    }

    invariant every name: Token {
      if renaming.is_settled(name) {
        any j in 0..i { before[j] == name }
      }
    }

    renaming.settle(token, after[i])
    if renaming.new_token(token) != after[i] { return none }
  }

  renaming
}
