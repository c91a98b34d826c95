// Recognizes sequences that differ only by a renaming. They need no search, so the promise that
// they have no edits doesn't depend on one.

import ./renaming { Renaming }
import ./token { Token }

// Whether only unpinned spellings and scope numbers differ, and both the tokens and their scopes
// repeat in the same pattern in the two sequences.
pub spec fn differ_only_by_renaming(before: [Token], after: [Token], pinned: [Text]) -> Bool {
  before.size == after.size
    and (every i in 0..before.size { may_stand_for(before[i], after[i], pinned) })
    and every i in 0..before.size {
      every j in 0..before.size {
        (before[i] == before[j]) == (after[i] == after[j])
          and (before[i].scope() == before[j].scope()) == (after[i].scope() == after[j].scope())
      }
    }
}

spec fn may_stand_for(one: Token, other: Token, pinned: [Text]) -> Bool {
  are_unpinned = not pinned.has(one.spelling()) and not pinned.has(other.spelling())
  (one is :name(_)) == (other is :name(_))
    and (one is :local(_, _)) == (other is :local(_, _))
    and (one.spelling() == other.spelling() or (one is not :fixed(_) and are_unpinned))
}

// Returns a renaming that turns `before` into `after` by itself, if there is one.
pub fn find_renaming(before: [Token], after: [Token], pinned: [Text]) -> Renaming? {
  claim if differ_only_by_renaming(before, after, pinned) { result is not none }
  claim if result is some(found) { found.renamed(before) == after and found.pins(pinned) }

  if before.size != after.size { return none }

  var renaming = Renaming.new(pinned)
  for i, token in before {
    invariant renaming.pins(pinned)
    invariant every j in 0..i { renaming.new_token(before[j]) == after[j] }
    invariant every j in 0..i {
      if before[j].is_name() { renaming.is_settled(before[j]) }
    }

    invariant every name: Token {
      if renaming.is_settled(name) {
        any j in 0..i { before[j] == name }
      }
    }

    invariant every scope: Int {
      if renaming.has_partner(scope) {
        any j in 0..i { before[j].scope() == scope }
      }
    }

    invariant every j in 0..i {
      if before[j] is :local(_, scope) { renaming.has_partner(scope) }
    }

    renaming.settle(token, after[i])
    if renaming.new_token(token) != after[i] { return none }
  }

  renaming
}
