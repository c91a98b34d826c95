// Works out the fewest changes that any comparison could report, by trying every choice of tokens
// to keep. It's far too slow for more than a few tokens.

import renamediff { Edit, Token }
import ./cases { Case }
import ./measure

// Counts the tokens that are removed or added, the names that replace other names, and the torn
// edits.
pub fn distance(case: Case) -> Int { distance_after(case, []) }

// The distance between what follows the last of the pairs of indexes that are `kept`.
fn distance_after(case: Case, kept: [(Int, Int)]) -> Int {
  (i, j) = kept.last().map(last => (last.0 + 1, last.1 + 1)) else (0, 0)
  var best = edit_size(case, i, j, case.before.size, case.after.size)
  for next_i in i..case.before.size {
    for next_j in j..case.after.size {
      if not can_keep(case, kept, case.before[next_i], case.after[next_j]) { continue }

      // allow(may-not-terminate): Each call keeps a later token of `before`, which has only a few.
      rest = distance_after(case, kept + [(next_i, next_j)])
      best = min(best, edit_size(case, i, j, next_i, next_j) + rest)
    }
  }

  best
}

// Whether one renaming can keep those pairs, and turn `from` into `to` as well.
fn can_keep(case: Case, kept: [(Int, Int)], from: Token, to: Token) -> Bool {
  is_possible = match (from, to) {
    (:name(one), :name(other)) | (:local(one, _), :local(other, _)) => {
      one == other or not (case.pinned.has(one) or case.pinned.has(other))
    }
    else => from == to
  }

  is_possible and kept.all(((i, j)) => {
    (case.before[i] == from) == (case.after[j] == to)
      and (case.before[i].scope() == from.scope()) == (case.after[j].scope() == to.scope())
  })
}

fn edit_size(
  case: Case,
  before_index: Int,
  after_index: Int,
  before_end: Int,
  after_end: Int,
) -> Int {
  (removed, added) = (case.before[before_index..before_end], case.after[after_index..after_end])
  replaced = min(removed.count(token => token.is_name()), added.count(token => token.is_name()))
  change = Edit { before_index, after_index, removed, added }
  measure.size_of(change, case.before, case.after) - replaced
}
