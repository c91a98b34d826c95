// Works out the fewest changes that any comparison could report, by trying every renaming. It's far
// too slow for more than a few names.

import renamediff { Edit, Token }
import ./cases { Case }
import ./measure

// Counts the tokens that are removed or added, the names that replace other names, and the torn
// edits.
pub fn distance(case: Case) -> Int {
  tokens = Set.of(case.before + case.after).keys()
  names = tokens.filter(token => token is :name(name) and not case.pinned.has(name))
  distances = orders_of(names).map(order => {
    renamed = case.before.map(token => if names.find(token) is some(i) { order[i] } else { token })
    edit_distance(case, renamed)
  })

  distances.min() else panic("even no names have one order")
}

fn orders_of(names: [Token]) -> List<List<Token>> {
  var orders: List<List<Token>> = [[]]
  for count, name in names {
    orders = orders.flat_map(order => {
      List.filled_by(count + 1, at => order[..at] + [name] + order[at..])
    })
  }

  orders
}

// `best[i][j]` is the distance between what's left from those indexes, if an edit may start there.
fn edit_distance(case: Case, renamed: [Token]) -> Int {
  (before, after) = (case.before, case.after)
  var best = List.filled(before.size + 1, List.filled(after.size + 1, 0))
  for i in reverse 0..before.size + 1 {
    for j in reverse 0..after.size + 1 {
      best[i][j] = edit_size(case, i, j, before.size, after.size)
      for kept_i in i..before.size {
        for kept_j in j..after.size {
          if renamed[kept_i] != after[kept_j] { continue }
          size = edit_size(case, i, j, kept_i, kept_j)
          best[i][j] = min(best[i][j], size + best[kept_i + 1][kept_j + 1])
        }
      }
    }
  }

  best[0][0]
}

fn edit_size(
  case: Case,
  before_index: Int,
  after_index: Int,
  before_end: Int,
  after_end: Int,
) -> Int {
  (removed, added) = (case.before[before_index..before_end], case.after[after_index..after_end])
  replaced = min(removed.count(token => token is :name(_)), added.count(token => token is :name(_)))
  change = Edit { before_index, after_index, removed, added }
  measure.size_of(change, case.before, case.after) - replaced
}
