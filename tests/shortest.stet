// Works out the fewest changes that any comparison could report, by trying every renaming. It's far
// too slow for more than a few names.

import renamediff { Token }
import ./cases { Case }

// Counts the tokens that are removed or added, and the names that replace other names.
pub fn distance(case: Case) -> Int {
  tokens = Set.of(case.before + case.after).keys()
  names = tokens.filter(token => token is :name(name) and not case.pinned.has(name))
  distances = orders_of(names).map(order => {
    renamed = case.before.map(token => if names.find(token) is some(i) { order[i] } else { token })
    edit_distance(renamed, case.after)
  })

  distances.min() else panic("even no names have one order")
}

fn orders_of(names: [Token]) -> List<List<Token>> {
  var orders: List<List<Token>> = [[]]
  for count, name in names {
    orders = orders.flat_map(order => {
      List.filled_by(count + 1, at => order[..at] + [name] + order[at..])
    })
  }

  orders
}

fn edit_distance(before: [Token], after: [Token]) -> Int {
  var best = List.filled_by(before.size + 1, i => List.filled_by(after.size + 1, j => i + j))
  for i, x in before {
    for j, y in after {
      replacing = if x == y { 0 } else if x is :name(_) and y is :name(_) { 1 } else { 2 }
      best[i + 1][j + 1] = min(best[i][j] + replacing, min(best[i][j + 1], best[i + 1][j]) + 1)
    }
  }

  best[before.size][after.size]
}
