import ./helpers { links_of, many_runs }

fn smaller(one: u8, other: u8) -> u32 { min(one, other) }

fn most_worth(before: [u8], after: [u8]) -> Int {
  var best = List.filled(before.size + 1, List.filled(after.size + 1, 0))
  for i, x in before {
    for j, y in after {
      best[i + 1][j + 1] = max(best[i][j] + min(x, y), max(best[i][j + 1], best[i + 1][j]))
    }
  }

  best[before.size][after.size]
}

test "a wide band has the best of all alignments" (before: [u8], after: [u8]) {
  expect best_links(before, after, [], after.size, smaller).worth == most_worth(before, after)
}

test "in any band, the links are worth what it says" (before: [u8], after: [u8]) {
  best = best_links(before, after, [], each(0, 1, 3, 1000), smaller)
  expect best.worth == best.links.sum(link => Int(min(before[link.before], after[link.after])))
}

test "a narrow band follows its guide" {
  before: List<u8> = [9, 0, 0, 0, 0, 0]
  after = before.reversed()
  expect best_links(before, after, [], 1, smaller).links == []
  expect best_links(before, after, links_of([(1, 5)]), 1, smaller).links == links_of([(0, 5)])
}

test "a band takes linear time" {
  items = List.filled(many_runs, u8(1))
  expect best_links(items[..many_runs / 2], items, [], 2, smaller).worth == many_runs / 2
}
