import ./helpers { links_of, many_runs }

fn smaller(one: u8, other: u8) -> u32 { min(one, other) }

fn most_worth(before: [u8], after: [u8]) -> Int {
  var best = List.filled(before.size + 1, List.filled(after.size + 1, 0))
  for i, x in before {
    for j, y in after {
      best[i + 1][j + 1] = max(best[i][j] + min(x, y), max(best[i][j + 1], best[i + 1][j]))
    }
  }

  best[before.size][after.size]
}

test "a wide band has the best of all alignments" (before: [u8], after: [u8]) {
  expect best_links(before, after, [], after.size, smaller).worth == F64(most_worth(before, after))
}

test "in any band, the links are worth what it says" (before: [u8], after: [u8]) {
  best = best_links(before, after, [], each(0, 1, 3, 1000), smaller)
  expect best.worth == F64(best.links.sum(link => Int(min(before[link.before], after[link.after]))))
}

test "a narrow band follows its guide" {
  before: List<u8> = [9, 0, 0, 0, 0, 0]
  after = before.reversed()
  expect best_links(before, after, [], 1, smaller).links == []
  expect best_links(before, after, links_of([(1, 5)]), 1, smaller).links == links_of([(0, 5)])
}

test "with a lead, it can leap sooner or later than its guide" {
  (before, link) = each(([u8(0), 9, 0, 0, 0], (1, 16)), ([u8(0), 0, 0, 9, 0], (3, 3)))
  after = List.filled_by(20, j => if j == link.1 { u8(9) } else { 0 })
  guide = links_of(if link.0 == 1 { [(3, 3), (4, 19)] } else { [(1, 1), (2, 17)] })
  expect best_links(before, after, guide, 2, smaller).links == []
  expect best_links(before, after, guide, 2, smaller, lead: 2).links == links_of([link])
}

fn bonus(one: u8, other: u8) -> u32 { max(one, other) }

// Tries every alignment.
fn most_with_bonus(before: [u8], after: [u8], is_in_run: Bool = false) -> Int {
  if before.is_empty() or after.is_empty() { return 0 }

  own = smaller(before[0], after[0]) + if is_in_run { bonus(before[0], after[0]) } else { 0 }
  skipped = max(most_with_bonus(before[1..], after), most_with_bonus(before, after[1..]))
  max(own + most_with_bonus(before[1..], after[1..], true), skipped)
}

type Few = List<u8> where it.size <= 6

test "with a bonus for runs, a wide band still has the best of all" (before: Few, after: Few) {
  best = best_links(before, after, [], after.size, smaller, bonus)
  total = best.links.sum(link => {
    (one, other) = (before[link.before], after[link.after])
    Int(smaller(one, other)) + if best.links.has(link.plus(-1)) { bonus(one, other) } else { 0 }
  })

  expect total == most_with_bonus(before, after) and best.worth == F64(total)
}

test "a band takes linear time" {
  items = List.filled(many_runs, u8(1))
  expect best_links(items[..many_runs / 2], items, [], 2, smaller).worth == many_runs / 2
}
