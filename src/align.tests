import random
import ./helpers { links_of, many_runs, repeated, repeated_links }

test "an insertion isn't split by a key that happens to match inside it" {
  expect equal_keys([1, 2, 3], [9, 1, 9, 1, 2, 3, 9]).map(link => link.after) == [3, 4, 5]
  expect equal_keys([1, 2, 3], [9, 1, 2, 3, 9, 3]).map(link => link.after) == [1, 2, 3]
}

type SmallKey = Int where 0 <= it <= 3

fn longest_common(before: [Int], after: [Int]) -> Int {
  var best = List.filled(before.size + 1, List.filled(after.size + 1, 0))
  for i, x in before {
    for j, y in after {
      best[i + 1][j + 1] = if x == y { best[i][j] + 1 } else { max(best[i][j + 1], best[i + 1][j]) }
    }
  }

  best[before.size][after.size]
}

test "it links as many equal keys as can be, in order" (first: [SmallKey], second: [SmallKey]) {
  (before, after) = (first.map(key => Int(key)), second.map(key => Int(key)))
  links = equal_keys(before, after)
  expect links.size == longest_common(before, after)
  expect links.all(link => before[link.before] == after[link.after])
  for i in 1..links.size {
    expect links[i - 1].before < links[i].before and links[i - 1].after < links[i].after
  }
}

test "it finds its place again after a large insertion, though no key is rare" {
  var rng = random.new(1)
  keys = List.filled_by(12_000, _ => rng.below(8))
  (added, removed, body) = (keys[..1000], keys[1000..2000], keys[2000..])

  // With two copies of the body, no stretch is unique either.
  common = List.filled(each(1, 2), body).flat_map(part => copy part)
  expect equal_keys(common + removed, added + common).size >= common.size
}

test "anchors that mislead are ignored" {
  var rng = random.new(1)
  (moved, body) = (List.filled_by(300, _ => 1 + rng.below(8)), List.filled(3000, 9))
  cuts = anchors.find(moved + body, body + moved)
  expect not cuts.is_empty() and cuts.all(cut => cut.before < moved.size)
  expect equal_keys(moved + body, body + moved).size == body.size
}

test "splicing chooses anew each time that two alignments part" {
  first = links_of([(0, 0), (1, 1), (3, 3), (4, 5)])
  second = links_of([(0, 1), (3, 3), (4, 4), (5, 5)])
  weights = List.filled(4, u8(1))
  expect splice(Weighted { links: first, weights }, Weighted { links: second, weights })
    == links_of([(0, 0), (1, 1), (3, 3), (4, 4), (5, 5)])
}

test "splicing goes by weight, and follows the first alignment in a tie" {
  (first, second) = (links_of([(0, 0)]), links_of([(0, 1), (1, 2)]))
  weight: u8 = each(1, 2, 3)
  spliced = splice(
    Weighted { links: first, weights: [weight] },
    Weighted { links: second, weights: [1, 1] },
  )
  expect spliced == if weight == 1 { second } else { first }
}

test "joining runs takes linear time, in either direction, whether they move or not" {
  (step, can_move) = (each(1, -1), each(true, false))
  filler = if can_move { 1 } else { 2 }
  (before, after) = (repeated([1]), repeated([filler, 1, filler]))
  var links = repeated_links([(0, 1)], (1, 3))
  end = Link { before: before.size, after: after.size }
  if step == -1 { links.reverse() }
  runs.pull_runs(edit links, end, step, (previous, run, _) => {
    joining_pull(before, after, previous, run, step)
  })

  if step == -1 { links.reverse() }

  joined = repeated_links([(0, if step == 1 { 0 } else { 2 * many_runs })], (1, 1))
  expect links == if can_move { joined } else { repeated_links([(0, 1)], (1, 3)) }
}

test "splicing takes linear time, however often the alignments part" {
  first = repeated_links([(0, 0)], (2, 2))
  var second = copy first
  for i in 0..many_runs by 2 { second[i].after += 1 }

  weight: u8 = each(1, 2)
  spliced = splice(
    Weighted { links: first, weights: repeated([u8(1)]) },
    Weighted { links: second, weights: repeated([weight]) },
  )
  expect spliced == if weight == 1 { first } else { second }
}
