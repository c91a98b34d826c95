// Lines up two lists of keys.

import diff
import ./anchors
import ./edits { Link }

// The diff package promises a shortest diff only up to this many changes.
const exact_diff_limit = 500

pub fn equal_keys(before: [Int], after: [Int]) -> List<Link> {
  var links = diff_in_pieces(before, after, [])
  if before.size + after.size - 2 * links.size > exact_diff_limit {
    cuts = anchors.find(before, after)
    if not cuts.is_empty() {
      anchored = diff_in_pieces(before, after, cuts)
      if anchored.size > links.size { links = anchored }
    }
  }

  join_runs(edit links, before, after, Link { before: -1, after: -1 }, 1)
  links.reverse()
  join_runs(edit links, before, after, Link { before: before.size, after: after.size }, -1)
  links.reverse()
  links
}

fn diff_in_pieces(before: [Int], after: [Int], cuts: [Link]) -> List<Link> {
  var links = List<Link>(), start = Link { before: 0, after: 0 }
  for end in cuts + [Link { before: before.size, after: after.size }] {
    for change in diff.items(before[start.before..end.before], after[start.after..end.after]) {
      :same(i, j) = change else continue
      links.push(Link { before: start.before + i, after: start.after + j })
    }

    start = end
  }

  links
}

// Moves each run of links up against the previous one, or against `edge`, if its keys match there
// too. A diff often matches a few tokens with their like in the middle of an added line, which
// would split the edit and pair the wrong names. `step` is -1 if the links are in reverse.
fn join_runs(edit links: [Link], before: [Int], after: [Int], edge: Link, step: Int) {
  var start = 0, previous = edge
  while start < links.size {
    size = run_size(links[start..], step)
    moved = List.filled_by(size, i => previous.plus((i + 1) * step))
    if moved.all(link => before[link.before] == after[link.after]) {
      for i, link in moved { links[start + i] = link }
    }

    start += size
    previous = links[start - 1]
  }
}

// Counts the links, from the first, that have no gap between them.
pub fn run_size(links: [Link], step: Int = 1) -> Int {
  require not links.is_empty()
  claim 1 <= result <= links.size

  var size = 1
  while size < links.size and links[size] == links[size - 1].plus(step) { size += 1 }
  size
}

// Combines two alignments. Wherever they part ways, it follows one of them until they meet again.
pub fn splice(
  first: [Link],
  second: [Link],
  prefers_first: fn([Link], [Link]) -> Bool,
) -> List<Link> {
  var links = List<Link>(), one = first, other = second
  while not (one.is_empty() and other.is_empty()) {
    decreases one.size + other.size

    (i, j) = sizes_through_meeting(one, other)
    links.extend(if prefers_first(one[..i], other[..j]) { one[..i] } else { other[..j] })
    one = one[i..]
    other = other[j..]
  }

  links
}

// Counts each alignment's links up to and including the first that they share, or else to its end.
fn sizes_through_meeting(one: [Link], other: [Link]) -> (Int, Int) {
  claim result.0 + result.1 > 0 or one.size + other.size == 0

  var i = 0, j = 0
  while i < one.size and j < other.size {
    if one[i] == other[j] { return (i + 1, j + 1) }
    if one[i].before <= other[j].before { i += 1 } else { j += 1 }
  }

  (one.size, other.size)
}
