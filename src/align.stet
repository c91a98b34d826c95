// Lines up two lists of keys.

import diff
import ./edits { Link }

pub fn equal_keys(before: [Int], after: [Int]) -> List<Link> {
  var links = diff.items(before, after).filter_map(change => {
    if change is :same(i, j) { Link { before: i, after: j } } else { none }
  })

  join_runs(edit links, before, after, Link { before: -1, after: -1 }, 1)
  links.reverse()
  join_runs(edit links, before, after, Link { before: before.size, after: after.size }, -1)
  links.reverse()
  links
}

// Moves each run of links up against the previous one, or against `edge`, if its keys match there
// too. A diff often matches a few tokens with their like in the middle of an added line, which
// would split the edit and pair the wrong names. `step` is -1 if the links are in reverse.
fn join_runs(edit links: [Link], before: [Int], after: [Int], edge: Link, step: Int) {
  var start = 0, previous = edge
  while start < links.size {
    size = run_size(links[start..], step)
    moved = List.filled_by(size, i => previous.plus((i + 1) * step))
    if moved.all(link => before[link.before] == after[link.after]) {
      for i, link in moved { links[start + i] = link }
    }

    start += size
    previous = links[start - 1]
  }
}

// Counts the links, from the first, that have no gap between them.
pub fn run_size(links: [Link], step: Int = 1) -> Int {
  require not links.is_empty()
  claim 1 <= result <= links.size

  var size = 1
  while size < links.size and links[size] == links[size - 1].plus(step) { size += 1 }
  size
}
