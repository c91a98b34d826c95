// Chooses where each edit sits. An added line can often be read as starting a few tokens earlier or
// later, and the wrong choice pairs one line's name with the next line's.

import ./align
import ./link { Link }
import ./sequences { Sequences }

// Moves each gap to where the most links match. In a tie, it prefers the start of a line.
pub fn gaps(edit links: [Link], sequences: Sequences, is_match: fn(Link) -> Bool) {
  pull_runs(edit links, sequences, Link { before: -1, after: -1 }, 1, is_match)
  links.reverse()
  pull_runs(edit links, sequences, sequences.end(), -1, is_match)
  links.reverse()
}

// Pulls the first few links of each run across the gap, to follow the previous run or `edge`.
// `step` is -1 if the links are in reverse.
fn pull_runs(
  edit links: [Link],
  sequences: Sequences,
  edge: Link,
  step: Int,
  is_match: fn(Link) -> Bool,
) {
  var start = 0, previous = edge
  while start < links.size {
    size = align.run_size(links[start..], step)
    count = best_pull(sequences, previous, links[start..start + size], step, is_match)
    for i in 0..count { links[start + i] = previous.plus((i + 1) * step) }
    start += size
    previous = links[start - 1]
  }
}

fn best_pull(
  sequences: Sequences,
  previous: Link,
  run: [Link],
  step: Int,
  is_match: fn(Link) -> Bool,
) -> Int {
  var best = 0, best_score = (0, is_at_line_edge(sequences, previous, step)), gain = 0
  for i, link in run {
    moved = previous.plus((i + 1) * step)
    if not sequences.are_alike(moved) { break }
    if is_match(moved) { gain += 1 }
    if is_match(link) { gain -= 1 }

    // Pulling a whole run joins two edits into one.
    score = (gain, i == run.size - 1 or is_at_line_edge(sequences, moved, step))
    if score > best_score { (best, best_score) = (i + 1, score) }
  }

  best
}

// Whether a line starts between a link and its neighbor in the direction of `step`.
fn is_at_line_edge(sequences: Sequences, link: Link, step: Int) -> Bool {
  earlier = min(link.before, link.before + step)
  earlier < 0 or sequences.tokens[sequences.before[earlier]].spelling().ends_with("\n")
}
