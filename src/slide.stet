// Chooses where each edit sits. An added line can often be read as starting a few tokens earlier or
// later, and the wrong choice pairs one line's name with the next line's.

import ./align
import ./keys { Keys }
import ./link { Link, Step, is_run, is_walk }
import ./sequences { Sequences }

// Moves each gap to where the most links match. In a tie, it prefers the start of a line.
pub fn gaps(edit links: [Link], sequences: Sequences, keys: Keys) {
  proved require sequences.is_aligned_by(links) and keys.cover(sequences)
  claim sequences.is_aligned_by(links)

  pull_runs(edit links, sequences, Link { before: -1, after: -1 }, 1, keys)
  links.reverse()
  pull_runs(edit links, sequences, sequences.end(), -1, keys)
  links.reverse()
}

// Pulls the first few links of each run across the gap, to follow the previous run or `edge`.
// `step` is -1 if the links are in reverse.
fn pull_runs(edit links: [Link], sequences: Sequences, edge: Link, step: Step, keys: Keys) {
  proved require is_walk(links, keys.before.size, keys.after.size, step) and keys.cover(sequences)
  proved require edge.is_edge(keys.before.size, keys.after.size, step)
  claim is_walk(links, keys.before.size, keys.after.size, step)

  var start = 0, previous = edge
  while start < links.size {
    invariant previous == if start == 0 { edge } else { links[start - 1] }
    invariant is_walk(links, keys.before.size, keys.after.size, step)

    size = align.run_size(links[start..], step)
    count = best_pull(sequences, previous, links[start..start + size], step, keys)
    align.pull(edit links, start, count, previous, step)
    start += size
    previous = links[start - 1]
  }
}

fn best_pull(sequences: Sequences, previous: Link, run: [Link], step: Step, keys: Keys) -> Int {
  spec before_size = keys.before.size
  spec after_size = keys.after.size

  proved require keys.cover(sequences) and is_run(run, step)
  proved require every link in run { link.is_inside(before_size, after_size) }
  proved require not run.is_empty() and previous.is_behind(run[0], step)
  proved require previous.is_inside(before_size, after_size)
    or previous.is_edge(before_size, after_size, step)
  claim 0 <= result <= run.size

  var best = 0, best_score = (0, is_at_line_edge(sequences, previous, step)), gain = 0
  for i, link in run {
    moved = previous.plus((i + 1) * step)
    if not sequences.are_alike(moved) { break }
    if keys.match_at(moved) { gain += 1 }
    if keys.match_at(link) { gain -= 1 }

    // Pulling a whole run joins two edits into one.
    score = (gain, i == run.size - 1 or is_at_line_edge(sequences, moved, step))
    if score > best_score { (best, best_score) = (i + 1, score) }
  }

  best
}

// Whether a line starts between a link and its neighbor in the direction of `step`.
fn is_at_line_edge(sequences: Sequences, link: Link, step: Step) -> Bool {
  proved require -1 <= link.before and min(link.before, link.before + step) < sequences.before.size

  earlier = min(link.before, link.before + step)
  earlier < 0 or sequences.before_lines.start_at(earlier + 1)
}
