// Chooses where each edit sits. An added line can often be read as starting a few tokens earlier or
// later, and the wrong choice pairs one line's name with the next line's.

import ./keys { Keys }
import ./link { Link, Step }
import ./runs
import ./sequences { Sequences }

// Moves each gap to where the most links match. In a tie, it prefers the start of a line.
pub fn gaps(edit links: [Link], sequences: Sequences, keys: Keys) {
  proved require sequences.is_aligned_by(links) and keys.cover(sequences)
  claim sequences.is_aligned_by(links)

  runs.pull_both_ways(edit links, sequences.end(), (previous, run, step) => {
    best_pull(sequences, keys, previous, run, step)
  })
}

fn best_pull(sequences: Sequences, keys: Keys, previous: Link, run: [Link], step: Step) -> Int {
  proved require keys.cover(sequences)
  proved require runs.can_pull(previous, run, step, keys.before.size, keys.after.size)
  claim 0 <= result <= run.size

  var best = 0, best_score = (0, is_at_line_edge(sequences, previous, step)), gain = 0
  for i, link in run {
    moved = previous.plus((i + 1) * step)
    if not sequences.are_alike(moved) { break }
    if keys.match_at(moved) { gain += 1 }
    if keys.match_at(link) { gain -= 1 }

    // Pulling a whole run joins two edits into one.
    score = (gain, i == run.size - 1 or is_at_line_edge(sequences, moved, step))
    if score > best_score { (best, best_score) = (i + 1, score) }
  }

  best
}

// Whether a line starts between a link and its neighbor in the direction of `step`.
fn is_at_line_edge(sequences: Sequences, link: Link, step: Step) -> Bool {
  proved require -1 <= link.before and min(link.before, link.before + step) < sequences.before.size

  earlier = min(link.before, link.before + step)
  earlier < 0 or sequences.before_lines.start_at(earlier + 1)
}
