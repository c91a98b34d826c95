// A run is some links with no gap between them. Pulling its first few across the gap before it
// moves that gap, and pulling them all joins it to the next gap.

import ./link { Link, Step, is_alignment, is_run, is_walk }

// Counts the links, from the first, that have no gap between them.
pub fn run_size(links: [Link], step: Step = 1) -> Int {
  require not links.is_empty()
  proved require every link in links { link.is_inside(1 << 56, 1 << 56) }
  claim 1 <= result <= links.size
  claim is_run(links[..result], step)

  var size = 1
  while size < links.size and links[size] == links[size - 1].plus(step) { size += 1 }

  size
}

// Pulls runs toward the start of the sequences, and then toward `end`, which has their sizes. This
// and `pull_runs` have no claim, since the prover would then try a caller's closure on any values
// that it could have captured. Each caller claims that its links are still an alignment.
pub fn pull_both_ways(edit links: [Link], end: Link, count_to_pull: fn(Link, [Link], Step) -> Int) {
  proved require is_alignment(links, end.before, end.after)

  pull_runs(edit links, end, 1, count_to_pull)
  links.reverse()
  pull_runs(edit links, end, -1, count_to_pull)
  links.reverse()
}

// Pulls the first few links of each run, so that they follow the previous link, or else the edge of
// the sequences. `count_to_pull` is given that, the run and `step`, which is -1 if the links are in
// reverse.
pub fn pull_runs(
  edit links: [Link],
  end: Link,
  step: Step,
  count_to_pull: fn(Link, [Link], Step) -> Int,
) {
  proved require is_walk(links, end.before, end.after, step)

  edge = if step == 1 { Link { before: -1, after: -1 } } else { end }
  var start = 0, previous = edge
  while start < links.size {
    invariant previous == if start == 0 { edge } else { links[start - 1] }
    invariant is_walk(links, end.before, end.after, step)

    size = run_size(links[start..], step)
    count = count_to_pull(previous, links[start..start + size], step)
    pull(edit links, start, count, previous, step)
    start += size
    previous = links[start - 1]
  }
}

// What a `count_to_pull` can rely on, in sequences of these sizes.
pub spec fn can_pull(
  previous: Link,
  run: [Link],
  step: Int,
  before_size: Int,
  after_size: Int,
) -> Bool {
  not run.is_empty()
    and is_run(run, step)
    and previous.is_behind(run[0], step)
    and (previous.is_inside(before_size, after_size)
      or previous.is_edge(before_size, after_size, step))
    and every link in run { link.is_inside(before_size, after_size) }
}

// Moves `count` links, from the one at `start`, so that they follow `previous` with no gap.
fn pull(edit links: [Link], start: Size, count: Size, previous: Link, step: Step) {
  proved require start + count <= links.size
  proved require -1 <= previous.before <= 1 << 56 and -1 <= previous.after <= 1 << 56
  claim every k, link in links {
    if start <= k < start + count {
      link.is_steps_from(previous, k - start + 1, step)
    } else {
      link == (old links)[k]
    }
  }

  for i in 0..count { links[start + i] = previous.plus((i + 1) * step) }
}
