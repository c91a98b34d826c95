// Finds the places where one name was replaced by another, which a diff leaves in its gaps.

import ./align
import ./link { Link }
import ./sequences { Sequences }

// Adds links between tokens that stand in the same place in a gap and are alike.
pub fn link_up(sequences: Sequences, links: [Link]) -> List<Link> {
  end = sequences.end()
  var linked = List<Link>(), rest = links, gap_start = Link { before: 0, after: 0 }
  while not rest.is_empty() {
    run = rest[..align.run_size(rest)]
    rest = rest[run.size..]
    if is_detour(sequences, gap_start, run, rest.first() else end) { continue }

    link_gap(edit linked, sequences, gap_start, run[0])
    linked.extend(run)
    gap_start = run[0].plus(run.size)
  }

  link_gap(edit linked, sequences, gap_start, end)
  linked
}

// Adds the same links as `link_up`, but drops none.
pub fn fill_gaps(sequences: Sequences, links: [Link]) -> List<Link> {
  var linked = List<Link>(), gap_start = Link { before: 0, after: 0 }
  for link in links {
    if link != gap_start { link_gap(edit linked, sequences, gap_start, link) }
    linked.push(link)
    gap_start = link.plus(1)
  }

  link_gap(edit linked, sequences, gap_start, sequences.end())
  linked
}

// A diff reads `sub a b` to `sub b a` as a name that moved, since that keeps one more token. Two
// replaced names say it better. So a lone link between `start` and `end` is dropped if everything
// there lines up without it.
fn is_detour(sequences: Sequences, start: Link, run: [Link], end: Link) -> Bool {
  size = end.before - start.before
  run.size == 1 and start.plus(size) == end and alike_count(sequences, start, 1, size) == size
}

// Works inward from both ends of a gap, for as long as the tokens are alike.
fn link_gap(edit linked: List<Link>, sequences: Sequences, start: Link, end: Link) {
  room = min(end.before - start.before, end.after - start.after)
  leading = alike_count(sequences, start, 1, room)
  trailing = alike_count(sequences, end.plus(-1), -1, room - leading)
  for i in 0..leading { linked.push(start.plus(i)) }
  for i in 0..trailing { linked.push(end.plus(i - trailing)) }
}

fn alike_count(sequences: Sequences, from: Link, step: Int, limit: Int) -> Int {
  var count = 0
  while count < limit and sequences.are_alike(from.plus(count * step)) { count += 1 }
  count
}
