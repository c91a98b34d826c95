// Finds the places where one name was replaced by another, which a diff leaves in its gaps.

import ./link { Link, Step, is_alignment }
import ./runs { run_size }
import ./sequences { Sequences }

// Adds links between tokens that stand in the same place in a gap and are alike.
pub fn link_up(sequences: Sequences, links: [Link]) -> List<Link> {
  proved require sequences.is_aligned_by(links)
  claim sequences.is_aligned_by(result)

  end = sequences.end()
  var linked = List<Link>(), rest = links, gap_start = Link { before: 0, after: 0 }
  while not rest.is_empty() {
    invariant sequences.has_span(gap_start, rest.first() else end)

    run = rest[..run_size(rest)]
    rest = rest[run.size..]
    next = rest.first() else end
    if is_detour(sequences, gap_start, run, next) {
      link_gap(edit linked, sequences, gap_start, next)
      gap_start = next
    } else {
      link_gap(edit linked, sequences, gap_start, run[0])
      linked.extend(run)
      gap_start = run[0].plus(run.size)
    }
  }

  link_gap(edit linked, sequences, gap_start, end)
  linked
}

// Adds the same links as `link_up`, but drops none.
pub fn fill_gaps(sequences: Sequences, links: [Link]) -> List<Link> {
  proved require sequences.is_aligned_by(links)
  claim sequences.is_aligned_by(result)

  var linked = List<Link>(), gap_start = Link { before: 0, after: 0 }
  linked.reserve(min(sequences.before.size, sequences.after.size))
  for link in links {
    if link != gap_start { link_gap(edit linked, sequences, gap_start, link) }
    linked.push(link)
    gap_start = link.plus(1)
  }

  link_gap(edit linked, sequences, gap_start, sequences.end())
  linked
}

// A diff reads `sub a b` to `sub b a` as a name that moved, since that keeps one more token. Two
// replaced names say it better. So a lone link between `start` and `end` is dropped if everything
// there lines up without it.
fn is_detour(sequences: Sequences, start: Link, run: [Link], end: Link) -> Bool {
  proved require sequences.has_span(start, end)

  size = end.before - start.before
  run.size == 1 and start.plus(size) == end and alike_count(sequences, start, 1, size) == size
}

// Works inward from both ends of a gap, for as long as the tokens are alike.
fn link_gap(edit linked: List<Link>, sequences: Sequences, start: Link, end: Link) {
  proved require sequences.has_span(start, end)
  proved require is_alignment(linked, start.before, start.after)
  claim is_alignment(linked, end.before, end.after)

  room = min(end.before - start.before, end.after - start.after)
  leading = alike_count(sequences, start, 1, room)
  trailing = alike_count(sequences, end.plus(-1), -1, room - leading)
  for i in 0..leading {
    invariant is_alignment(linked, start.before + i, start.after + i)

    linked.push(start.plus(i))
  }

  for i in 0..trailing {
    invariant is_alignment(linked, end.before + i - trailing, end.after + i - trailing)

    linked.push(end.plus(i - trailing))
  }
}

fn alike_count(sequences: Sequences, from: Link, step: Step, limit: Size) -> Int {
  proved require limit == 0
    or (from.is_inside(sequences.before.size, sequences.after.size)
      and if step == 1 {
        from.is_inside(sequences.before.size - limit + 1, sequences.after.size - limit + 1)
      } else {
        min(from.before, from.after) >= limit - 1
      })

  claim 0 <= result <= limit

  var count = 0
  while count < limit and sequences.are_alike(from.plus(count * step)) { count += 1 }
  count
}
