// `edits.find` trims each edit to the tokens that it changes. This lets the search foresee that.

import ./link { Link, is_alignment, rise_between }
import ./pairing { Pairing }
import ./sequences { Sequences }

// Trims a gap as `edits.find` will.
pub fn trim(sequences: Sequences, pairing: Pairing, start: Link, end: Link) -> (Link, Link) {
  proved require pairing.is_about(sequences) and sequences.has_span(start, end)
  claim sequences.has_span(result.0, result.1)
  claim 0 <= result.0.before - start.before == result.0.after - start.after
  claim 0 <= end.before - result.1.before == end.after - result.1.after

  var from = start, to = end
  while from.before < to.before and from.after < to.after {
    decreases to.before - from.before

    if is_trimmed(sequences, pairing, from) {
      from = from.plus(1)
    } else if is_trimmed(sequences, pairing, to.plus(-1)) {
      to = to.plus(-1)
    } else {
      break
    }
  }

  (from, to)
}

// Links the tokens that would be trimmed from each edit, and drops any link that's in their way.
pub fn link_trimmed(sequences: Sequences, pairing: Pairing, links: [Link]) -> List<Link> {
  proved require pairing.is_about(sequences) and sequences.is_aligned_by(links)
  claim sequences.is_aligned_by(result)

  var linked = List<Link>(), next = Link { before: 0, after: 0 }, first = 0
  for i, link in links {
    invariant is_alignment(linked, next.before, next.after)
    invariant 0 <= first <= i
      and next == if first == 0 { Link { before: 0, after: 0 } } else { links[first - 1].plus(1) }

    if not pairing.keeps(sequences, link) { continue }
    if link != next {
      linked.append(links_in_gap(sequences, pairing, links[first..i], next, link))
    }

    linked.push(link)
    (next, first) = (link.plus(1), i + 1)
  }

  linked + links_in_gap(sequences, pairing, links[first..], next, sequences.end())
}

fn links_in_gap(
  sequences: Sequences,
  pairing: Pairing,
  links: [Link],
  start: Link,
  end: Link,
) -> List<Link> {
  proved require pairing.is_about(sequences) and sequences.has_span(start, end)
  proved require rise_between(links, start, end)
  claim rise_between(result, start, end)

  (from, to) = trim(sequences, pairing, start, end)
  inside = links.filter(
    link => from.before <= link.before < to.before and from.after <= link.after < to.after
  )
  leading = List.filled_by(from.before - start.before, i => start.plus(i))
  leading + inside + List.filled_by(end.before - to.before, i => to.plus(i))
}

// Whether these two tokens would be trimmed from the end of an edit. A name with no counterpart
// keeps its spelling, if that's free, and a scope with no partner keeps its number.
pub fn is_trimmed(sequences: Sequences, pairing: Pairing, link: Link) -> Bool {
  proved require link.is_inside(sequences.before.size, sequences.after.size)
  proved require pairing.is_about(sequences)

  if pairing.keeps(sequences, link) { return true }

  (from, to) = (sequences.before[link.before], sequences.after[link.after])
  has_partner = sequences.scope(from) is some(scope) and pairing.new_scopes.has(scope)
  stays = if has_partner { not sequences.is_respelled(from, to) } else { from == to }
  stays
    and pairing.new_of[from] is none
    and pairing.old_of[to] is none
    and pairing.allows(sequences, from, to)
}
