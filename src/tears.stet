// Counts the torn edits that an alignment would leave.

import ./evidence { Pairing }
import ./link { Link, rise_between }
import ./sequences { Sequences }

// Counts those from `start` up to `end`, given the links between the two.
pub fn count(
  sequences: Sequences,
  pairing: Pairing,
  links: [Link],
  start: Link,
  end: Link,
) -> Size {
  proved require pairing.is_about(sequences) and sequences.has_span(start, end)
  proved require rise_between(links, start, end)
  claim result <= links.size + 1 and if start == end { result == 0 }

  var torn = 0, next = start
  for link in links {
    if not pairing.keeps(sequences, link) { continue }
    if link != next and is_torn(sequences, pairing, next, link) { torn += 1 }
    next = link.plus(1)
  }

  if is_torn(sequences, pairing, next, end) { torn + 1 } else { torn }
}

// An edit is trimmed to the tokens that it changes, which can tear it. So this trims a gap as
// `edits.find` will.
fn is_torn(sequences: Sequences, pairing: Pairing, start: Link, end: Link) -> Bool {
  proved require pairing.is_about(sequences) and sequences.has_span(start, end)

  var from = start, to = end
  while from.before < to.before and from.after < to.after {
    decreases to.before - from.before

    if is_trimmed(sequences, pairing, from) {
      from = from.plus(1)
    } else if is_trimmed(sequences, pairing, to.plus(-1)) {
      to = to.plus(-1)
    } else {
      break
    }
  }

  sequences.before_lines.are_torn_by(from.before, to.before)
    or sequences.after_lines.are_torn_by(from.after, to.after)
}

// Whether these two tokens would be trimmed from the end of an edit. A name with no counterpart
// keeps its spelling, if that's free, and a scope with no partner keeps its number.
pub fn is_trimmed(sequences: Sequences, pairing: Pairing, link: Link) -> Bool {
  proved require link.is_inside(sequences.before.size, sequences.after.size)
  proved require pairing.is_about(sequences)

  if pairing.keeps(sequences, link) { return true }

  (from, to) = (sequences.before[link.before], sequences.after[link.after])
  has_partner = sequences.scope(from) is some(scope) and pairing.new_scopes.has(scope)
  stays = if has_partner { not sequences.is_respelled(from, to) } else { from == to }
  stays
    and pairing.new_of[from] is none
    and pairing.old_of[to] is none
    and pairing.allows(sequences, from, to)
}
