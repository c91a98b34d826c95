// Counts the torn edits that an alignment would leave, since each adds to its cost.

import ../link { Link, rise_between }
import ../pairing { Pairing }
import ../sequences { Sequences }
import ../trimming { trim }

// Counts those from `start` up to `end`, given the links between the two.
pub fn count_torn_edits(
  sequences: Sequences,
  pairing: Pairing,
  links: [Link],
  start: Link,
  end: Link,
) -> Size {
  proved require pairing.is_about(sequences) and sequences.has_span(start, end)
  proved require rise_between(links, start, end)
  claim result <= links.size + 1 and if start == end { result == 0 }

  var torn = 0, next = start
  for link in links {
    if not pairing.keeps(sequences, link) { continue }
    if link != next and is_torn(sequences, pairing, next, link) { torn += 1 }
    next = link.plus(1)
  }

  if is_torn(sequences, pairing, next, end) { torn + 1 } else { torn }
}

// An edit is trimmed to the tokens that it changes, which can tear it.
fn is_torn(sequences: Sequences, pairing: Pairing, start: Link, end: Link) -> Bool {
  proved require pairing.is_about(sequences) and sequences.has_span(start, end)

  (from, to) = trim(sequences, pairing, start, end)
  sequences.before_lines.are_torn_by(from.before, to.before)
    or sequences.after_lines.are_torn_by(from.after, to.after)
}
