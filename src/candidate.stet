// One answer that the search could give, and what it costs.

import ./evidence { Vote }
import ./lines/count_torn { count_torn_edits }
import ./lines/mend_torn { mend_torn_edits }
import ./link { Link }
import ./pair_names
import ./pairing { Pairing }
import ./sequences { Sequences }

// `distance` counts the tokens that are removed, added or replaced, and one more for each torn
// edit. The other two only break ties.
pub data Cost { distance: Int, torn: Int, renames: Int }

pub Cost is Ordered

// An alignment, its votes, and the pairing that was chosen from those.
pub data Candidate { cost: Cost, links: List<Link>, votes: List<Vote>, pairing: Pairing }

pub spec fn Candidate.is_about(self, sequences: Sequences) -> Bool {
  sequences.is_aligned_by(@links)
    and evidence.are_about(@votes, sequences)
    and @pairing.is_about(sequences)
}

// Which pairs of names get in first: those with most votes, those that change nothing, or a
// guide's.
pub type Priority = majority | unchanged | guide(read Pairing)

pub fn Candidate.new(
  sequences: Sequences,
  take links: List<Link>,
  priority: Priority,
) -> Candidate {
  proved require sequences.is_aligned_by(links)
  proved require if priority is :guide(guide) { guide.is_about(sequences) }
  claim result.is_about(sequences)

  votes = evidence.gather(sequences, links)
  pairing = match priority {
    :majority => pair_names.by_majority(sequences, votes)
    :unchanged => pair_names.favoring_spelling(sequences, votes)
    :guide(guide) => pair_names.following(sequences, votes, guide)
  }

  Candidate { cost: cost_of(sequences, links, pairing), links, votes, pairing }
}

// The usual way to make a candidate. It pairs the names by majority, and then mends any torn edits
// if that costs less.
pub fn judge(sequences: Sequences, take links: List<Link>) -> Candidate {
  proved require sequences.is_aligned_by(links)
  claim result.is_about(sequences)

  found = Candidate(sequences, links, :majority)
  if found.cost.torn == 0 { return found }

  (mended, guide) = mend_torn_edits(sequences, found.links, found.votes, found.pairing)
  if mended == found.links and guide == found.pairing { return found }

  other = Candidate(sequences, mended, :guide(guide))
  cheaper(found, other)
}

// In a tie, that's the first.
pub fn cheaper(take first: Candidate, take second: Candidate) -> Candidate {
  if second.cost < first.cost { second } else { first }
}

fn cost_of(sequences: Sequences, links: [Link], pairing: Pairing) -> Cost {
  proved require sequences.is_aligned_by(links) and pairing.is_about(sequences)

  var renames = 0
  for from, to in pairing.new_of {
    if to is some(id) and sequences.is_respelled(from, id) { renames += 1 }
  }

  token_count = sequences.before.size + sequences.after.size
  savings = pairing.savings(sequences, links)
  torn = count_torn_edits(sequences, pairing, links, Link { before: 0, after: 0 }, sequences.end())
  Cost { distance: token_count - savings + torn, torn, renames }
}
