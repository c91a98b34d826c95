// Counts the places where an old name lines up with a new one, as evidence that it became that.

import ./link { Link }
import ./sequences { Id, Sequences }

// An alignment puts the new name `to` in place of the old name `from`, this many times.
pub data Vote { from: Id, to: Id, count: Count }
pub type Count = Int where it >= 0

pub spec fn are_about(votes: [Vote], sequences: Sequences) -> Bool {
  every vote in votes { sequences.has_id(vote.from) and sequences.has_id(vote.to) }
}

// Returns a vote for each two linked names that can be paired, in order of first appearance.
pub fn gather(sequences: Sequences, links: [Link]) -> List<Vote> {
  proved require sequences.is_aligned_by(links)
  claim are_about(result, sequences)

  var counts = Map<(Id, Id), Int>()
  for link in links {
    from = sequences.before[link.before]
    to = sequences.after[link.after]
    if sequences.can_pair(from, to) { counts.increment((from, to)) }
  }

  counts.map(((from, to), count) => Vote { from, to, count })
}
