// Works out which old name became which new one, from the places where they line up.

import graph
import ./link { Link }
import ./sequences { Id, Sequences }

// An alignment puts the new name `to` in place of the old name `from`, this many times.
pub data Vote { from: Id, to: Id, count: Int }

// Returns a vote for each pair of renamable names that are linked, in order of first appearance.
pub fn gather(sequences: Sequences, links: [Link]) -> List<Vote> {
  var counts = Map<(Id, Id), Int>()
  for link in links {
    from = sequences.before[link.before]
    to = sequences.after[link.after]
    if sequences.is_renamable(from) and sequences.is_renamable(to) { counts.increment((from, to)) }
  }

  counts.map(((from, to), count) => Vote { from, to, count })
}

// Each name's counterpart in the other sequence, by id.
pub data Pairing { new_of: List<Id?>, old_of: List<Id?> }

// Accepts each vote in turn, unless an earlier one has taken either of its names.
pub fn Pairing.new(sequences: Sequences, ranked: [Vote]) -> Pairing {
  unpaired = List<Id?>.filled(sequences.tokens.size, none)
  var pairing = Pairing { new_of: unpaired, old_of: unpaired }
  for vote in ranked {
    if pairing.new_of[vote.from] is none and pairing.old_of[vote.to] is none {
      pairing.new_of[vote.from] = vote.to
      pairing.old_of[vote.to] = vote.from
    }
  }

  pairing
}

// Pairs the names that line up most often. In a tie, a name keeps its spelling.
pub fn by_majority(sequences: Sequences, votes: [Vote]) -> Pairing {
  Pairing(sequences, votes.sorted_by(vote => (-vote.count, vote.from != vote.to)))
}

// The same, except that a tie goes against the pair in `current`.
pub fn favoring_rivals(sequences: Sequences, votes: [Vote], current: Pairing) -> Pairing {
  Pairing(sequences, votes.sorted_by(vote => (-vote.count, current.new_of[vote.from] == vote.to)))
}

// Pairs each name that ever lines up with itself, and then the rest by majority.
pub fn favoring_spelling(sequences: Sequences, votes: [Vote]) -> Pairing {
  Pairing(sequences, votes.sorted_by(vote => (vote.from != vote.to, -vote.count)))
}

// Undoes each chain of renames, such as a to b and b to c, whose names line up just as often in an
// ordinary diff. `votes` are what `current` was chosen from, and `plain_votes` are that diff's.
pub fn without_needless_renames(
  sequences: Sequences,
  current: Pairing,
  votes: [Vote],
  plain_votes: [Vote],
) -> Pairing {
  accepted = votes.filter(vote => current.new_of[vote.from] == vote.to)
  unchanged = plain_votes.filter(vote => vote.from == vote.to)

  var chains = graph.UnionFind.new()
  for vote in accepted { _ = chains.union(vote.from, vote.to) }
  chain_of = chains.labels(sequences.tokens.size)

  var gains = List.filled(sequences.tokens.size, 0)
  for vote in accepted { gains[chain_of[vote.from]] += vote.count }
  for vote in unchanged { gains[chain_of[vote.from]] -= vote.count }
  Pairing(sequences, unchanged.filter(vote => gains[chain_of[vote.from]] <= 0) + accepted)
}
