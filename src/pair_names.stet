// The ways to choose a pairing from an alignment's votes.

import graph
import ./evidence { Vote, are_about }
import ./pairing { Pairing }
import ./sequences { Id, Local, Sequences }

// Pairs the names that line up most often. In a tie, a name keeps its spelling.
pub fn by_majority(sequences: Sequences, votes: [Vote]) -> Pairing {
  proved require are_about(votes, sequences)
  claim result.is_about(sequences)

  ranked = votes.sorted_by(vote => (-vote.count, sequences.is_respelled(vote.from, vote.to)))
  if not sequences.has_locals { return by_rank(sequences, ranked) }

  scopes = by_rank(sequences, scope_votes(sequences, ranked))
  by_rank(sequences, between_partners(sequences, ranked, scopes))
}

// Pairs by majority, but only the names that are used more than once. Any other pair has just the
// place where it was found in its favor, so it would only hold the next alignment to that place.
pub fn if_reused(sequences: Sequences, votes: [Vote]) -> Pairing {
  proved require are_about(votes, sequences)
  claim result.is_about(sequences)

  (old_uses, new_uses) =
    (sequences.count_uses(sequences.before), sequences.count_uses(sequences.after))
  by_majority(sequences, votes.filter(vote => old_uses[vote.from] > 1 and new_uses[vote.to] > 1))
}

// Pairs the names that line up most often. A tie goes against the pair in `current`.
pub fn favoring_rivals(sequences: Sequences, votes: [Vote], current: Pairing) -> Pairing {
  proved require are_about(votes, sequences) and current.is_about(sequences)
  claim result.is_about(sequences)

  Pairing(sequences, votes.sorted_by(vote => (-vote.count, current.new_of[vote.from] == vote.to)))
}

// Pairs each name that ever lines up with itself, and then the rest by majority.
pub fn favoring_spelling(sequences: Sequences, votes: [Vote]) -> Pairing {
  proved require are_about(votes, sequences)
  claim result.is_about(sequences)

  Pairing(sequences, votes.sorted_by(vote => (vote.from != vote.to, -vote.count)))
}

// Keeps each of the guide's pairs that has a vote, and pairs the other names by majority.
pub fn following(sequences: Sequences, votes: [Vote], guide: Pairing) -> Pairing {
  proved require are_about(votes, sequences) and guide.is_about(sequences)
  claim result.is_about(sequences)

  Pairing(sequences, votes.sorted_by(vote => (guide.new_of[vote.from] != vote.to, -vote.count)))
}

// Undoes each chain of renames, such as a to b and b to c, whose names line up just as often in an
// ordinary diff. `votes` are what `current` was chosen from, and `plain_votes` are that diff's.
pub fn without_needless_renames(
  sequences: Sequences,
  current: Pairing,
  votes: [Vote],
  plain_votes: [Vote],
) -> Pairing {
  proved require current.is_about(sequences)
  proved require are_about(votes, sequences) and are_about(plain_votes, sequences)
  claim result.is_about(sequences)

  accepted = votes.filter(vote => current.new_of[vote.from] == vote.to)
  var unchanged = List<Vote>()
  for vote in plain_votes {
    if sequences.is_respelled(vote.from, vote.to) { continue }
    if current.allows(sequences, vote.from, vote.to) { unchanged.push(vote) }
  }

  chain_of = label_chains(sequences, accepted)

  // With an i128, the sums can be proved to fit without knowing where the votes came from.
  var gains = List<i128>.filled(sequences.tokens.size, 0)
  for vote in accepted { gains[chain_of[vote.from]] += vote.count }
  for vote in unchanged { gains[chain_of[vote.from]] -= vote.count }

  Pairing(sequences, unchanged.filter(vote => gains[chain_of[vote.from]] <= 0) + accepted)
}

// Ranks pairs of scopes by the uses that their locals would keep, and then by the fewest renames.
fn scope_votes(sequences: Sequences, ranked: [Vote]) -> List<Vote> {
  proved require are_about(ranked, sequences)
  claim are_about(result, sequences)

  // A local counts once for each scope that it lines up with.
  var old_seen = Set<(Id, Id)>(), new_seen = Set<(Id, Id)>()
  var uses = Map<(Id, Id), Int>(), renames = Map<(Id, Id), Int>()
  for vote in ranked {
    // Each entry is fit to be a vote.
    invariant every scopes, count in uses {
      count >= 0 and sequences.has_id(scopes.0) and sequences.has_id(scopes.1)
    }

    (some(from), some(to)) = (sequences.scope(vote.from), sequences.scope(vote.to)) else continue
    if old_seen.has((vote.from, to)) or new_seen.has((from, vote.to)) { continue }

    old_seen.add((vote.from, to))
    new_seen.add((from, vote.to))
    if sequences.is_respelled(vote.from, vote.to) { renames.increment((from, to)) }

    // Unlike a sum, a count is known to fit without knowing where the votes came from.
    for _ in 0..vote.count { uses.increment((from, to)) }
  }

  votes = uses.map(((from, to), count) => Vote { from, to, count })
  votes.sorted_by(vote => (-vote.count, renames.get((vote.from, vote.to)) else 0))
}

// Drops the votes for two locals whose scopes aren't paired with each other.
fn between_partners(sequences: Sequences, votes: [Vote], scopes: Pairing) -> List<Vote> {
  proved require are_about(votes, sequences) and scopes.is_about(sequences)
  claim are_about(result, sequences)

  var kept = List<Vote>()
  for vote in votes {
    if sequences.scope(vote.from) is some(scope)
        and scopes.new_of[scope] != sequences.scope(vote.to) {
      continue
    }

    kept.push(vote)
  }

  kept
}

fn by_rank(sequences: Sequences, ranked: [Vote]) -> Pairing {
  proved require are_about(ranked, sequences)
  claim result.is_about(sequences)

  var pairing = Pairing(sequences, ranked)
  split_pairs(edit pairing, sequences, ranked)
  pairing
}

// One pair can keep two others out. If `b` to `x` and `a` to `y` have more votes together than `a`
// to `x`, and `b` and `y` are still free, this takes those two in its place.
fn split_pairs(edit pairing: Pairing, sequences: Sequences, ranked: [Vote]) {
  proved require are_about(ranked, sequences) and pairing.is_about(sequences)
  claim pairing.is_about(sequences)

  // Each paired name's best vote with a free one.
  var for_old = Map<Id, Vote>(), for_new = Map<Id, Vote>()
  for vote in ranked {
    invariant every _, best in for_old { sequences.has_id(best.from) and sequences.has_id(best.to) }
    invariant every _, best in for_new { sequences.has_id(best.from) and sequences.has_id(best.to) }

    match (pairing.new_of[vote.from], pairing.old_of[vote.to]) {
      (some(_), none) => _ = for_old.get_or_insert(vote.from, vote)
      (none, some(_)) => _ = for_new.get_or_insert(vote.to, vote)
      else => {}
    }
  }

  for vote in ranked {
    if pairing.new_of[vote.from] != vote.to { continue }
    one = for_old.get(vote.from) else continue
    other = for_new.get(vote.to) else continue
    are_free = pairing.old_of[one.to] is none and pairing.new_of[other.from] is none
    if are_free and one.count > vote.count - other.count {
      pairing.pair(sequences, one.from, one.to)
      pairing.pair(sequences, other.from, other.to)
    }
  }
}

// Gives an old name the same label as the one that had its new spelling, in the same scope.
fn label_chains(sequences: Sequences, accepted: [Vote]) -> List<Int> {
  proved require are_about(accepted, sequences)
  claim result.size == sequences.tokens.size and every label in result { sequences.has_id(label) }

  var old_locals = Map<Local, Id>()
  for id in sequences.before {
    if sequences.locals[id] is some(local) { old_locals[local] = id }
  }

  var chains = graph.UnionFind.new()
  for vote in accepted {
    successor = match (sequences.locals[vote.from], sequences.locals[vote.to]) {
      (some(from), some(to)) =>
        old_locals.get(Local { ..from, spelling: to.spelling }) else continue
      else => vote.to
    }

    _ = chains.union(vote.from, successor)
  }

  chains.labels(sequences.tokens.size)
}
