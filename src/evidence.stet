// Works out which old name became which new one, from the places where they line up.

import graph
import ./link { Link }
import ./sequences { Id, Local, Sequences }

// An alignment puts the new name `to` in place of the old name `from`, this many times.
pub data Vote { from: Id, to: Id, count: Count }
pub type Count = Int where it >= 0

pub spec fn are_about(votes: [Vote], sequences: Sequences) -> Bool {
  every vote in votes { sequences.has_id(vote.from) and sequences.has_id(vote.to) }
}

// Returns a vote for each two linked names that can be paired, in order of first appearance.
pub fn gather(sequences: Sequences, links: [Link]) -> List<Vote> {
  proved require sequences.is_aligned_by(links)
  claim are_about(result, sequences)

  var counts = Map<(Id, Id), Int>()
  for link in links {
    from = sequences.before[link.before]
    to = sequences.after[link.after]
    if sequences.can_pair(from, to) { counts.increment((from, to)) }
  }

  counts.map(((from, to), count) => Vote { from, to, count })
}

// Each name's counterpart in the other sequence, by id, and each scope's partner.
pub data Pairing {
  new_of: List<Id?>,
  old_of: List<Id?>,
  new_scopes: Map<Id, Id> = Map(),
  taken_scopes: Set<Id> = Set(),
}

pub spec fn Pairing.is_about(self, sequences: Sequences) -> Bool {
  @new_of.size == sequences.tokens.size == @old_of.size
    and (every counterpart in @new_of { is_known(counterpart, sequences) })
    and every counterpart in @old_of { is_known(counterpart, sequences) }
}

spec fn is_known(counterpart: Id?, sequences: Sequences) -> Bool {
  if counterpart is some(id) { sequences.has_id(id) }
}

// Whether renaming makes a link's two tokens equal.
pub fn Pairing.keeps(self, sequences: Sequences, link: Link) -> Bool {
  proved require link.is_inside(sequences.before.size, sequences.after.size)
    and @is_about(sequences)

  (from, to) = (sequences.before[link.before], sequences.after[link.after])
  if sequences.needs_pairing(from) { @new_of[from] == to } else { from == to }
}

// A link saves removing one token and adding another, but may need a replacement instead.
pub fn Pairing.saving(self, sequences: Sequences, link: Link) -> u8 {
  proved require link.is_inside(sequences.before.size, sequences.after.size)
    and @is_about(sequences)

  if @keeps(sequences, link) { 2 } else { 1 }
}

pub fn Pairing.savings(self, sequences: Sequences, links: [Link]) -> Int {
  proved require sequences.is_aligned_by(links) and @is_about(sequences)

  links.sum(link => Int(@saving(sequences, link)))
}

// Whether pairing two names would leave each scope with at most one partner.
pub fn Pairing.allows(self, sequences: Sequences, from: Id, to: Id) -> Bool {
  proved require sequences.has_id(from) and sequences.has_id(to)

  (some(scope), some(partner)) = (sequences.scope(from), sequences.scope(to)) else return true
  if @new_scopes.get(scope) is some(found) {
    found == partner
  } else {
    not @taken_scopes.has(partner)
  }
}

// Accepts each vote in turn, unless an earlier one has taken either of its names or their scopes.
pub fn Pairing.new(sequences: Sequences, ranked: [Vote]) -> Pairing {
  proved require are_about(ranked, sequences)
  claim result.is_about(sequences)

  unpaired = List<Id?>.filled(sequences.tokens.size, none)
  var pairing = Pairing { new_of: unpaired, old_of: unpaired }
  for vote in ranked {
    are_free = pairing.new_of[vote.from] is none and pairing.old_of[vote.to] is none
    if are_free and pairing.allows(sequences, vote.from, vote.to) {
      pairing.pair(sequences, vote.from, vote.to)
    }
  }

  pairing
}

// Pairs the names that line up most often. In a tie, a name keeps its spelling.
pub fn by_majority(sequences: Sequences, votes: [Vote]) -> Pairing {
  proved require are_about(votes, sequences)
  claim result.is_about(sequences)

  ranked = votes.sorted_by(vote => (-vote.count, sequences.is_respelled(vote.from, vote.to)))
  if not sequences.has_locals { return by_rank(sequences, ranked) }

  scopes = by_rank(sequences, scope_votes(sequences, ranked))
  by_rank(sequences, between_partners(sequences, ranked, scopes))
}

// The same, but only for names that are used more than once. Any other pair has just the place
// where it was found in its favor, so it would only hold the next alignment to that place.
pub fn of_reused_names(sequences: Sequences, votes: [Vote]) -> Pairing {
  proved require are_about(votes, sequences)
  claim result.is_about(sequences)

  (old_uses, new_uses) =
    (sequences.count_uses(sequences.before), sequences.count_uses(sequences.after))
  by_majority(sequences, votes.filter(vote => old_uses[vote.from] > 1 and new_uses[vote.to] > 1))
}

// Drops the votes for two locals whose scopes aren't paired with each other.
fn between_partners(sequences: Sequences, votes: [Vote], scopes: Pairing) -> List<Vote> {
  proved require are_about(votes, sequences) and scopes.is_about(sequences)
  claim are_about(result, sequences)

  var kept = List<Vote>()
  for vote in votes {
    if sequences.scope(vote.from) is some(scope)
        and scopes.new_of[scope] != sequences.scope(vote.to) {
      continue
    }

    kept.push(vote)
  }

  kept
}

// Ranks pairs of scopes by the uses that their locals would keep, and then by the fewest renames.
fn scope_votes(sequences: Sequences, ranked: [Vote]) -> List<Vote> {
  proved require are_about(ranked, sequences)
  claim are_about(result, sequences)

  // A local counts once for each scope that it lines up with.
  var old_seen = Set<(Id, Id)>(), new_seen = Set<(Id, Id)>()
  var uses = Map<(Id, Id), Int>(), renames = Map<(Id, Id), Int>()
  for vote in ranked {
    // Each entry is fit to be a vote.
    invariant every scopes, count in uses {
      count >= 0 and sequences.has_id(scopes.0) and sequences.has_id(scopes.1)
    }

    (some(from), some(to)) = (sequences.scope(vote.from), sequences.scope(vote.to)) else continue
    if old_seen.has((vote.from, to)) or new_seen.has((from, vote.to)) { continue }

    old_seen.add((vote.from, to))
    new_seen.add((from, vote.to))
    if sequences.is_respelled(vote.from, vote.to) { renames.increment((from, to)) }

    // Unlike a sum, a count is known to fit without knowing where the votes came from.
    for _ in 0..vote.count { uses.increment((from, to)) }
  }

  votes = uses.map(((from, to), count) => Vote { from, to, count })
  votes.sorted_by(vote => (-vote.count, renames.get((vote.from, vote.to)) else 0))
}

fn by_rank(sequences: Sequences, ranked: [Vote]) -> Pairing {
  proved require are_about(ranked, sequences)
  claim result.is_about(sequences)

  var pairing = Pairing(sequences, ranked)
  pairing.split_pairs(sequences, ranked)
  pairing
}

// One pair can keep two others out. If `b` to `x` and `a` to `y` have more votes together than `a`
// to `x`, and `b` and `y` are still free, this takes those two in its place.
fn Pairing.split_pairs(edit self, sequences: Sequences, ranked: [Vote]) {
  proved require are_about(ranked, sequences) and @is_about(sequences)
  claim @is_about(sequences)

  // Each paired name's best vote with a free one.
  var for_old = Map<Id, Vote>(), for_new = Map<Id, Vote>()
  for vote in ranked {
    invariant every _, best in for_old { sequences.has_id(best.from) and sequences.has_id(best.to) }
    invariant every _, best in for_new { sequences.has_id(best.from) and sequences.has_id(best.to) }

    match (@new_of[vote.from], @old_of[vote.to]) {
      (some(_), none) => _ = for_old.get_or_insert(vote.from, vote)
      (none, some(_)) => _ = for_new.get_or_insert(vote.to, vote)
      else => {}
    }
  }

  for vote in ranked {
    if @new_of[vote.from] != vote.to { continue }
    one = for_old.get(vote.from) else continue
    other = for_new.get(vote.to) else continue
    are_free = @old_of[one.to] is none and @new_of[other.from] is none
    if are_free and one.count > vote.count - other.count {
      @pair(sequences, one.from, one.to)
      @pair(sequences, other.from, other.to)
    }
  }
}

fn Pairing.pair(edit self, sequences: Sequences, from: Id, to: Id) {
  proved require @is_about(sequences) and sequences.has_id(from) and sequences.has_id(to)
  claim @is_about(sequences)

  @new_of[from] = to
  @old_of[to] = from
  if sequences.scope(from) is some(scope) and sequences.scope(to) is some(partner) {
    @new_scopes[scope] = partner
    @taken_scopes.add(partner)
  }
}

// Two names that were paired, and the counterparts that they had until then. `pairs_scopes` is
// true if that made partners of their scopes.
pub data Change { from: Id, to: Id, former_to: Id?, former_from: Id?, pairs_scopes: Bool }

pub spec fn Change.is_about(self, sequences: Sequences) -> Bool {
  sequences.has_id(@from)
    and sequences.has_id(@to)
    and is_known(@former_to, sequences)
    and is_known(@former_from, sequences)
}

// Pairs two names, and frees their counterparts.
pub fn Pairing.pair_anew(edit self, sequences: Sequences, from: Id, to: Id) -> Change {
  proved require @is_about(sequences) and sequences.has_id(from) and sequences.has_id(to)
  claim @is_about(sequences) and result.is_about(sequences)

  pairs_scopes = sequences.scope(from) is some(scope) and not @new_scopes.has(scope)
  change = Change { from, to, former_to: @new_of[from], former_from: @old_of[to], pairs_scopes }
  if change.former_to is some(id) { @old_of[id] = none }
  if change.former_from is some(id) { @new_of[id] = none }
  @pair(sequences, from, to)
  change
}

pub fn Pairing.undo(edit self, sequences: Sequences, change: Change) {
  proved require @is_about(sequences) and change.is_about(sequences)
  claim @is_about(sequences)

  @new_of[change.from] = change.former_to
  @old_of[change.to] = change.former_from
  if change.former_to is some(id) { @old_of[id] = change.from }
  if change.former_from is some(id) { @new_of[id] = change.to }
  if change.pairs_scopes
      and sequences.scope(change.from) is some(scope)
      and @new_scopes.swap_remove(scope) is some(partner) {
    _ = @taken_scopes.swap_remove(partner)
  }
}

// Keeps each of the guide's pairs that has a vote, and pairs the other names by majority.
pub fn following(sequences: Sequences, votes: [Vote], guide: Pairing) -> Pairing {
  proved require are_about(votes, sequences) and guide.is_about(sequences)
  claim result.is_about(sequences)

  Pairing(sequences, votes.sorted_by(vote => (guide.new_of[vote.from] != vote.to, -vote.count)))
}

// The same, except that a tie goes against the pair in `current`.
pub fn favoring_rivals(sequences: Sequences, votes: [Vote], current: Pairing) -> Pairing {
  proved require are_about(votes, sequences) and current.is_about(sequences)
  claim result.is_about(sequences)

  Pairing(sequences, votes.sorted_by(vote => (-vote.count, current.new_of[vote.from] == vote.to)))
}

// Pairs each name that ever lines up with itself, and then the rest by majority.
pub fn favoring_spelling(sequences: Sequences, votes: [Vote]) -> Pairing {
  proved require are_about(votes, sequences)
  claim result.is_about(sequences)

  Pairing(sequences, votes.sorted_by(vote => (vote.from != vote.to, -vote.count)))
}

// Undoes each chain of renames, such as a to b and b to c, whose names line up just as often in an
// ordinary diff. `votes` are what `current` was chosen from, and `plain_votes` are that diff's.
pub fn without_needless_renames(
  sequences: Sequences,
  current: Pairing,
  votes: [Vote],
  plain_votes: [Vote],
) -> Pairing {
  proved require current.is_about(sequences)
  proved require are_about(votes, sequences) and are_about(plain_votes, sequences)
  claim result.is_about(sequences)

  accepted = votes.filter(vote => current.new_of[vote.from] == vote.to)
  var unchanged = List<Vote>()
  for vote in plain_votes {
    if sequences.is_respelled(vote.from, vote.to) { continue }
    if current.allows(sequences, vote.from, vote.to) { unchanged.push(vote) }
  }

  chain_of = label_chains(sequences, accepted)

  // With an i128, the sums can be proved to fit without knowing where the votes came from.
  var gains = List<i128>.filled(sequences.tokens.size, 0)
  for vote in accepted { gains[chain_of[vote.from]] += vote.count }
  for vote in unchanged { gains[chain_of[vote.from]] -= vote.count }

  Pairing(sequences, unchanged.filter(vote => gains[chain_of[vote.from]] <= 0) + accepted)
}

// Gives an old name the same label as the one that had its new spelling, in the same scope.
fn label_chains(sequences: Sequences, accepted: [Vote]) -> List<Int> {
  proved require are_about(accepted, sequences)
  claim result.size == sequences.tokens.size and every label in result { sequences.has_id(label) }

  var old_locals = Map<Local, Id>()
  for id in sequences.before {
    if sequences.locals[id] is some(local) { old_locals[local] = id }
  }

  var chains = graph.UnionFind.new()
  for vote in accepted {
    successor = match (sequences.locals[vote.from], sequences.locals[vote.to]) {
      (some(from), some(to)) =>
        old_locals.get(Local { ..from, spelling: to.spelling }) else continue
      else => vote.to
    }

    _ = chains.union(vote.from, successor)
  }

  chains.labels(sequences.tokens.size)
}
