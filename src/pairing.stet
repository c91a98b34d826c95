// Which old name the search takes to have become which new one. pair_names.stet chooses that.

import ./evidence { Vote, are_about }
import ./link { Link }
import ./sequences { Id, Sequences }

// Each name's counterpart in the other sequence, by id, and each scope's partner.
pub data Pairing {
  new_of: List<Id?>,
  old_of: List<Id?>,
  new_scopes: Map<Id, Id> = Map(),
  taken_scopes: Set<Id> = Set(),
}

pub spec fn Pairing.is_about(self, sequences: Sequences) -> Bool {
  @new_of.size == sequences.tokens.size == @old_of.size
    and (every counterpart in @new_of { is_known(counterpart, sequences) })
    and every counterpart in @old_of { is_known(counterpart, sequences) }
}

pub spec fn is_known(counterpart: Id?, sequences: Sequences) -> Bool {
  if counterpart is some(id) { sequences.has_id(id) }
}

// Accepts each vote in turn, unless an earlier one has taken either of its names or their scopes.
pub fn Pairing.new(sequences: Sequences, ranked: [Vote]) -> Pairing {
  proved require are_about(ranked, sequences)
  claim result.is_about(sequences)

  unpaired = List<Id?>.filled(sequences.tokens.size, none)
  var pairing = Pairing { new_of: unpaired, old_of: unpaired }
  for vote in ranked {
    are_free = pairing.new_of[vote.from] is none and pairing.old_of[vote.to] is none
    if are_free and pairing.allows(sequences, vote.from, vote.to) {
      pairing.pair(sequences, vote.from, vote.to)
    }
  }

  pairing
}

// Whether pairing two names would leave each scope with at most one partner.
pub fn Pairing.allows(self, sequences: Sequences, from: Id, to: Id) -> Bool {
  proved require sequences.has_id(from) and sequences.has_id(to)

  (some(scope), some(partner)) = (sequences.scope(from), sequences.scope(to)) else return true
  if @new_scopes.get(scope) is some(found) {
    found == partner
  } else {
    not @taken_scopes.has(partner)
  }
}

// If either name had a counterpart, the caller has to free that or pair it too.
pub fn Pairing.pair(edit self, sequences: Sequences, from: Id, to: Id) {
  proved require @is_about(sequences) and sequences.has_id(from) and sequences.has_id(to)
  claim @is_about(sequences)

  @new_of[from] = to
  @old_of[to] = from
  if sequences.scope(from) is some(scope) and sequences.scope(to) is some(partner) {
    @new_scopes[scope] = partner
    @taken_scopes.add(partner)
  }
}

// Whether renaming makes a link's two tokens equal.
pub fn Pairing.keeps(self, sequences: Sequences, link: Link) -> Bool {
  proved require link.is_inside(sequences.before.size, sequences.after.size)
    and @is_about(sequences)

  (from, to) = (sequences.before[link.before], sequences.after[link.after])
  if sequences.needs_pairing(from) { @new_of[from] == to } else { from == to }
}

// A link saves removing one token and adding another, but may need a replacement instead.
pub fn Pairing.saving(self, sequences: Sequences, link: Link) -> u8 {
  proved require link.is_inside(sequences.before.size, sequences.after.size)
    and @is_about(sequences)

  if @keeps(sequences, link) { 2 } else { 1 }
}

pub fn Pairing.savings(self, sequences: Sequences, links: [Link]) -> Int {
  proved require sequences.is_aligned_by(links) and @is_about(sequences)

  links.sum(link => Int(@saving(sequences, link)))
}
