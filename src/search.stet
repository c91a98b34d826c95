// Looks for a renaming and an alignment that leave few edits. It only proposes them, so a poor
// choice here can make a comparison longer, but not wrong.

import ./align
import ./edits { Link }
import ./evidence { Pairing }
import ./replacements
import ./sequences { Sequences, any_name }
import ./token { Token }

// `pairs` has the old and new spellings of each name that has a counterpart.
pub data Proposal { pairs: List<(Text, Text)>, links: List<Link> }

pub fn propose(before: [Token], after: [Token], pinned: [Text]) -> Proposal {
  sequences = Sequences(before, after, pinned)
  by_shape = align.equal_keys(
    sequences.before.map(id => sequences.shape(id)),
    sequences.after.map(id => sequences.shape(id)),
  )

  first_guess = evidence.by_majority(sequences, evidence.gather(sequences, by_shape))
  links = replacements.link_up(sequences, realign(sequences, first_guess))
  pairing = evidence.by_majority(sequences, evidence.gather(sequences, links))
  Proposal { pairs: spell_out(sequences, pairing), links }
}

// A paired name matches only its counterpart, and the unpaired ones all match each other.
fn realign(sequences: Sequences, pairing: Pairing) -> List<Link> {
  align.equal_keys(
    sequences.before.map(id => pairing.new_of[id] else sequences.shape(id)),
    sequences.after.map(id => if pairing.old_of[id] is none { sequences.shape(id) } else { id }),
  )
}

fn spell_out(sequences: Sequences, pairing: Pairing) -> List<(Text, Text)> {
  var pairs = List<(Text, Text)>()
  for from, counterpart in pairing.new_of {
    to = counterpart else continue
    pairs.push((sequences.tokens[from].spelling(), sequences.tokens[to].spelling()))
  }

  pairs
}
