// Looks for a renaming and an alignment that leave few edits. It only proposes them, so a poor
// choice here can make a comparison longer, but not wrong.

import ./align
import ./edits { Link }
import ./evidence { Pairing, Vote }
import ./replacements
import ./sequences { Sequences, any_name }
import ./token { Token }

// Related sequences settle in a few rounds. Unrelated ones could go on gaining a token at a time.
const max_rounds = 8

// `pairs` has the old and new spellings of each name that has a counterpart.
pub data Proposal { pairs: List<(Text, Text)>, links: List<Link> }

// `distance` counts the tokens that are removed, added or replaced. Renames only break ties.
type Cost { distance: Int, renames: Int }

Cost is Ordered

type Candidate { cost: Cost, links: List<Link>, votes: List<Vote>, pairing: Pairing }

pub fn propose(before: [Token], after: [Token], pinned: [Text]) -> Proposal {
  sequences = Sequences(before, after, pinned)
  by_shape = align.equal_keys(
    sequences.before.map(id => sequences.shape(id)),
    sequences.after.map(id => sequences.shape(id)),
  )

  best = refine(sequences, judge(sequences, by_shape))
  Proposal { pairs: spell_out(sequences, best.pairing), links: best.links }
}

// Alternates between realigning and pairing, until that stops helping.
fn refine(sequences: Sequences, take start: Candidate) -> Candidate {
  var best = start
  for _ in 0..max_rounds { best = improve(sequences, best) else break }

  best
}

fn improve(sequences: Sequences, current: Candidate) -> Candidate? {
  realigned = judge(sequences, realign(sequences, current.pairing))
  if realigned.cost < current.cost { return realigned }

  // An alignment favors the pairs that it was made for, so a rival that still ties is often right.
  rivals = evidence.favoring_rivals(sequences, current.votes, current.pairing)
  if rivals == current.pairing { return none }
  challenger = judge(sequences, realign(sequences, rivals))
  if challenger.cost < current.cost { challenger } else { none }
}

// Pairs the names as an alignment suggests, and works out what that leaves to report.
fn judge(sequences: Sequences, matches: [Link]) -> Candidate {
  links = replacements.link_up(sequences, matches)
  votes = evidence.gather(sequences, links)
  pairing = evidence.by_majority(sequences, votes)
  Candidate { cost: cost_of(sequences, links, pairing), links, votes, pairing }
}

fn cost_of(sequences: Sequences, links: [Link], pairing: Pairing) -> Cost {
  unlinked = sequences.before.size + sequences.after.size - 2 * links.size
  replaced = links.count(link => {
    id = sequences.before[link.before]
    (pairing.new_of[id] else id) != sequences.after[link.after]
  })

  var renames = 0
  for from, to in pairing.new_of {
    if to is not none and to != from { renames += 1 }
  }

  Cost { distance: unlinked + replaced, renames }
}

// A paired name matches only its counterpart, and the unpaired ones all match each other.
fn realign(sequences: Sequences, pairing: Pairing) -> List<Link> {
  align.equal_keys(
    sequences.before.map(id => pairing.new_of[id] else sequences.shape(id)),
    sequences.after.map(id => if pairing.old_of[id] is none { sequences.shape(id) } else { id }),
  )
}

fn spell_out(sequences: Sequences, pairing: Pairing) -> List<(Text, Text)> {
  var pairs = List<(Text, Text)>()
  for from, counterpart in pairing.new_of {
    to = counterpart else continue
    pairs.push((sequences.tokens[from].spelling(), sequences.tokens[to].spelling()))
  }

  pairs
}
