// Looks for a renaming and an alignment that leave few edits. It only proposes them, so a poor
// choice here can make a comparison longer, but not wrong.

import ./align
import ./link { Link }
import ./evidence { Pairing, Vote }
import ./replacements
import ./sequences { Sequences, any_name }
import ./shapes
import ./slide
import ./token { Token }

// Related sequences settle in a few rounds. Unrelated ones could go on gaining a token at a time.
const max_rounds = 8

// `pairs` has the old and new spellings of each name that has a counterpart.
pub data Proposal { pairs: List<(Text, Text)>, links: List<Link> }

// `distance` counts the tokens that are removed, added or replaced. Renames only break ties.
type Cost { distance: Int, renames: Int }

Cost is Ordered

type Candidate { cost: Cost, links: List<Link>, votes: List<Vote>, pairing: Pairing }

pub fn propose(before: [Token], after: [Token], pinned: [Text]) -> Proposal {
  sequences = Sequences(before, after, pinned)
  by_spelling = start_from_spelling(sequences)
  var best = refine(sequences, by_spelling)
  for detail in shapes.Detail.all {
    candidate = refine(sequences, start_from_shape(sequences, detail))
    if candidate.cost < best.cost { best = candidate }
  }

  if restore_spellings(sequences, best, by_spelling) is some(restored) { best = restored }
  Proposal { pairs: spell_out(sequences, best.pairing), links: best.links }
}

// This is an ordinary diff, so the result is never longer than one.
fn start_from_spelling(sequences: Sequences) -> Candidate {
  links = link_by(sequences, sequences.before, sequences.after)
  votes = evidence.gather(sequences, links)
  pairing = evidence.favoring_spelling(sequences, votes)
  Candidate { cost: cost_of(sequences, links, pairing), links, votes, pairing }
}

fn start_from_shape(sequences: Sequences, detail: shapes.Detail) -> Candidate {
  before = shapes.describe(sequences, sequences.before, detail)
  after = shapes.describe(sequences, sequences.after, detail)
  judge(sequences, link_by(sequences, before, after))
}

// Alternates between realigning and pairing, until that stops helping.
fn refine(sequences: Sequences, take start: Candidate) -> Candidate {
  var best = start
  for _ in 0..max_rounds { best = improve(sequences, best) else break }

  best
}

fn improve(sequences: Sequences, current: Candidate) -> Candidate? {
  realigned = realign(sequences, current.pairing)
  if realigned.cost < current.cost { return realigned }

  // An alignment favors the pairs that it was made for, so a rival that still ties is often right.
  rivals = evidence.favoring_rivals(sequences, current.votes, current.pairing)
  if rivals == current.pairing { return none }
  challenger = realign(sequences, rivals)
  if challenger.cost < current.cost { challenger } else { none }
}

// Shapes can't tell a list of names that gained an item from one whose names all moved along. This
// goes back to the old spellings wherever that costs nothing.
fn restore_spellings(sequences: Sequences, current: Candidate, plain: Candidate) -> Candidate? {
  guide = evidence.without_needless_renames(sequences, current.pairing, current.votes, plain.votes)
  if guide == current.pairing { return none }

  other = realign(sequences, guide)
  links = align.splice(other.links, current.links, (proposed, existing) => {
    savings(sequences, proposed, other.pairing) >= savings(sequences, existing, current.pairing)
  })

  restored = judge(sequences, links)
  if restored.cost < current.cost { restored } else { none }
}

// A name that the guide pairs matches only its counterpart, and the others all match each other.
fn realign(sequences: Sequences, guide: Pairing) -> Candidate {
  before = sequences.before.map(id => guide.new_of[id] else sequences.shape(id))
  after = sequences.after.map(id => if guide.old_of[id] is none { sequences.shape(id) } else { id })
  judge(sequences, link_by(sequences, before, after))
}

// Pairs the names as an alignment suggests.
fn judge(sequences: Sequences, take links: List<Link>) -> Candidate {
  votes = evidence.gather(sequences, links)
  pairing = evidence.by_majority(sequences, votes)
  Candidate { cost: cost_of(sequences, links, pairing), links, votes, pairing }
}

// Aligns the sequences, given a key for each of their tokens.
fn link_by(sequences: Sequences, before: [Int], after: [Int]) -> List<Link> {
  var links = replacements.link_up(sequences, align.equal_keys(before, after))
  slide.gaps(edit links, sequences, slide.Keys { before, after })

  // Sliding can bring two names face to face in a gap.
  replacements.fill_gaps(sequences, links)
}

fn cost_of(sequences: Sequences, links: [Link], pairing: Pairing) -> Cost {
  var renames = 0
  for from, to in pairing.new_of {
    if to is not none and to != from { renames += 1 }
  }

  token_count = sequences.before.size + sequences.after.size
  Cost { distance: token_count - savings(sequences, links, pairing), renames }
}

// Each link saves removing one token and adding another, but may need a replacement instead.
fn savings(sequences: Sequences, links: [Link], pairing: Pairing) -> Int {
  replaced = links.count(link => {
    (from, to) = (sequences.before[link.before], sequences.after[link.after])
    if sequences.is_renamable(from) { pairing.new_of[from] != to } else { from != to }
  })

  2 * links.size - replaced
}

fn spell_out(sequences: Sequences, pairing: Pairing) -> List<(Text, Text)> {
  var pairs = List<(Text, Text)>()
  for from, counterpart in pairing.new_of {
    to = counterpart else continue
    pairs.push((sequences.tokens[from].spelling(), sequences.tokens[to].spelling()))
  }

  pairs
}
