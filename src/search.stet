// Looks for a renaming and an alignment that leave few edits. It only proposes them, so a poor
// choice here can make a comparison longer, but not wrong.

import ./align { Weighted }
import ./evidence { Vote }
import ./keys { Keys }
import ./link { Link, is_alignment }
import ./mend
import ./pair_names
import ./pairing { Pairing }
import ./plain_diff
import ./replacements
import ./sections
import ./sequences { Sequences }
import ./shapes
import ./similar_lines { Outlines }
import ./slide
import ./tears
import ./token { Token }

// Related sequences settle in a few rounds. Unrelated ones could go on gaining a token at a time.
const max_rounds = 8

// `pairs` has each old name that has a counterpart, and that counterpart.
pub data Proposal { pairs: List<(Token, Token)>, links: List<Link> }

// `distance` counts the tokens that are removed, added or replaced, and one more for each torn
// edit. The other two only break ties.
type Cost { distance: Int, torn: Int, renames: Int }

Cost is Ordered

type Candidate { cost: Cost, links: List<Link>, votes: List<Vote>, pairing: Pairing }

spec fn Candidate.is_about(self, sequences: Sequences) -> Bool {
  sequences.is_aligned_by(@links)
    and evidence.are_about(@votes, sequences)
    and @pairing.is_about(sequences)
}

pub fn propose(before: [Token], after: [Token], pinned: [Text]) -> Proposal {
  claim is_alignment(result.links, before.size, after.size)

  best_proposal(Sequences(before, after, pinned))
}

fn best_proposal(sequences: Sequences) -> Proposal {
  claim sequences.is_aligned_by(result.links)

  by_spelling = start_from_spelling(sequences)
  var best = refine(sequences, by_spelling)
  for detail in shapes.Detail.all {
    candidate = refine(sequences, start_from_shape(sequences, detail))
    if candidate.cost < best.cost { best = candidate }
  }

  if sequences.has_locals {
    candidate = refine(sequences, start_from_sections(sequences))
    if candidate.cost < best.cost { best = candidate }
  }

  if restore_spellings(sequences, best, by_spelling) is some(restored) { best = restored }
  if improve_by_lines(sequences, best) is some(better) {
    best = restore_spellings(sequences, better, by_spelling) else better
  }

  // Adjusting an ordinary diff saves tokens, but can tear a line that it had whole. With locals,
  // that diff also goes by the scope numbers, which nothing above has looked at.
  if sequences.has_locals
      or best.cost.distance > i128(by_spelling.cost.distance) - by_spelling.cost.torn {
    links = plain_diff.kept_items(sequences.before, sequences.after)
    plain = keep_spellings(sequences, replacements.fill_gaps(sequences, links))
    if plain.cost < best.cost { best = plain }
  }

  best = with_trimmed_edits(sequences, best)
  Proposal { pairs: spell_out(sequences, best.pairing), links: best.links }
}

// Two lists of pins that agree about each name in the sequences get the same proposal.
pub proof fn unused_pins_are_ignored(before: [Token], after: [Token], one: [Text], other: [Text]) {
  require every token in before + after {
    if token.is_name() { one.has(token.spelling()) == other.has(token.spelling()) }
  }

  claim identical(Sequences(before, after, one), Sequences(before, after, other))
  claim if propose(before, after, one) returns first
      and propose(before, after, other) returns second {
    first == second
  }
}

fn start_from_spelling(sequences: Sequences) -> Candidate {
  claim result.is_about(sequences)

  links = link_by(sequences, Keys.by_spelling(sequences))
  if sequences.has_locals { judge(sequences, links) } else { keep_spellings(sequences, links) }
}

// Given the links of an ordinary diff, the result is no longer than that diff.
fn keep_spellings(sequences: Sequences, take links: List<Link>) -> Candidate {
  proved require sequences.is_aligned_by(links)
  claim result.is_about(sequences)

  votes = evidence.gather(sequences, links)
  pairing = pair_names.favoring_spelling(sequences, votes)
  Candidate { cost: cost_of(sequences, links, pairing), links, votes, pairing }
}

fn start_from_shape(sequences: Sequences, detail: shapes.Detail) -> Candidate {
  claim result.is_about(sequences)

  judge(sequences, link_by(sequences, Keys.by_shape(sequences, detail)))
}

fn start_from_sections(sequences: Sequences) -> Candidate {
  claim result.is_about(sequences)

  keys = Keys.by_shape(sequences, :nothing)
  equal = align.equal_keys_between(keys.before, keys.after, sections.matching_starts(sequences))
  judge(sequences, adjusted(sequences, keys, equal))
}

// Alternates between realigning and pairing, until that stops helping.
fn refine(sequences: Sequences, take start: Candidate) -> Candidate {
  proved require start.is_about(sequences)
  claim result.is_about(sequences)

  var best = start
  for _ in 0..max_rounds { best = improve(sequences, best) else break }

  best
}

fn improve(sequences: Sequences, current: Candidate) -> Candidate? {
  proved require current.is_about(sequences)
  claim if result is some(better) { better.is_about(sequences) }

  realigned = realign(sequences, current.pairing)
  if realigned.cost < current.cost { return realigned }

  // An alignment favors the pairs that it was made for, so a rival that still ties is often right.
  rivals = pair_names.favoring_rivals(sequences, current.votes, current.pairing)
  if rivals == current.pairing { return none }
  challenger = realign(sequences, rivals)
  if challenger.cost < current.cost { challenger } else { none }
}

// Tries pairing whole lines in place of a diff.
fn improve_by_lines(sequences: Sequences, current: Candidate) -> Candidate? {
  claim if result is some(better) { better.is_about(sequences) }

  // Nothing is shorter than only adding, or only removing.
  if current.cost.distance <= (sequences.before.size - sequences.after.size).abs() { return none }

  // At the same cost, fewer links means that fewer names are replaced.
  other = start_from_lines(sequences, current.cost.distance)
  if (other.cost, other.links.size) < (current.cost, current.links.size) { other } else { none }
}

// This has rounds of its own, since `refine` would give up a line's names to keep its number.
fn start_from_lines(sequences: Sequences, limit: Int) -> Candidate {
  proved require limit >= 0
  claim result.is_about(sequences)

  outlines = Outlines(sequences)
  var keys = Keys.by_shape(sequences, :nothing)
  var pairs = outlines.pair_up(keys, limit)
  var best = judge_lines(sequences, outlines, keys, pairs)
  for _ in 0..max_rounds {
    keys = Keys.by_pairing(sequences, pair_names.if_reused(sequences, best.votes))
    pairs = outlines.pair_again(keys, pairs)
    candidate = judge_lines(sequences, outlines, keys, pairs)
    if candidate.cost >= best.cost { break }
    best = candidate
  }

  best
}

fn judge_lines(sequences: Sequences, outlines: Outlines, keys: Keys, pairs: [Link]) -> Candidate {
  proved require keys.cover(sequences) and outlines.are_covered_by(keys)
  proved require outlines.are_aligned_by(pairs)
  claim result.is_about(sequences)

  judge(sequences, replacements.link_up(sequences, outlines.link_tokens(keys, pairs)))
}

// Shapes can't tell a list of names that gained an item from one whose names all moved along. This
// goes back to the old spellings wherever that costs nothing.
fn restore_spellings(sequences: Sequences, current: Candidate, plain: Candidate) -> Candidate? {
  proved require current.is_about(sequences) and plain.is_about(sequences)
  claim if result is some(better) { better.is_about(sequences) }

  guide =
    pair_names.without_needless_renames(sequences, current.pairing, current.votes, plain.votes)
  if guide == current.pairing { return none }

  other = realign(sequences, guide)
  proposed = other.links.map(link => other.pairing.saving(sequences, link))
  existing = current.links.map(link => current.pairing.saving(sequences, link))
  links = align.splice(
    Weighted { links: other.links, weights: proposed },
    Weighted { links: current.links, weights: existing },
  )

  restored = judge(sequences, links)
  if restored.cost < current.cost { restored } else { none }
}

fn realign(sequences: Sequences, guide: Pairing) -> Candidate {
  proved require guide.is_about(sequences)
  claim result.is_about(sequences)

  judge(sequences, link_by(sequences, Keys.by_pairing(sequences, guide)))
}

// Pairs the names as an alignment suggests.
fn judge(sequences: Sequences, take links: List<Link>) -> Candidate {
  proved require sequences.is_aligned_by(links)
  claim result.is_about(sequences)

  votes = evidence.gather(sequences, links)
  pairing = pair_names.by_majority(sequences, votes)
  with_whole_lines(sequences, Candidate {
    cost: cost_of(sequences, links, pairing),
    links,
    votes,
    pairing,
  })
}

fn with_whole_lines(sequences: Sequences, take current: Candidate) -> Candidate {
  proved require current.is_about(sequences)
  claim result.is_about(sequences)

  if current.cost.torn == 0 { return current }
  (links, guide) = mend.torn_lines(sequences, current.links, current.votes, current.pairing)
  if links == current.links and guide == current.pairing { return current }

  mended = follow(sequences, links, guide)
  if mended.cost < current.cost { mended } else { current }
}

// Trimming an edit can bring two more names face to face, which may then be paired.
fn with_trimmed_edits(sequences: Sequences, take current: Candidate) -> Candidate {
  proved require current.is_about(sequences)
  claim result.is_about(sequences)

  trimmed = tears.link_trimmed(sequences, current.pairing, current.links)
  if trimmed == current.links { return current }
  follow(sequences, replacements.fill_gaps(sequences, trimmed), current.pairing)
}

// Like `judge`, but keeps each of the guide's pairs that's still linked.
fn follow(sequences: Sequences, take links: List<Link>, guide: Pairing) -> Candidate {
  proved require sequences.is_aligned_by(links) and guide.is_about(sequences)
  claim result.is_about(sequences)

  votes = evidence.gather(sequences, links)
  pairing = pair_names.following(sequences, votes, guide)
  Candidate { cost: cost_of(sequences, links, pairing), links, votes, pairing }
}

// Aligns the sequences, given a key for each of their tokens.
fn link_by(sequences: Sequences, keys: Keys) -> List<Link> {
  proved require keys.cover(sequences)
  claim sequences.is_aligned_by(result)

  adjusted(sequences, keys, align.equal_keys(keys.before, keys.after))
}

// Adds the names that replace each other to the links between equal keys, and places each gap.
fn adjusted(sequences: Sequences, keys: Keys, equal: [Link]) -> List<Link> {
  proved require keys.cover(sequences) and sequences.is_aligned_by(equal)
  claim sequences.is_aligned_by(result)

  var links = replacements.link_up(sequences, equal)
  slide.gaps(edit links, sequences, keys)

  // Sliding can bring two names face to face in a gap.
  replacements.fill_gaps(sequences, links)
}

fn cost_of(sequences: Sequences, links: [Link], pairing: Pairing) -> Cost {
  proved require sequences.is_aligned_by(links) and pairing.is_about(sequences)

  var renames = 0
  for from, to in pairing.new_of {
    if to is some(id) and sequences.is_respelled(from, id) { renames += 1 }
  }

  token_count = sequences.before.size + sequences.after.size
  savings = pairing.savings(sequences, links)
  torn = tears.count(sequences, pairing, links, Link { before: 0, after: 0 }, sequences.end())
  Cost { distance: token_count - savings + torn, torn, renames }
}

fn spell_out(sequences: Sequences, pairing: Pairing) -> List<(Token, Token)> {
  proved require pairing.is_about(sequences)

  var pairs = List<(Token, Token)>()
  for from, counterpart in pairing.new_of {
    to = counterpart else continue
    pairs.push((sequences.tokens[from], sequences.tokens[to]))
  }

  pairs
}
