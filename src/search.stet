// Looks for a renaming and an alignment that leave few edits. It only proposes them, so a poor
// choice here can make a comparison longer, but not wrong.

import ./align { Weighted }
import ./candidate { Candidate, cheaper, judge }
import ./keys { Keys }
import ./lines/pair_similar { Outlines }
import ./link { Link, is_alignment }
import ./pair_names
import ./pairing { Pairing }
import ./plain_diff
import ./replacements
import ./sections
import ./sequences { Sequences }
import ./shapes
import ./slide
import ./token { Token }
import ./trimming

// Related sequences settle in a few rounds. Unrelated ones could go on gaining a token at a time.
const max_rounds = 8

// `pairs` has each old name that has a counterpart, and that counterpart.
pub data Proposal { pairs: List<(Token, Token)>, links: List<Link> }

pub fn propose(before: [Token], after: [Token], pinned: [Text]) -> Proposal {
  claim is_alignment(result.links, before.size, after.size)

  best_proposal(Sequences(before, after, pinned))
}

// The order of the stages matters. Each of the first three keeps the earlier answer in a tie, and
// the second and third go by that answer's cost to skip work. The fourth settles whichever won.
fn best_proposal(sequences: Sequences) -> Proposal {
  claim sequences.is_aligned_by(result.links)

  by_spelling = start_from_spelling(sequences)
  var best = search_by_tokens(sequences, by_spelling)
  best = try_similar_lines(sequences, best, by_spelling)
  best = try_ordinary_diff(sequences, best, by_spelling)
  best = settle_trimming(sequences, best)
  Proposal { pairs: spell_out(sequences, best.pairing), links: best.links }
}

// Stage 1 diffs the tokens in several ways, refines each, and takes the cheapest.
fn search_by_tokens(sequences: Sequences, by_spelling: Candidate) -> Candidate {
  proved require by_spelling.is_about(sequences)
  claim result.is_about(sequences)

  var best = refine(sequences, by_spelling)
  for detail in shapes.Detail.all {
    best = cheaper(best, refine(sequences, start_from_shape(sequences, detail)))
  }

  // Only locals divide a sequence into sections.
  if sequences.has_locals {
    best = cheaper(best, refine(sequences, start_from_sections(sequences)))
  }

  restore_spellings(sequences, best, by_spelling)
}

// Stage 2 starts again from lines that resemble each other, which a diff of tokens can miss.
fn try_similar_lines(
  sequences: Sequences,
  take best: Candidate,
  by_spelling: Candidate,
) -> Candidate {
  proved require best.is_about(sequences) and by_spelling.is_about(sequences)
  claim result.is_about(sequences)

  // Nothing is shorter than only adding, or only removing.
  if best.cost.distance <= (sequences.before.size - sequences.after.size).abs() { return best }

  // At the same cost, fewer links means that fewer names are replaced.
  other = search_by_lines(sequences, best.cost.distance)
  if (other.cost, other.links.size) >= (best.cost, best.links.size) { return best }

  // This answer owes nothing to stage 1, so it lacks the spellings that were restored there.
  restore_spellings(sequences, other, by_spelling)
}

// Stage 3 sees to it that no answer is longer than an ordinary diff.
fn try_ordinary_diff(
  sequences: Sequences,
  take best: Candidate,
  by_spelling: Candidate,
) -> Candidate {
  proved require best.is_about(sequences)
  claim result.is_about(sequences)

  if ordinary_diff_floor(sequences, by_spelling) is some(floor) and best.cost.distance <= floor {
    return best
  }

  links = plain_diff.kept_items(sequences.before, sequences.after)
  cheaper(best, Candidate(sequences, replacements.fill_gaps(sequences, links), :unchanged))
}

// Returns a distance that an ordinary diff can't go below, if that's known without running it.
// `by_spelling` is that diff after adjusting, which only saves tokens, but can tear a line that was
// whole. So its torn edits are left out. With locals it's another diff, which ignores their scopes.
fn ordinary_diff_floor(sequences: Sequences, by_spelling: Candidate) -> i128? {
  if sequences.has_locals { none } else { i128(by_spelling.cost.distance) - by_spelling.cost.torn }
}

// Stage 4 links the tokens that will be trimmed from each edit, and pairs any names that then face
// each other. There are no costs to compare, since `edits.find` trims the edits in any case.
fn settle_trimming(sequences: Sequences, take best: Candidate) -> Candidate {
  proved require best.is_about(sequences)
  claim result.is_about(sequences)

  trimmed = trimming.link_trimmed(sequences, best.pairing, best.links)
  if trimmed == best.links { return best }

  links = replacements.fill_gaps(sequences, trimmed)
  Candidate(sequences, links, :guide(best.pairing))
}

// Lines up the names that are spelled alike. A global is then paired with itself, but a local's
// scope may have a new number, so it takes a majority to find its partner.
fn start_from_spelling(sequences: Sequences) -> Candidate {
  claim result.is_about(sequences)

  links = link_by(sequences, Keys.by_spelling(sequences))
  if sequences.has_locals {
    judge(sequences, links)
  } else {
    Candidate(sequences, links, :unchanged)
  }
}

fn start_from_shape(sequences: Sequences, detail: shapes.Detail) -> Candidate {
  claim result.is_about(sequences)

  judge(sequences, link_by(sequences, Keys.by_shape(sequences, detail)))
}

fn start_from_sections(sequences: Sequences) -> Candidate {
  claim result.is_about(sequences)

  keys = Keys.by_shape(sequences, :nothing)
  equal = align.equal_keys_between(keys.before, keys.after, sections.matching_starts(sequences))
  judge(sequences, adjusted(sequences, keys, equal))
}

// Alternates between realigning and pairing, until that stops helping.
fn refine(sequences: Sequences, take start: Candidate) -> Candidate {
  proved require start.is_about(sequences)
  claim result.is_about(sequences)

  var best = start
  for _ in 0..max_rounds { best = improve(sequences, best) else break }

  best
}

fn improve(sequences: Sequences, current: Candidate) -> Candidate? {
  proved require current.is_about(sequences)
  claim if result is some(better) { better.is_about(sequences) }

  realigned = realign(sequences, current.pairing)
  if realigned.cost < current.cost { return realigned }

  // An alignment favors the pairs that it was made for, so a rival that still ties is often right.
  rivals = pair_names.favoring_rivals(sequences, current.votes, current.pairing)
  if rivals == current.pairing { return none }
  challenger = realign(sequences, rivals)
  if challenger.cost < current.cost { challenger } else { none }
}

fn realign(sequences: Sequences, guide: Pairing) -> Candidate {
  proved require guide.is_about(sequences)
  claim result.is_about(sequences)

  judge(sequences, link_by(sequences, Keys.by_pairing(sequences, guide)))
}

// This has rounds of its own, since `refine` would give up a line's names to keep its number.
fn search_by_lines(sequences: Sequences, limit: Int) -> Candidate {
  proved require limit >= 0
  claim result.is_about(sequences)

  outlines = Outlines(sequences)
  var keys = Keys.by_shape(sequences, :nothing)
  var pairs = outlines.pair_up(keys, limit)
  var best = judge_lines(sequences, outlines, keys, pairs)
  for _ in 0..max_rounds {
    keys = Keys.by_pairing(sequences, pair_names.if_reused(sequences, best.votes))
    pairs = outlines.pair_again(keys, pairs)
    candidate = judge_lines(sequences, outlines, keys, pairs)
    if candidate.cost >= best.cost { break }
    best = candidate
  }

  best
}

fn judge_lines(sequences: Sequences, outlines: Outlines, keys: Keys, pairs: [Link]) -> Candidate {
  proved require keys.cover(sequences) and outlines.are_covered_by(keys)
  proved require outlines.are_aligned_by(pairs)
  claim result.is_about(sequences)

  judge(sequences, replacements.link_up(sequences, outlines.link_tokens(keys, pairs)))
}

// Shapes can't tell a list of names that gained an item from one whose names all moved along. This
// goes back to the old spellings wherever that costs nothing.
fn restore_spellings(
  sequences: Sequences,
  take current: Candidate,
  by_spelling: Candidate,
) -> Candidate {
  proved require current.is_about(sequences) and by_spelling.is_about(sequences)
  claim result.is_about(sequences)

  guide = pair_names.without_needless_renames(
    sequences, current.pairing, current.votes, by_spelling.votes,
  )
  if guide == current.pairing { return current }

  other = realign(sequences, guide)
  proposed = other.links.map(link => other.pairing.saving(sequences, link))
  existing = current.links.map(link => current.pairing.saving(sequences, link))
  links = align.splice(
    Weighted { links: other.links, weights: proposed },
    Weighted { links: current.links, weights: existing },
  )

  cheaper(current, judge(sequences, links))
}

// Aligns the sequences, given a key for each of their tokens.
fn link_by(sequences: Sequences, keys: Keys) -> List<Link> {
  proved require keys.cover(sequences)
  claim sequences.is_aligned_by(result)

  adjusted(sequences, keys, align.equal_keys(keys.before, keys.after))
}

// Adds the names that replace each other to the links between equal keys, and places each gap.
fn adjusted(sequences: Sequences, keys: Keys, equal: [Link]) -> List<Link> {
  proved require keys.cover(sequences) and sequences.is_aligned_by(equal)
  claim sequences.is_aligned_by(result)

  var links = replacements.link_up(sequences, equal)
  slide.gaps(edit links, sequences, keys)

  // Sliding can bring two names face to face in a gap.
  replacements.fill_gaps(sequences, links)
}

fn spell_out(sequences: Sequences, pairing: Pairing) -> List<(Token, Token)> {
  proved require pairing.is_about(sequences)

  var pairs = List<(Token, Token)>()
  for from, counterpart in pairing.new_of {
    to = counterpart else continue
    pairs.push((sequences.tokens[from], sequences.tokens[to]))
  }

  pairs
}
