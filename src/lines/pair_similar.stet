// Lines up whole lines, by how alike they are. A diff of tokens loses its place among very many
// changes, and can't tell which of two equally short answers keeps each name with its uses.

import ../align
import ../band
import ../guides
import ../keys { Keys }
import ../link { Link, is_alignment }
import ../sequences { Sequences }
import ./sketches { Outline, Sketch }

// How many pairs of lines are tried on each side of a guide, so that the time is in proportion to
// the number of tokens. With the extra ones, every pair is tried for up to about a thousand lines.
const tries_per_token = 4
const extra_tries = 1_000_000

// How many lines are tried on each side of a guide that's expected to be nearly right.
const near_reach = 16

// A number that's more than one in this many tokens is a constant, and not a line's number.
const constant_share = 250

pub data Outlines { before: Outline, after: Outline }

pub spec fn Outlines.are_covered_by(self, keys: Keys) -> Bool {
  keys.before.size == @before.size and keys.after.size == @after.size
}

// Whether some links are an alignment of the lines.
pub spec fn Outlines.are_aligned_by(self, pairs: [Link]) -> Bool {
  is_alignment(pairs, @before.edges.size - 1, @after.edges.size - 1)
}

pub fn Outlines.new(sequences: Sequences) -> Outlines {
  claim result.before.size == sequences.before.size and result.after.size == sequences.after.size

  numbers = line_numbers(sequences)
  Outlines {
    before: Outline(sequences, sequences.before, sequences.before_lines, numbers),
    after: Outline(sequences, sequences.after, sequences.after_lines, numbers),
  }
}

// Says of each id whether it may be a line's number. Those would pair the wrong lines.
fn line_numbers(sequences: Sequences) -> List<Bool> {
  claim result.size == sequences.tokens.size

  (old_uses, new_uses) =
    (sequences.count_uses(sequences.before), sequences.count_uses(sequences.after))
  limit = 1 + max(sequences.before.size, sequences.after.size) / constant_share
  List.filled_by(sequences.tokens.size, id => {
    max(old_uses[id], new_uses[id]) <= limit
      and sequences.tokens[id] is :fixed(text)
      and text.bytes.any(byte => byte.is_digit())
  })
}

// Returns links between lines. It needn't find an alignment that has more than `limit` changes.
pub fn Outlines.pair_up(self, keys: Keys, limit: Int) -> List<Link> {
  proved require @are_covered_by(keys) and limit >= 0
  claim @are_aligned_by(result)

  (before, after) = (@before.sketches(keys.before), @after.sketches(keys.after))
  line_count = max(before.size, after.size)
  reach = (tries_per_token * (@before.size + @after.size) + extra_tries) / (line_count + 1)
  needed = min(line_count, limit)
  if needed <= reach { return best_near(before, after, [], needed).links }

  // Many changes to fixed tokens spoil the first guide, and many added lines spoil the second.
  // Added copies of the same code can mislead both.
  candidates = [
    guides.by_stretches(before.map(line => line.form), after.map(line => line.form)),
    guides.by_stretches(before.map(line => line.distances()), after.map(line => line.distances())),
    guides.by_samples(before.map(line => line.hash()), after.map(line => line.hash())),
  ]

  var rough = best_near(before, after, [], near_reach)
  for guide in candidates {
    if guide.is_empty() { continue }
    other = best_near(before, after, guide, near_reach)
    if other.worth > rough.worth { rough = other }
  }

  best_near(before, after, rough.links, reach).links
}

// The same, for lines that are already paired roughly.
pub fn Outlines.pair_again(self, keys: Keys, pairs: [Link]) -> List<Link> {
  proved require @are_covered_by(keys) and @are_aligned_by(pairs)
  claim @are_aligned_by(result)

  best_near(@before.sketches(keys.before), @after.sketches(keys.after), pairs, near_reach).links
}

fn best_near(before: [Sketch], after: [Sketch], guide: [Link], reach: Int) -> band.Best {
  proved require is_alignment(guide, before.size, after.size) and 0 <= reach <= 1 << 60
  claim is_alignment(result.links, before.size, after.size)

  band.best_links(before, after, guide, reach, sketches.pair_worth, sketches.run_bonus, lead: reach)
}

// Links the tokens that have equal keys, within each pair of lines.
pub fn Outlines.link_tokens(self, keys: Keys, pairs: [Link]) -> List<Link> {
  proved require @are_covered_by(keys) and @are_aligned_by(pairs)
  claim is_alignment(result, @before.size, @after.size)

  var links = List<Link>()
  spec var reached = Link { before: 0, after: 0 }
  for done, pair in pairs {
    invariant reached
      == if done == 0 { Link { before: 0, after: 0 } } else { @start_of(pairs[done - 1].plus(1)) }
    invariant is_alignment(links, reached.before, reached.after)

    (start, end) = (@start_of(pair), @start_of(pair.plus(1)))
    (one, other) = (keys.before[start.before..end.before], keys.after[start.after..end.after])
    align.link_piece(edit links, start, one, other, align.equal_keys)
    spec reached = end
  }

  links
}

fn Outlines.start_of(self, pair: Link) -> Link {
  proved require pair.is_inside(@before.edges.size, @after.edges.size)

  Link { before: @before.edges[pair.before], after: @after.edges[pair.after] }
}
