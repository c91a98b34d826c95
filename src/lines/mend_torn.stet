// Makes torn lines whole. That usually takes a new alignment and a new pair of names at once, which
// the search wouldn't find by changing each in turn. Each place is decided by itself, so that one
// which isn't worth mending doesn't hold back the others.

import ../align
import ../evidence { Vote }
import ../link { Link, is_alignment, rise_between }
import ../pairing { Pairing, is_known }
import ../replacements
import ../sequences { Id, Sequences, any_name }
import ../trimming
import ./count_torn { count_torn_edits }

// The lines from one linked line break to the next.
data Block { start: Link, end: Link }

// Which of a block's lines are paired, if one sequence has more of them.
type Side = top | bottom

// A pairing, and how often each pair of ids is linked.
type Tally { pairing: Pairing, counts: Map<(Id, Id), Int> }

// Returns the mended alignment, and the pairing that it was made for.
pub fn mend_torn_edits(
  sequences: Sequences,
  links: [Link],
  votes: [Vote],
  pairing: Pairing,
) -> (List<Link>, Pairing) {
  proved require sequences.is_aligned_by(links) and pairing.is_about(sequences)
  claim sequences.is_aligned_by(result.0) and result.1.is_about(sequences)

  var tally = Tally {
    pairing,
    counts: Map.of(votes, vote => ((vote.from, vote.to), Int(vote.count))),
  }

  var mended = List<Link>(), rest = links, start = Link { before: 0, after: 0 }
  mended.reserve(links.size)
  while start != sequences.end() {
    invariant is_alignment(mended, start.before, start.after) and tally.pairing.is_about(sequences)
    decreases sequences.before.size - start.before + sequences.after.size - start.after

    first = copy start
    var pending = List<Link>()
    var (block, own) = next_block(sequences, start, rest)
    while tally.torn(sequences, block, own) > 0 {
      invariant block.start == start and block.is_next(sequences, own, rest)
      invariant Block { start: first, end: start }.holds(sequences, pending)
      decreases sequences.before.size - start.before + sequences.after.size - start.after

      pending.append(tally.mend(sequences, block, own))
      (start, rest) = (block.end, rest[own.size..])
      (block, own) = next_block(sequences, start, rest)
    }

    // Their line breaks may be linked wrongly too, as a diff can scatter a few lines over many
    // added ones. So torn blocks in a row are also tried as one, with the unlinked lines that
    // follow.
    if start != first {
      end = last_line_starts(sequences, start, own.first() else block.end)
      mended.append(tally.mend(sequences, Block { start: first, end }, pending))
    }

    mended.extend(own)
    (start, rest) = (block.end, rest[own.size..])
  }

  (replacements.fill_gaps(sequences, mended), tally.pairing)
}

// Returns the block at `start`, and its links. At the end of the sequences it's empty.
fn next_block(sequences: Sequences, start: Link, links: [Link]) -> (Block, [Link]) {
  proved require Block { start, end: sequences.end() }.holds(sequences, links)
  claim result.0.start == start and result.0.is_next(sequences, result.1, links)

  for i, link in links {
    end = link.plus(1)
    if sequences.before_lines.start_at(end.before) and sequences.after_lines.start_at(end.after) {
      return (Block { start, end }, links[..i + 1])
    }
  }

  (Block { start, end: sequences.end() }, links)
}

fn last_line_starts(sequences: Sequences, limit: Link, link: Link) -> Link {
  proved require sequences.has_span(limit, link)

  Link {
    before: sequences.before_lines.last_start(limit.before, link.before),
    after: sequences.after_lines.last_start(limit.after, link.after),
  }
}

spec fn Block.holds(self, sequences: Sequences, links: [Link]) -> Bool {
  sequences.has_span(@start, @end) and rise_between(links, @start, @end)
}

// Whether a block has `own`, which are the first few of `links`, and the others come after it.
spec fn Block.is_next(self, sequences: Sequences, own: [Link], links: [Link]) -> Bool {
  @holds(sequences, own)
    and own.size <= links.size
    and rise_between(links[own.size..], @end, sequences.end())
    and (@start != @end or @end == sequences.end())
}

fn Tally.mend(edit self, sequences: Sequences, block: Block, links: [Link]) -> List<Link> {
  proved require block.holds(sequences, links) and @pairing.is_about(sequences)
  claim block.holds(sequences, result) and @pairing.is_about(sequences)

  var best = copy links
  for side in Side.all {
    other = line_by_line(sequences, block, side)
    if @switch(sequences, block, best, other) { best = other }
  }

  best
}

// Pairs a block's lines in turn, and links tokens only within each pair.
fn line_by_line(sequences: Sequences, block: Block, side: Side) -> List<Link> {
  proved require sequences.has_span(block.start, block.end)
  claim block.holds(sequences, result)

  before = sequences.before_lines.edges(block.start.before, block.end.before)
  after = sequences.after_lines.edges(block.start.after, block.end.after)
  count = min(before.size, after.size)
  (i, j) = if side == :top { (0, 0) } else { (before.size - count, after.size - count) }

  var links = List<Link>()
  for k in 1..count {
    start = Link { before: before[i + k - 1], after: after[j + k - 1] }
    one = nameless_keys(sequences, sequences.before[start.before..before[i + k]])
    other = nameless_keys(sequences, sequences.after[start.after..after[j + k]])
    align.link_piece(edit links, start, one, other, align.equal_keys)
  }

  links
}

// Keys by which any name matches any other, even if it's pinned.
fn nameless_keys(sequences: Sequences, ids: [Id]) -> List<Int> {
  proved require every id in ids { sequences.has_id(id) }

  ids.map(id => if sequences.roles[id] == :fixed { id } else { any_name })
}

// Takes `other` in place of a block's links, with the pairs of names that suit it, if that leaves
// fewer changes, or as many and fewer torn edits. Otherwise it changes nothing, and returns false.
fn Tally.switch(
  edit self,
  sequences: Sequences,
  block: Block,
  links: [Link],
  other: [Link],
) -> Bool {
  proved require block.holds(sequences, links) and block.holds(sequences, other)
  proved require @pairing.is_about(sequences)
  claim @pairing.is_about(sequences)

  torn = @torn(sequences, block, links)
  var saved = i128(@pairing.savings(sequences, other) - @pairing.savings(sequences, links))
  @recount(sequences, links, other)

  var changes = List<Change>()
  for i, link in other {
    (from, to) = (sequences.before[link.before], sequences.after[link.after])
    if not (sequences.can_pair(from, to) and @pairing.allows(sequences, from, to)) { continue }

    // While the block's first tokens are paired, trimming tears the edit again. So they lose a tie.
    wins_tie =
      i == 0 and link != block.start and trimming.is_trimmed(sequences, @pairing, block.start)
    gain = @count(from, to) - @count(from, @pairing.new_of[from]) - @count(@pairing.old_of[to], to)
    if gain > 0 or (gain == 0 and wins_tie) {
      changes.push(pair_anew(edit @pairing, sequences, from, to))
      saved += gain
    }
  }

  mended = torn - @torn(sequences, block, other)
  if saved + mended > 0 or (saved + mended == 0 and mended > 0) { return true }

  for change in reverse changes { undo(edit @pairing, sequences, change) }
  @recount(sequences, other, links)
  false
}

fn Tally.torn(self, sequences: Sequences, block: Block, links: [Link]) -> Size {
  proved require block.holds(sequences, links) and @pairing.is_about(sequences)

  count_torn_edits(sequences, @pairing, links, block.start, block.end)
}

fn Tally.count(self, from: Id?, to: Id?) -> i128 {
  if from is some(one) and to is some(other) { @counts.get((one, other)) else 0 } else { 0 }
}

fn Tally.recount(edit self, sequences: Sequences, dropped: [Link], added: [Link]) {
  proved require sequences.is_aligned_by(dropped) and sequences.is_aligned_by(added)

  for link in dropped {
    @counts.get_or_insert((sequences.before[link.before], sequences.after[link.after]), 0) -= 1
  }

  for link in added {
    @counts.increment((sequences.before[link.before], sequences.after[link.after]))
  }
}

// Two names that were paired, and the counterparts that they had until then. `pairs_scopes` is
// true if that made partners of their scopes.
data Change { from: Id, to: Id, former_to: Id?, former_from: Id?, pairs_scopes: Bool }

spec fn Change.is_about(self, sequences: Sequences) -> Bool {
  sequences.has_id(@from)
    and sequences.has_id(@to)
    and is_known(@former_to, sequences)
    and is_known(@former_from, sequences)
}

// Pairs two names, and frees their counterparts.
fn pair_anew(edit pairing: Pairing, sequences: Sequences, from: Id, to: Id) -> Change {
  proved require pairing.is_about(sequences) and sequences.has_id(from) and sequences.has_id(to)
  claim pairing.is_about(sequences) and result.is_about(sequences)

  pairs_scopes = sequences.scope(from) is some(scope) and not pairing.new_scopes.has(scope)
  change = Change {
    from,
    to,
    former_to: pairing.new_of[from],
    former_from: pairing.old_of[to],
    pairs_scopes,
  }

  if change.former_to is some(id) { pairing.old_of[id] = none }
  if change.former_from is some(id) { pairing.new_of[id] = none }
  pairing.pair(sequences, from, to)
  change
}

fn undo(edit pairing: Pairing, sequences: Sequences, change: Change) {
  proved require pairing.is_about(sequences) and change.is_about(sequences)
  claim pairing.is_about(sequences)

  pairing.new_of[change.from] = change.former_to
  pairing.old_of[change.to] = change.former_from
  if change.former_to is some(id) { pairing.old_of[id] = change.from }
  if change.former_from is some(id) { pairing.new_of[id] = change.to }
  if change.pairs_scopes
      and sequences.scope(change.from) is some(scope)
      and pairing.new_scopes.swap_remove(scope) is some(partner) {
    _ = pairing.taken_scopes.swap_remove(partner)
  }
}
