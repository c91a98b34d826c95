// The changes that remain after renaming: reading them off an alignment, and applying them.

import ./lines/boundaries { Lines }
import ./link { Link, is_alignment }
import ./renaming { Renaming }
import ./token { Token, quoted }

// Replaces a run of tokens with another. `removed` starts at `before_index` in the first sequence,
// and is spelled as it was there. `added` starts at `after_index` in the second.
pub data Edit { before_index: Size, after_index: Size, removed: List<Token>, added: List<Token> }

pub Edit is Shown {
  fn text(self) -> Text {
    action = if @removed.is_empty() {
      "added {quoted(@added)}"
    } else if @added.is_empty() {
      "removed {quoted(@removed)}"
    } else {
      "replaced {quoted(@removed)} with {quoted(@added)}"
    }

    "at {@before_index}: {action}"
  }
}

// Some tokens aren't the renamed first sequence. `index` is the first place where the two differ,
// or the shorter one's size if it just stops early.
pub data Mismatch { index: Size }

pub Mismatch is Shown {
  fn text(self) -> Text {
    "these tokens differ from the renamed first sequence at token {@index}"
  }
}

// Returns edits for the gaps between the linked tokens that are equal once they're renamed. They're
// right for any alignment, so a poor one only makes them longer.
pub fn find(before: [Token], after: [Token], renaming: Renaming, links: [Link]) -> List<Edit> {
  proved require is_alignment(links, before.size, after.size)
  claim lead_to(result, renaming, before, after)
  claim are_apart(result) and land_where_they_say(result)
  claim every change in result {
    quotes(change, before, after) and renaming.renamed(change.removed) != change.added
  }

  claim every change in result { is_tight(change, renaming) }

  spec keeps_all = renaming.renamed(before) == after
    and links.size == before.size
    and every i, link in links { link.before == i and link.after == i }
  claim if keeps_all { result.is_empty() }

  var edits = List<Edit>(), next = Link { before: 0, after: 0 }
  for done, link in links {
    invariant if keeps_all {
      edits.is_empty() and next.before == done and next.after == done
    }

    invariant 0 <= next.before <= before.size and 0 <= next.after <= after.size
    invariant every later in links[done..] {
      next.before <= later.before and next.after <= later.after
    }

    invariant end_of(edits) <= next.before and are_in_order(edits)
    invariant are_apart(edits) and land_where_they_say(edits)
    invariant next.after == next.before + growth(edits)
    invariant every change in edits { change.ends_before(next.before, next.after) }
    invariant edited(renaming.renamed(before), edits, next.before) == after[..next.after]

    if not is_kept(before, after, renaming, link) { continue }
    if link != next and replacement(before, after, renaming, next, link) is some(change) {
      edits.push(change)
    }

    next = link.plus(1)
  }

  end = Link { before: before.size, after: after.size }
  if replacement(before, after, renaming, next, end) is some(change) { edits.push(change) }
  edits
}

// Returns the edit for the tokens from `start` to `end`, without those at either end that renaming
// already makes equal. It's none if that leaves nothing.
fn replacement(
  before: [Token],
  after: [Token],
  renaming: Renaming,
  start: Link,
  end: Link,
) -> Edit? {
  proved require 0 <= start.before <= end.before <= before.size
  proved require 0 <= start.after <= end.after <= after.size

  room = min(end.before - start.before, end.after - start.after)
  var leading = 0, trailing = 0
  while leading < room and is_kept(before, after, renaming, start.plus(leading)) { leading += 1 }
  while leading + trailing < room and is_kept(before, after, renaming, end.plus(-1 - trailing)) {
    trailing += 1
  }

  (from, to) = (start.plus(leading), end.plus(-trailing))
  if from == to { return none }
  (removed, added) = (before[from.before..to.before], after[from.after..to.after])
  Edit { before_index: from.before, after_index: from.after, removed, added }
}

fn is_kept(before: [Token], after: [Token], renaming: Renaming, link: Link) -> Bool {
  proved require link.is_inside(before.size, after.size)

  renaming.new_token(before[link.before]) == after[link.after]
}

// Whether the run that one of the edits removes or adds tears a line.
pub fn has_torn(edits: [Edit], before: [Token], after: [Token]) -> Bool {
  proved require every change in edits { quotes(change, before, after) }
  claim result or every change in edits { not is_torn(change, before, after) }

  (first, second) = (Lines(before), Lines(after))
  edits.any(change => {
    first.are_torn_by(change.before_index, change.before_index + change.removed.size)
      or second.are_torn_by(change.after_index, change.after_index + change.added.size)
  })
}

// Applies edits to the tokens that they were made for, which have already been renamed.
pub fn apply(edits: [Edit], tokens: [Token]) -> List<Token> {
  proved require fit_in(edits, tokens.size)
  claim result == edited(tokens, edits, tokens.size)

  var output = List<Token>(), next = 0
  for change in edits {
    output.extend(tokens[next..change.before_index])
    output.extend(change.added)
    next = change.before_index + change.removed.size
  }

  output.extend(tokens[next..])
  output
}

// Whether renaming `before` and then making the edits gives `after`.
pub spec fn lead_to(edits: [Edit], renaming: Renaming, before: [Token], after: [Token]) -> Bool {
  are_in_order(edits) and edited(renaming.renamed(before), edits, before.size) == after
}

// Whether an edit has some tokens, and they stand in the two sequences where it says.
pub spec fn quotes(change: Edit, before: [Token], after: [Token]) -> Bool {
  change.removed.size + change.added.size > 0
    and stand_at(change.removed, before, change.before_index)
    and stand_at(change.added, after, change.after_index)
}

// Whether an edit changes both the token that it starts with and the one that it ends with.
pub spec fn is_tight(change: Edit, renaming: Renaming) -> Bool {
  (removed, added) = (change.removed, change.added)
  if removed.size > 0 and added.size > 0 {
    renaming.new_token(removed[0]) != added[0]
      and renaming.new_token(removed[removed.size - 1]) != added[added.size - 1]
  }
}

pub spec fn is_torn(change: Edit, before: [Token], after: [Token]) -> Bool {
  boundaries.is_torn_run(before, change.before_index, change.before_index + change.removed.size)
    or boundaries.is_torn_run(after, change.after_index, change.after_index + change.added.size)
}

// Whether one of the edits removes the token at this index.
pub spec fn is_removed(edits: [Edit], index: Int) -> Bool {
  any change in edits { 0 <= index - change.before_index < change.removed.size }
}

// Whether the edits are in order in both sequences, with a kept token between any two.
pub spec fn are_apart(edits: [Edit]) -> Bool {
  every j, later in edits {
    every i in 0..j { edits[i].ends_before(later.before_index, later.after_index) }
  }
}

pub spec fn Edit.ends_before(self, before_index: Int, after_index: Int) -> Bool {
  @before_index + @removed.size < before_index and @after_index + @added.size < after_index
}

// Whether each edit's place in the second sequence is where the earlier ones move it to.
pub spec fn land_where_they_say(edits: [Edit]) -> Bool {
  every i, change in edits {
    change.after_index == change.before_index + growth(edits[..i])
  }
}

// How many more tokens the edits add than they remove.
pub spec fn growth(edits: [Edit]) -> Int {
  edits.sum(change => change.added.size - change.removed.size)
}

// Whether the edit removes the token at one index, and adds the token at the other.
pub spec fn Edit.covers(self, before_index: Int, after_index: Int) -> Bool {
  0 <= before_index - @before_index < @removed.size
    and 0 <= after_index - @after_index < @added.size
}

pub spec fn fit_in(edits: [Edit], size: Int) -> Bool {
  are_in_order(edits)
    and every change in edits { change.before_index + change.removed.size <= size }
}

spec fn stand_at(run: [Token], tokens: [Token], index: Int) -> Bool {
  0 <= index <= tokens.size - run.size and tokens[index..index + run.size] == run
}

pub spec fn are_in_order(edits: [Edit]) -> Bool {
  every i in 1..edits.size {
    edits[i - 1].before_index + edits[i - 1].removed.size <= edits[i].before_index
  }
}

spec fn end_of(edits: [Edit]) -> Int {
  if edits.last() is some(last) { last.before_index + last.removed.size } else { 0 }
}

// What the edits make of the tokens that come before `end`.
pub spec fn edited(tokens: [Token], edits: [Edit], end: Int) -> [Token] {
  if not (0 <= end_of(edits) <= end <= tokens.size) { return [] }
  last = edits.last() else return tokens[..end]
  edited(tokens, edits[..edits.size - 1], last.before_index)
    + last.added
    + tokens[end_of(edits)..end]
}
