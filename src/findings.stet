// What an alignment shows about the names.

import json { quote }
import ./edits { Edit, are_apart, is_removed }
import ./link { Link, is_alignment }
import ./renaming { Renaming }
import ./token { Token }

// A row in the table of renamings. `uses` counts the places, outside the edits, where `from` became
// `to`. A row with only one may just as well be a real change.
pub data Rename { from: Text, to: Text, uses: Int }

pub Rename is Shown {
  fn text(self) -> Text {
    "renamed {quote(@from)} to {quote(@to)} ({@uses.with_noun("use", "uses")})"
  }
}

// A place where the old `name` lines up with a new one, `found`, that the renaming doesn't give it.
// `expected` is what it became elsewhere, or none if it's unpinned and none of its uses were kept.
pub data Break { before_index: Size, after_index: Size, name: Text, expected: Text?, found: Text }

pub Break is Shown {
  fn text(self) -> Text {
    reason = if @expected is some(expected) {
      "where {quote(expected)} was expected"
    } else {
      "which is already taken"
    }

    "break at {@before_index}: {quote(@name)} became {quote(@found)}, {reason}"
  }
}

// Counts the uses of each old name that no edit touches, in order of the first such use.
pub fn kept_uses(before: [Token], edits: [Edit]) -> Map<Text, Int> {
  proved require are_apart(edits)
  claim every name: Text {
    (result.get(name) else 0) == use_count(name, before, edits, before.size)
  }

  claim every _, count in result { count > 0 }
  claim every i, token in before {
    if token is :name(name) and not is_removed(edits, i) { result.has(name) }
  }

  // `next` is the first edit that hasn't ended.
  var counts = Map<Text, Int>(), next = 0
  for i, token in before {
    invariant every name: Text {
      (counts.get(name) else 0) == use_count(name, before, edits, i)
    }

    invariant every _, count in counts { 0 < count <= i }
    invariant 0 <= next <= edits.size
    invariant every k in 0..next { edits[k].before_index + edits[k].removed.size < i }
    invariant every k in next..edits.size { edits[k].before_index + edits[k].removed.size >= i }

    if edits.get(next) is some(change) and change.before_index <= i {
      if i - change.before_index < change.removed.size { continue }
      next += 1
    }

    prove not is_removed(edits, i)
    if token is :name(name) { counts.increment(name) }
  }

  counts
}

// How many of the tokens before `end` are this name, and aren't removed by an edit.
pub spec fn use_count(name: Str, before: [Token], edits: [Edit], end: Int) -> Int {
  range_list(0, end).count(i => {
    before.get(i) is some(:name(used)) and used == name and not is_removed(edits, i)
  })
}

pub fn renames(renaming: Renaming, kept: Map<Text, Int>) -> List<Rename> {
  claim every row in result { row.to == renaming.new_name(row.from) and row.to != row.from }
  claim every row in result { kept.get(row.from) == row.uses }
  claim every j, later in result {
    every i in 0..j { result[i].from != later.from }
  }

  claim every name, _ in kept {
    renaming.new_name(name) == name or any row in result { row.from == name }
  }

  var rows = List<Rename>()
  for from, count in kept {
    invariant every row in rows { not _rest.has(row.from) }

    to = renaming.new_name(from)
    if to != from { rows.push(Rename { from, to, uses: count }) }
  }

  rows
}

// `known` has the old names that have a counterpart in the second sequence.
pub fn breaks(
  before: [Token],
  after: [Token],
  renaming: Renaming,
  links: [Link],
  known: Set<Text>,
) -> List<Break> {
  proved require is_alignment(links, before.size, after.size)
  claim every place in result { is_real(place, renaming, before, after) }

  var places = List<Break>()
  for link in links {
    :name(name) = before[link.before] else continue
    :name(found) = after[link.after] else continue
    renamed: Text = renaming.new_name(name)
    if renamed == found { continue }

    expected: Text? = if known.has(name) { renamed } else { none }
    places.push(Break { before_index: link.before, after_index: link.after, name, expected, found })
  }

  places
}

// Whether a break's names stand where it says, and the renaming doesn't turn one into the other.
pub spec fn is_real(place: Break, renaming: Renaming, before: [Token], after: [Token]) -> Bool {
  before.get(place.before_index) is some(:name(name))
    and name == place.name
    and after.get(place.after_index) is some(:name(found))
    and found == place.found
    and renaming.new_name(name) != found
    and if place.expected is some(expected) { expected == renaming.new_name(name) }
}
