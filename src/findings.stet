// What an alignment shows about the names.

import json { quote }
import ./edits { Link, is_match }
import ./renaming { Renaming }
import ./token { Token }

// A row in the table of renamings. `uses` counts the places, outside the edits, where `from` became
// `to`. A row with only one may just as well be a real change.
pub data Rename { from: Text, to: Text, uses: Int }

pub Rename is Shown {
  fn text(self) -> Text {
    "renamed {quote(@from)} to {quote(@to)} ({@uses.with_noun("use", "uses")})"
  }
}

// A place where the old `name` lines up with a new one, `found`, that the renaming doesn't give it.
// `expected` is what it became elsewhere, or none if it's unpinned and none of its uses were kept.
pub data Break { before_index: Size, after_index: Size, name: Text, expected: Text?, found: Text }

pub Break is Shown {
  fn text(self) -> Text {
    reason = if @expected is some(expected) {
      "where {quote(expected)} was expected"
    } else {
      "which is already taken"
    }

    "break at {@before_index}: {quote(@name)} became {quote(@found)}, {reason}"
  }
}

// Counts the uses of each old name that no edit touches, in order of the first such use.
pub fn kept_uses(
  before: [Token],
  after: [Token],
  renaming: Renaming,
  links: [Link],
) -> Map<Text, Int> {
  claim every link in links {
    if is_match(link, renaming, before, after) and before[link.before] is :name(name) {
      result.has(name)
    }
  }

  var counts = Map<Text, Int>()
  for link in links {
    :name(name) = before[link.before] else continue
    if renaming.new_token(before[link.before]) == after[link.after] { counts.increment(name) }
  }

  counts
}

pub fn renames(renaming: Renaming, kept: Map<Text, Int>) -> List<Rename> {
  claim every row in result { row.to == renaming.new_name(row.from) and row.to != row.from }
  claim every name, _ in kept {
    renaming.new_name(name) == name or any row in result { row.from == name }
  }

  var rows = List<Rename>()
  for from, count in kept {
    to = renaming.new_name(from)
    if to != from { rows.push(Rename { from, to, uses: count }) }
  }

  rows
}

// `known` has the old names that have a counterpart in the second sequence.
pub fn breaks(
  before: [Token],
  after: [Token],
  renaming: Renaming,
  links: [Link],
  known: Set<Text>,
) -> List<Break> {
  claim every place in result { is_real(place, renaming, before, after) }

  var places = List<Break>()
  for link in links {
    :name(name) = before[link.before] else continue
    :name(found) = after[link.after] else continue
    renamed: Text = renaming.new_name(name)
    if renamed == found { continue }

    expected: Text? = if known.has(name) { renamed } else { none }
    places.push(Break { before_index: link.before, after_index: link.after, name, expected, found })
  }

  places
}

// Whether a break's names stand where it says, and the renaming doesn't turn one into the other.
pub spec fn is_real(place: Break, renaming: Renaming, before: [Token], after: [Token]) -> Bool {
  before.get(place.before_index) is some(:name(name))
    and name == place.name
    and after.get(place.after_index) is some(:name(found))
    and found == place.found
    and renaming.new_name(name) != found
    and if place.expected is some(expected) { expected == renaming.new_name(name) }
}
