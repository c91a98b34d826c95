// The table of renamings.

import json { quote }
import ./edits { Edit, are_apart, is_removed }
import ./renaming { Renaming }
import ./token { Token }

// A row in the table of renamings. `uses` counts the places, outside the edits, where `from` became
// `to`. A row with only one may just as well be a real change.
pub data Rename { from: Text, to: Text, uses: Int }

pub Rename is Shown {
  fn text(self) -> Text {
    "renamed {quote(@from)} to {quote(@to)} ({@uses.with_noun("use", "uses")})"
  }
}

// Counts the uses of each old name that no edit touches, in order of the first such use.
pub fn kept_uses(before: [Token], edits: [Edit]) -> Map<Text, Int> {
  proved require are_apart(edits)
  claim every name: Text {
    (result.get(name) else 0) == use_count(name, before, edits, before.size)
  }

  claim every _, count in result { count > 0 }
  claim every i, token in before {
    if token is :name(name) and not is_removed(edits, i) { result.has(name) }
  }

  // `next` is the first edit that hasn't ended.
  var counts = Map<Text, Int>(), next = 0
  for i, token in before {
    // The counts are exact for the tokens so far.
    invariant every name: Text {
      (counts.get(name) else 0) == use_count(name, before, edits, i)
    }

    invariant every k in 0..next { edits[k].before_index + edits[k].removed.size < i }
    invariant every k in next..edits.size { edits[k].before_index + edits[k].removed.size >= i }

    if edits.get(next) is some(change) and change.before_index <= i {
      if i - change.before_index < change.removed.size { continue }
      next += 1
    }

    prove not is_removed(edits, i)
    if token is :name(name) { counts.increment(name) }
  }

  counts
}

// How many of the tokens before `end` are this name, and aren't removed by an edit.
pub spec fn use_count(name: Str, before: [Token], edits: [Edit], end: Int) -> Int {
  range_list(0, end).count(i => {
    before.get(i) is some(:name(used)) and used == name and not is_removed(edits, i)
  })
}

pub fn renames(renaming: Renaming, kept: Map<Text, Int>) -> List<Rename> {
  claim every row in result { row.to == renaming.new_name(row.from) and row.to != row.from }
  claim every row in result { kept.get(row.from) == row.uses }
  claim every j, later in result {
    every i in 0..j { result[i].from != later.from }
  }

  claim every name, _ in kept {
    renaming.new_name(name) == name or any row in result { row.from == name }
  }

  var rows = List<Rename>()
  for from, count in kept {
    invariant every row in rows { not _rest.has(row.from) }

    to = renaming.new_name(from)
    if to != from { rows.push(Rename { from, to, uses: count }) }
  }

  rows
}
