// What an alignment shows about the names.

import ./edits { Link }
import ./renaming { Renaming }
import ./token { Token }

// A row in the table of renamings. `uses` counts the places, outside the edits, where `from` became
// `to`. A row with only one may just as well be a real change.
pub data Rename { from: Text, to: Text, uses: Int }

// Counts the uses of each old name that no edit touches, in order of the first such use.
pub fn kept_uses(
  before: [Token],
  after: [Token],
  renaming: Renaming,
  links: [Link],
) -> Map<Text, Int> {
  var counts = Map<Text, Int>()
  for link in links {
    :name(name) = before[link.before] else continue
    if renaming.new_token(before[link.before]) == after[link.after] { counts.increment(name) }
  }

  counts
}

pub fn renames(renaming: Renaming, kept: Map<Text, Int>) -> List<Rename> {
  claim every row in result { row.to == renaming.new_name(row.from) and row.to != row.from }

  var rows = List<Rename>()
  for from, count in kept {
    to = renaming.new_name(from)
    if to != from { rows.push(Rename { from, to, uses: count }) }
  }

  rows
}
