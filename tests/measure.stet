// Measures a comparison as README.md does. It shares no code with the package's own count.

import diff
import renamediff { Comparison, Edit, Token }
import ./cases { Case }

// Counts the tokens that a comparison removes, adds or replaces, and one more for each torn edit. A
// break is one replacement.
pub fn distance_of(case: Case, comparison: Comparison) -> Int {
  comparison.edits.sum(change => size_of(change, case.before, case.after)) - comparison.breaks.size
}

// The same count for an ordinary diff.
pub fn plain_distance(before: [Token], after: [Token]) -> Int {
  kept = diff.items(before, after)
    .filter_map(item => if item is :same(i, j) { some((i, j)) } else { none })
  var distance = 0, before_index = 0, after_index = 0
  for (i, j) in kept + [(before.size, after.size)] {
    (removed, added) = (copy before[before_index..i], copy after[after_index..j])
    distance += size_of(Edit { before_index, after_index, removed, added }, before, after)
    (before_index, after_index) = (i + 1, j + 1)
  }

  distance
}

pub fn size_of(change: Edit, before: [Token], after: [Token]) -> Int {
  change.removed.size + change.added.size + if is_torn(change, before, after) { 1 } else { 0 }
}

pub fn is_torn(change: Edit, before: [Token], after: [Token]) -> Bool {
  is_torn_run(change.removed, before, change.before_index)
    or is_torn_run(change.added, after, change.after_index)
}

fn is_torn_run(run: [Token], tokens: [Token], index: Int) -> Bool {
  if index == 0 or run.is_empty() or tokens[index - 1].spelling().ends_with("\n") { return false }
  if not run[..run.size - 1].any(token => token.spelling().ends_with("\n")) { return false }

  text = run.map(token => token.spelling()).join("")
  starts_with_break = run[0].spelling() != "" and text.trim_prefix("\r").starts_with("\n")
  not (starts_with_break and index + run.size == tokens.size)
}
