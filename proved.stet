// The package's promises, stated with only the calls that its users can make. This file is only
// here for its proofs.

import ./renamediff { Comparison, Token, compare }
import ./src/exact { differ_only_by_renaming }

pub fn renaming_then_editing_gives_the_second(
  before: [Token],
  after: [Token],
  pinned: [Text],
) -> Bool {
  claim succeeds and result

  comparison = compare(before, after, pinned)
  comparison.apply_edits(comparison.rename(before)) == after
}

pub proof fn names_never_merge(comparison: Comparison, one: Text, other: Text) {
  claim if one != other { comparison.new_name(one) != comparison.new_name(other) }
}

pub proof fn only_names_are_renamed(comparison: Comparison, tokens: [Token]) {
  spec renamed = comparison.rename(tokens)

  claim renamed.size == tokens.size
  claim every i, token in tokens {
    match token {
      :fixed(_) => renamed[i] == token
      :name(name) => renamed[i] is :name(new) and new == comparison.new_name(name)
    }
  }
}

pub proof fn pinned_names_stay(before: [Token], after: [Token], pinned: [Text], name: Text) {
  require pinned.has(name)

  claim if compare(before, after, pinned) returns comparison {
    comparison.new_name(name) == name
      and every row in comparison.renames { row.from != name and row.to != name }
  }
}

pub proof fn only_a_renaming_has_no_edits(before: [Token], after: [Token], pinned: [Text]) {
  claim if compare(before, after, pinned) returns comparison {
    comparison.edits.is_empty() == differ_only_by_renaming(before, after, pinned)
  }
}
