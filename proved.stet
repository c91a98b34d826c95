// The package's promises. All but the one about unused pins are stated with the calls that its
// users can make. This file is only here for its proofs.

// Otherwise a claim here could hold only because its function panics.
must only panic explicitly

import ./renamediff { Comparison, Edit, Fold, Rename, ScopePair, Token, compare }
import ./src/breaks
import ./src/edits { edited, is_removed }
import ./src/exact { differ_only_by_renaming }
import ./src/numbered { step_between }
import ./src/search { propose }
import ./src/sequences { Sequences }

pub fn renaming_then_editing_gives_the_second(
  before: [Token],
  after: [Token],
  pinned: [Text],
) -> Bool {
  claim succeeds and result

  comparison = compare(before, after, pinned)
  comparison.apply_edits(comparison.rename(before)) == after
}

// Returns the index of the `Mismatch`, if there is one.
pub fn other_tokens_are_refused(
  before: [Token],
  after: [Token],
  pinned: [Text],
  tokens: [Token],
) -> Size? {
  spec renamed = compare(before, after, pinned).rename(before)

  claim (result is none) == (tokens == renamed)
  claim if result is some(index) {
    index <= min(tokens.size, renamed.size)
      and tokens[..index] == renamed[..index]
      and tokens.get(index) != renamed.get(index)
  }

  _ = compare(before, after, pinned).apply_edits(tokens) catch mismatch { return mismatch.index }
  none
}

// This does by hand what `rename` and `apply_edits` do, and checks where each edit lands.
pub fn the_pairs_the_table_and_the_edits_are_enough(
  before: [Token],
  after: [Token],
  pinned: [Text],
) -> Bool {
  claim result

  comparison = compare(before, after, pinned)
  changes = comparison.edits
  tokens = before.map(token => look_up(comparison.pairs, comparison.renames, token))
  spec renamed = comparison.rename(before)
  prove every i in 0..before.size { is_removed(changes, i) or tokens[i] == renamed[i] }

  var rebuilt = List<Token>(), next = 0
  for done, change in changes {
    invariant next
      == if done == 0 {
        0
      } else {
        changes[done - 1].before_index + changes[done - 1].removed.size
      }

    invariant rebuilt == edited(renamed, changes[..done], next)
    invariant rebuilt.size == next + edits.growth(changes[..done])

    prove every i in next..change.before_index { not is_removed(changes, i) }
    prove tokens[next..change.before_index] == renamed[next..change.before_index]
    rebuilt.extend(tokens[next..change.before_index])
    if rebuilt.size != change.after_index { return false }
    rebuilt.extend(change.added)
    next = change.before_index + change.removed.size
  }

  prove every i in next..before.size { not is_removed(changes, i) }
  prove tokens[next..] == renamed[next..]
  rebuilt.extend(tokens[next..])
  rebuilt == after
}

// A name that has no row keeps its spelling, and a scope that has no pair keeps its number.
fn look_up(pairs: [ScopePair], rows: [Rename], token: Token) -> Token {
  match token {
    :fixed(_) => token
    :name(name) => :name(new_spelling(rows, name, none))
    :local(name, scope) => :local(new_spelling(rows, name, scope), new_scope(pairs, scope))
  }
}

fn new_spelling(rows: [Rename], name: Str, scope: Int?) -> Text {
  if rows.first_where(row => row.from == name and row.scope == scope) is some(row) {
    row.to
  } else {
    name
  }
}

fn new_scope(pairs: [ScopePair], scope: Int) -> Int {
  pairs.first_where(pair => pair.before == scope)?.after else scope
}

pub proof fn names_never_merge(comparison: Comparison, one: Token, other: Token) {
  claim if one != other { comparison.new_token(one) != comparison.new_token(other) }
  claim if one is :name(first) and other is :name(second) and first != second {
    comparison.new_name(first) != comparison.new_name(second)
  }
}

pub proof fn scopes_are_never_joined_or_split(comparison: Comparison, one: Token, other: Token) {
  claim if one is :local(_, first) and other is :local(_, second) {
    comparison.new_token(one) is :local(_, new_first)
      and comparison.new_token(other) is :local(_, new_second)
      and (new_first == new_second) == (first == second)
  }
}

pub proof fn only_names_are_renamed(comparison: Comparison, tokens: [Token]) {
  spec renamed = comparison.rename(tokens)

  claim renamed.size == tokens.size
  claim every i, token in tokens { renamed[i] == comparison.new_token(token) }
  claim every i, token in tokens {
    match token {
      :fixed(_) => renamed[i] == token
      :name(name) => renamed[i] is :name(new) and new == comparison.new_name(name)
      :local(_, _) => renamed[i] is :local(_, _)
    }
  }
}

pub proof fn pinned_names_stay(
  before: [Token],
  after: [Token],
  pinned: [Text],
  name: Text,
  scope: Int,
) {
  require pinned.has(name)

  claim if compare(before, after, pinned) returns comparison {
    comparison.new_name(name) == name
      and comparison.new_token(:local(name, scope)).spelling() == name
      and every row in comparison.renames { row.from != name and row.to != name }
  }
}

// Two lists of pins that agree about each name in the sequences get the same proposal from the
// search. That the rest of `compare` treats them alike too is only tested.
pub proof fn unused_pins_are_ignored(before: [Token], after: [Token], one: [Text], other: [Text]) {
  require every token in before + after {
    if token.is_name() { one.has(token.spelling()) == other.has(token.spelling()) }
  }

  claim identical(Sequences(before, after, one), Sequences(before, after, other))
  claim if propose(before, after, one) returns first
      and propose(before, after, other) returns second {
    first == second
  }
}

// Someone who reads a folded row as "these names all took this step" is never wrong about a kept
// name, and is never led to rename a pinned one.
pub proof fn a_folded_row_never_misleads(
  before: [Token],
  after: [Token],
  pinned: [Text],
  row: Fold,
  index: Int,
) {
  require 0 <= index < before.size and row.covers(before[index])

  spec name = before[index]

  claim if compare(before, after, pinned) returns comparison
      and comparison.folded_table() returns rows
      and rows.has(:folded(row)) {
    not pinned.has(name.spelling())
      and (is_removed(comparison.edits, index)
        or step_between(name.spelling(), comparison.new_token(name).spelling()) == row.step)
  }
}

pub proof fn only_a_renaming_has_no_edits(before: [Token], after: [Token], pinned: [Text]) {
  claim if compare(before, after, pinned) returns comparison {
    comparison.edits.is_empty() == differ_only_by_renaming(before, after, pinned)
  }
}

// A stray use never passes for an ordinary edit. If another name alone replaces one that's in the
// table, or another spelling replaces a pinned one, the user is told so. They're also told what
// should have been there, unless the names cross scopes, which two globals never do.
pub proof fn a_stray_use_is_a_break(
  before: [Token],
  after: [Token],
  pinned: [Text],
  change: Edit,
  name: Token,
  found: Token,
) {
  require change.removed == [name]
    and change.added == [found]
    and name.is_name()
    and found.is_name()

  claim if compare(before, after, pinned) returns comparison {
    is_pinned =
      pinned.has(name.spelling()) and (name is :name(_) or found.spelling() != name.spelling())
    if comparison.edits.has(change)
        and (is_pinned or any row in comparison.renames { row.old_token() == name }) {
      any place in comparison.breaks {
        place.before_index == change.before_index
          and place.name == name.spelling()
          and place.found == found.spelling()
          and if place.crosses_scopes {
            name is :local(_, _) or found is :local(_, _)
          } else {
            place.expected is some(expected) and expected == comparison.new_token(name).spelling()
          }
      }
    }
  }

  if compare(before, after, pinned) returns comparison and comparison.edits.has(change) {
    outcome = comparison.outcome(before, after, pinned)
    prove comparison.new_token(name) != found
    if any row in comparison.renames { row.old_token() == name } {
      prove outcome.is_kept(name)
      prove any i, item in before { item == name and not is_removed(comparison.edits, i) }
      prove if name is :local(_, scope) {
        any pair in comparison.pairs { pair.before == scope }
      }

      breaks.lone_name_is_reported(outcome, change, comparison.breaks, name, found)
    } else if pinned.has(name.spelling())
        and (name is :name(_) or found.spelling() != name.spelling()) {
      breaks.lone_name_is_reported(outcome, change, comparison.breaks, name, found)
    }
  }
}

// Nor does a use that has moved to another function, even if it's spelled as before.
pub proof fn a_use_in_another_scope_is_a_break(
  before: [Token],
  after: [Token],
  pinned: [Text],
  change: Edit,
  name: Token,
  found: Token,
) {
  require change.removed == [name]
    and change.added == [found]
    and name.is_name()
    and found.is_name()

  claim if compare(before, after, pinned) returns comparison {
    if comparison.edits.has(change) and any pair in comparison.pairs {
      (name.scope() == pair.before) != (found.scope() == pair.after)
    } {
      any place in comparison.breaks {
        place.before_index == change.before_index
          and place.crosses_scopes
          and place.scope == name.scope()
          and place.found_scope == found.scope()
      }
    }
  }

  if compare(before, after, pinned) returns comparison and comparison.edits.has(change) {
    outcome = comparison.outcome(before, after, pinned)
    if outcome.cross_scopes(name, found) {
      breaks.lone_name_is_reported(outcome, change, comparison.breaks, name, found)
    }
  }
}
