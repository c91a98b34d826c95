// The table of renamings, and the pairs of scopes.

import json { quote }
import ./edits { Edit, are_apart, is_removed }
import ./renaming { Renaming }
import ./token { Token, name_in, quoted_name }

// A row in the table of renamings. `uses` counts the places, outside the edits, where `from` became
// `to`. A row with only one may just as well be a real change. `scope` is a local's old scope, and
// is none for a global.
pub data Rename { from: Text, to: Text, uses: Int, scope: Int? = none }

// The name in the first sequence that a row is about.
pub fn Rename.old_token(self) -> Token { name_in(@from, @scope) }

pub Rename is Shown {
  fn text(self) -> Text {
    "renamed {quote(@from)} to {quoted_name(@to, @scope)} ({@uses.with_noun("use", "uses")})"
  }
}

// The number of a scope in the first sequence, and of its partner in the second.
pub data ScopePair { before: Int, after: Int }

// Counts the uses of each old name that no edit touches, in order of the first such use.
pub fn kept_uses(before: [Token], edits: [Edit]) -> Map<Token, Int> {
  proved require are_apart(edits)
  claim every name: Token {
    (result.get(name) else 0) == use_count(name, before, edits, before.size)
  }

  claim every _, count in result { count > 0 }
  claim result.values().sum() <= before.size
  claim every i, token in before {
    if token.is_name() and not is_removed(edits, i) { result.has(token) }
  }

  // `next` is the first edit that hasn't ended.
  var counts = Map<Token, Int>(), next = 0
  for i, token in before {
    // The counts are exact for the tokens so far.
    invariant every name: Token {
      (counts.get(name) else 0) == use_count(name, before, edits, i)
    }

    invariant every k in 0..next { edits[k].before_index + edits[k].removed.size < i }
    invariant every k in next..edits.size { edits[k].before_index + edits[k].removed.size >= i }

    if edits.get(next) is some(change) and change.before_index <= i {
      if i - change.before_index < change.removed.size { continue }
      next += 1
    }

    prove not is_removed(edits, i)
    if token.is_name() { counts.increment(token) }
  }

  counts
}

// How many of the tokens before `end` are this name, and aren't removed by an edit.
pub spec fn use_count(name: Token, before: [Token], edits: [Edit], end: Int) -> Int {
  range_list(0, end).count(i => {
    before.get(i) is some(used) and used.is_name() and used == name and not is_removed(edits, i)
  })
}

// Returns a row for each kept name whose spelling changes.
pub fn renames(renaming: Renaming, kept: Map<Token, Int>) -> List<Rename> {
  claim every row in result {
    row.to == renaming.new_token(row.old_token()).spelling() and row.to != row.from
  }

  claim every row in result { kept.get(row.old_token()) == row.uses }
  claim if every _, uses in kept { uses > 0 } { result.sum(row => row.uses) <= kept.values().sum() }
  claim every j, later in result {
    every i in 0..j { result[i].old_token() != later.old_token() }
  }

  claim every name, _ in kept {
    renaming.new_token(name).spelling() == name.spelling()
      or any row in result { row.old_token() == name }
  }

  var rows = List<Rename>()
  for name, uses in kept {
    invariant every row in rows { not _rest.has(row.old_token()) }
    invariant every done, _ in kept {
      _rest.has(done)
        or renaming.new_token(done).spelling() == done.spelling()
        or any row in rows { row.old_token() == done }
    }

    renamed = renaming.new_token(name)
    (from, to) = (name.spelling(), renamed.spelling())
    prove name_in(from, name.scope()) == name or to == from
    if to != from { rows.push(Rename { from, to, uses, scope: name.scope() }) }
  }

  rows
}

// Returns a pair for each scope with a kept name, in the order of `kept`.
pub fn pairs(renaming: Renaming, kept: Map<Token, Int>) -> List<ScopePair> {
  claim every pair in result { pair.after == renaming.new_scope(pair.before) }
  claim every pair in result {
    any name, _ in kept { name.scope() == pair.before }
  }

  claim every j, later in result {
    every i in 0..j { result[i].before != later.before }
  }

  claim every name, _ in kept {
    if name is :local(_, scope) {
      any pair in result { pair.before == scope }
    }
  }

  var found = List<ScopePair>(), seen = Set<Int>()
  for name, _ in kept {
    invariant every scope: Int {
      seen.has(scope) == any pair in found { pair.before == scope }
    }

    if name is :local(_, scope) and not seen.has(scope) {
      seen.add(scope)
      found.push(ScopePair { before: scope, after: renaming.new_scope(scope) })
    }
  }

  found
}
