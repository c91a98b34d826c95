// Checks a comparison against every rule that a user can see, with only the package's public calls.

import renamediff { Comparison, Token }
import ./cases { Case, named }
import ./measure { distance_of, is_torn, plain_distance }

pub data BrokenRule { rule: Text }

fn insist(rule: Str, holds: Bool) {
  if not holds { fail BrokenRule { rule } }
}

pub data FailedCase { seed: Int, max_size: Int, rule: Text }

// Tries far more cases than a test has time for. Some slips in the search show in fewer than one
// case in ten thousand, and only long cases need anchors.
pub fn check_many(kinds: cases.Names, from_percent: Int = 0, to_percent: Int = 100) {
  for (max_size, count) in [(8, 50_000), (25, 150_000), (200, 5000), (3000, 100)] {
    for seed in count * from_percent / 100..count * to_percent / 100 {
      {
        check(cases.draw(seed, max_size, kinds))
        check_stray_use(cases.draw_stray_use(seed, max_size, kinds))
        check_one_line(cases.draw_one_line(seed, max_size, kinds))
      } catch BrokenRule(broken) {
        fail FailedCase { seed, max_size, rule: broken.rule }
      }
    }
  }
}

// It fails with the first rule that's broken.
pub fn check(case: Case) {
  comparison = case.compare()
  check_edits(case, comparison)
  check_pairs(case, comparison)
  check_table(case, comparison)
  check_breaks(case, comparison)
  check_no_break_is_missed(case, comparison)
  check_length(case, comparison)
}

pub fn check_length(case: Case, comparison: Comparison) {
  distance = distance_of(case, comparison)
  insist(
    "it's no longer than an ordinary diff",
    distance <= plain_distance(case.before, case.after),
  )
}

// For sequences that differ by a renaming and at most one stray use of a name.
pub fn check_stray_use(case: Case) {
  comparison = case.compare()
  insist("one stray use is at most one change", distance_of(case, comparison) <= 1)
  insist("that change is a break", comparison.breaks.size == comparison.edits.size)
}

// For sequences that differ by a renaming and one added or removed line.
pub fn check_one_line(case: Case) {
  (before, after) = (case.before, case.after)
  comparison = case.compare()
  insist("one line isn't torn", not comparison.edits.any(change => is_torn(change, before, after)))
  distance = distance_of(case, comparison)
  insist("nothing else is changed", distance == (after.size - before.size).abs())
}

pub fn check_edits(case: Case, comparison: Comparison) {
  // This does by hand what `rename` and `apply_edits` do, from just the pairs, the table and the
  // edits.
  new_names =
    Map.of(comparison.renames, row => (named(row.from, row.scope), named(row.to, row.scope)))
  partners = Map.of(comparison.pairs, pair => (pair.before, pair.after))
  renamed = case.before.map(token => new_names.get(token) else token).map(token => {
    if token is :local(name, scope) {
      Token.local(name, partners.get(scope) else scope)
    } else {
      token
    }
  })

  var rebuilt = List<Token>(), next = 0
  for i, change in comparison.edits {
    insist("edits are in order, and apart", i == 0 or next < change.before_index)
    insist("an edit changes something", comparison.rename(change.removed) != change.added)
    rebuilt.extend(renamed[next..change.before_index])
    insist("an edit lands where it says", change.after_index == rebuilt.size)
    rebuilt.extend(change.added)
    next = change.before_index + change.removed.size
  }

  insist("the pairs, the table and the edits are enough", rebuilt + renamed[next..] == case.after)
  applied = comparison.apply_edits(comparison.rename(case.before))
  insist("renaming and then editing gives the second sequence", applied == case.after)
}

fn check_pairs(case: Case, comparison: Comparison) {
  kept = untouched(case, comparison).filter(token => token is :local(_, _))
  insist(
    "the pairs are those with a kept use, in order",
    comparison.pairs.map(pair => (some(pair.before), some(pair.after)))
      == scope_moves(comparison, kept),
  )

  moves = scope_moves(comparison, case.before + case.after)
  insist("no scope is split", Set.of(moves.map(move => move.0)).size == moves.size)
  insist("no scopes are joined", Set.of(moves.map(move => move.1)).size == moves.size)
  insist("no name changes its kind", moves.all(move => (move.0 is none) == (move.1 is none)))
}

// The scopes of some tokens before and after renaming, without repeats.
fn scope_moves(comparison: Comparison, tokens: [Token]) -> List<(Int?, Int?)> {
  Set.of(tokens.map(token => (token.scope(), comparison.new_token(token).scope()))).keys()
}

pub fn check_table(case: Case, comparison: Comparison) {
  var uses = Map<Token, Int>()
  for token in untouched(case, comparison) {
    if comparison.new_token(token).spelling() != token.spelling() { uses.increment(token) }
  }

  insist(
    "the table counts the uses that no edit removes, in order",
    comparison.renames.map(row => (named(row.from, row.scope), row.uses))
      == uses.map((name, count) => (name, count)),
  )

  new_names = Set.of(comparison.renames.map(row => named(row.to, row.scope)))
  insist("no two rows give one name", new_names.size == comparison.renames.size)

  tokens = Set.of(case.before + case.after).keys()
  insist("no two names merge", Set.of(comparison.rename(tokens)).size == tokens.size)
  insist("pinned names stay", case.pinned.all(name => comparison.new_name(name) == name))
  insist("no scope gains or loses a pinned spelling", tokens.all(token => {
    renamed = comparison.new_token(token)
    renamed.spelling() == token.spelling()
      or not (case.pinned.has(token.spelling()) or case.pinned.has(renamed.spelling()))
  }))
}

pub fn check_breaks(case: Case, comparison: Comparison) {
  pattern = Pattern(case, comparison)
  for i, place in comparison.breaks {
    (name, found) = (named(place.name, place.scope), named(place.found, place.found_scope))
    insist(
      "a break's names stand where it says",
      case.before[place.before_index] == name and case.after[place.after_index] == found,
    )

    insist(
      "a break says if it crosses scopes",
      place.crosses_scopes == pattern.is_crossed_by(name, found),
    )
    renamed = comparison.new_token(name)
    expected: Text? = if pattern.knows(name) and not place.crosses_scopes {
      renamed.spelling()
    } else {
      none
    }

    insist("a break expects what its name became elsewhere", place.expected == expected)
    insist("a break is real", pattern.is_broken_by(name, found))
    insist("a break is inside an edit", comparison.edits.any(change => {
      0 <= place.before_index - change.before_index < change.removed.size
        and 0 <= place.after_index - change.after_index < change.added.size
    }))

    previous = comparison.breaks.get(i - 1) else continue
    insist(
      "breaks are in order",
      previous.before_index < place.before_index and previous.after_index < place.after_index,
    )
  }
}

fn check_no_break_is_missed(case: Case, comparison: Comparison) {
  pattern = Pattern(case, comparison)
  for change in comparison.edits {
    are_names = (change.removed + change.added).all(token => token.is_name())
    if are_names and change.removed.size == change.added.size {
      for k, name in change.removed {
        is_break = pattern.is_broken_by(name, change.added[k])
        is_reported = comparison.breaks.any(place => {
          place.before_index == change.before_index + k
            and place.after_index == change.after_index + k
        })

        insist("where names replace as many names, each break is reported", is_reported == is_break)
      }

      continue
    }

    for (i, j) in [(0, 0), (change.removed.size - 1, change.added.size - 1)] {
      if change.removed.get(i) is some(:name(_) | :local(_, _))
          and change.added.get(j) is some(:name(_) | :local(_, _)) {
        insist("of two names at an edit's edge, one is in a break", comparison.breaks.any(place => {
          place.before_index == change.before_index + i
            or place.after_index == change.after_index + j
        }))
      }
    }
  }
}

// What a comparison kept, as it was in the first sequence and as it is in the second.
data Pattern { comparison: read Comparison, pinned: [Text], kept: List<Token>, taken: List<Token> }

fn Pattern.new(case: Case, comparison: Comparison) -> Pattern {
  kept = untouched(case, comparison)
  Pattern { comparison, pinned: case.pinned, taken: comparison.rename(kept), kept }
}

fn Pattern.knows(self, name: Token) -> Bool { @kept.has(name) or @pinned.has(name.spelling()) }

fn Pattern.is_crossed_by(self, name: Token, found: Token) -> Bool {
  match (name.scope(), found.scope()) {
    (none, none) => false
    (some(from), some(to)) => @comparison.pairs.any(pair => {
      (pair.before == from and pair.after != to) or (pair.after == to and pair.before != from)
    })
    else => true
  }
}

fn Pattern.is_broken_by(self, name: Token, found: Token) -> Bool {
  if @is_crossed_by(name, found) { return true }

  @comparison.new_token(name).spelling() != found.spelling()
    and (@knows(name) or @taken.has(found) or @pinned.has(found.spelling()))
}

// The tokens of the first sequence that no edit removes.
fn untouched(case: Case, comparison: Comparison) -> List<Token> {
  var tokens = copy case.before
  for change in reverse comparison.edits {
    tokens.remove_range(change.before_index, change.before_index + change.removed.size)
  }

  tokens
}
