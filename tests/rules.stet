// Checks a comparison against every rule that a user can see, with only the package's public calls.

import renamediff { Comparison, Token }
import ./cases { Case }
import ./measure { distance_of, is_torn, plain_distance }

pub data BrokenRule { rule: Text }

fn insist(rule: Str, holds: Bool) {
  if not holds { fail BrokenRule { rule } }
}

// It fails with the first rule that's broken.
pub fn check(case: Case) {
  comparison = renamediff.compare(case.before, case.after, case.pinned)
  check_edits(case, comparison)
  check_table(case, comparison)
  check_breaks(case, comparison)
  check_no_break_is_missed(case, comparison)

  distance = distance_of(comparison, case.before, case.after)
  insist(
    "it's no longer than an ordinary diff",
    distance <= plain_distance(case.before, case.after),
  )
}

// For sequences that differ by a renaming and at most one stray use of a name.
pub fn check_stray_use(case: Case) {
  comparison = renamediff.compare(case.before, case.after, case.pinned)
  insist(
    "one stray use is at most one change",
    distance_of(comparison, case.before, case.after) <= 1,
  )
  insist("that change is a break", comparison.breaks.size == comparison.edits.size)
}

// For sequences that differ by a renaming and one added or removed line.
pub fn check_one_line(case: Case) {
  (before, after) = (case.before, case.after)
  comparison = renamediff.compare(before, after, case.pinned)
  insist("one line isn't torn", not comparison.edits.any(change => is_torn(change, before, after)))
  distance = distance_of(comparison, before, after)
  insist("nothing else is changed", distance == (after.size - before.size).abs())
}

fn check_edits(case: Case, comparison: Comparison) {
  // This does by hand what `rename` and `apply_edits` do, from just the table and the edits.
  new_names = Map.of(comparison.renames, row => (Token.name(row.from), Token.name(row.to)))
  renamed = case.before.map(token => new_names.get(token) else token)
  var rebuilt = List<Token>(), next = 0
  for i, change in comparison.edits {
    insist("edits are in order, and apart", i == 0 or next < change.before_index)
    insist("an edit changes something", comparison.rename(change.removed) != change.added)
    rebuilt.extend(renamed[next..change.before_index])
    insist("an edit lands where it says", change.after_index == rebuilt.size)
    rebuilt.extend(change.added)
    next = change.before_index + change.removed.size
  }

  insist("the table and the edits are enough", rebuilt + renamed[next..] == case.after)
  applied = comparison.apply_edits(comparison.rename(case.before))
  insist("renaming and then editing gives the second sequence", applied == case.after)
}

fn check_table(case: Case, comparison: Comparison) {
  var uses = Map<Text, Int>()
  for token in untouched(case, comparison) {
    if token is :name(name) and comparison.new_name(name) != name { uses.increment(name) }
  }

  insist(
    "the table counts the uses that no edit removes, in order",
    comparison.renames.map(row => (row.from, row.uses)) == uses.map((name, count) => (name, count)),
  )

  tokens = Set.of(case.before + case.after).keys()
  insist("no two names merge", Set.of(comparison.rename(tokens)).size == tokens.size)
  insist("pinned names stay", case.pinned.all(name => comparison.new_name(name) == name))
}

fn check_breaks(case: Case, comparison: Comparison) {
  known = with_counterparts(case, comparison)
  taken = comparison.rename(known)
  for i, place in comparison.breaks {
    (name, found) = (Token.name(place.name), Token.name(place.found))
    insist(
      "a break's names stand where it says",
      case.before[place.before_index] == name and case.after[place.after_index] == found,
    )

    new_name: Text = comparison.new_name(place.name)
    expected: Text? = if known.has(name) { new_name } else { none }
    insist("a break expects what its name became elsewhere", place.expected == expected)
    insist("a break is real", new_name != place.found and (known.has(name) or taken.has(found)))
    insist("a break is inside an edit", comparison.edits.any(change => {
      0 <= place.before_index - change.before_index < change.removed.size
        and 0 <= place.after_index - change.after_index < change.added.size
    }))

    previous = comparison.breaks.get(i - 1) else continue
    insist(
      "breaks are in order",
      previous.before_index < place.before_index and previous.after_index < place.after_index,
    )
  }
}

fn check_no_break_is_missed(case: Case, comparison: Comparison) {
  known = with_counterparts(case, comparison)
  taken = comparison.rename(known)
  for change in comparison.edits {
    are_names = (change.removed + change.added).all(token => token is :name(_))
    if are_names and change.removed.size == change.added.size {
      for k, name in change.removed {
        found = change.added[k]
        is_break = comparison.rename([name]) != [found] and (known.has(name) or taken.has(found))
        is_reported = comparison.breaks.any(place => {
          place.before_index == change.before_index + k
            and place.after_index == change.after_index + k
        })

        insist("where names replace as many names, each break is reported", is_reported == is_break)
      }

      continue
    }

    for (i, j) in [(0, 0), (change.removed.size - 1, change.added.size - 1)] {
      if change.removed.get(i) is some(:name(_)) and change.added.get(j) is some(:name(_)) {
        insist("of two names at an edit's edge, one is in a break", comparison.breaks.any(place => {
          place.before_index == change.before_index + i
            or place.after_index == change.after_index + j
        }))
      }
    }
  }
}

fn with_counterparts(case: Case, comparison: Comparison) -> List<Token> {
  untouched(case, comparison) + case.pinned.map(name => Token.name(name))
}

// The tokens of the first sequence that no edit removes.
fn untouched(case: Case, comparison: Comparison) -> List<Token> {
  var tokens = copy case.before
  for change in reverse comparison.edits {
    tokens.remove_range(change.before_index, change.before_index + change.removed.size)
  }

  tokens
}
