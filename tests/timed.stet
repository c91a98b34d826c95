// Runs one large comparison for a script, and prints how long it took.

import renamediff { Token }
import ./cases { Case }
import ./measure { distance_of }

pub data WrongResult { title: Text }
pub data TooManyEdits { title: Text, distance: Int, limit: Int }

pub fn check(
  title: Str,
  take before: List<Token>,
  take after: List<Token>,
  limit: Int,
  pinned: [Text] = [],
) {
  case = Case { before, after, pinned }
  start = Clock.monotonic()
  comparison = case.compare()
  distance = distance_of(case, comparison)
  elapsed = Clock.monotonic() - start
  Console.print("{title}: {case.before.size} tokens, {distance} changed, {elapsed}")

  rebuilt = comparison.apply_edits(comparison.rename(case.before))
  if rebuilt != case.after { fail WrongResult { title } }
  if case.pinned.any(name => comparison.new_name(name) != name) { fail WrongResult { title } }
  if distance > limit { fail TooManyEdits { title, distance, limit } }
}
