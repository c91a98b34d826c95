// Runs one large comparison for a script, and prints how long it took.

import renamediff { Token }
import ./measure { distance_of }

pub data WrongResult { case: Text }
pub data TooManyEdits { case: Text, distance: Int, limit: Int }

pub fn check(case: Str, before: [Token], after: [Token], limit: Int, pinned: [Text] = []) {
  start = Clock.monotonic()
  comparison = renamediff.compare(before, after, pinned)
  distance = distance_of(comparison, before, after)
  Console.print("{case}: {before.size} tokens, {distance} changed, {Clock.monotonic() - start}")
  if comparison.apply_edits(comparison.rename(before)) != after { fail WrongResult { case } }
  if pinned.any(name => comparison.new_name(name) != name) { fail WrongResult { case } }
  if distance > limit { fail TooManyEdits { case, distance, limit } }
}
