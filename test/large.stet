// Compares long and awkward sequences, to catch work that grows faster than they do.

import random
import renamediff { Token }
import ../tests/listings
import ../tests/programs { Recipe, generate }
import ../tests/texts { listing }
import ../tests/timed { check }

fn check_program(title: Str, recipe: Recipe) {
  (case, distance) = generate(recipe, 0)
  check(title, case.before, case.after, distance, case.pinned)
}

fn names(size: Size, number_at: fn(Int) -> Int) -> List<Token> {
  List.filled_by(size, i => Token.name("t{number_at(i)}"))
}

fn main() {
  check_program("one change", Recipe { lines: 170_000, changes: 1 })
  check_program("large blocks", Recipe { lines: 170_000, changes: 100, block_size: 100 })
  check_program("pinned inputs", Recipe {
    lines: 50_000,
    changes: 30,
    block_size: 100,
    inputs: 1000,
  })

  check("only renumbered", names(1_000_000, i => i), names(1_000_000, i => i + 1), 0)

  calls = listings.with_many_calls(80_000)
  added = calls.after.size - calls.before.size
  check("many added lines", calls.before, calls.after, added)

  // Any of these lines could be the added one, until the last is read.
  body = "print %2\n".repeat(100_000)
  same_lines = listing("%1 = load x\n{body}return %1\n")
  check(
    "one line among its like",
    same_lines,
    listing("%3 = load x\n{body}print %2\nreturn %3\n"),
    4,
  )
  check("and a stale use", same_lines, listing("%3 = load x\n{body}print %2\nreturn %1\n"), 5)

  size = 200_000
  var rng = random.new(1)
  check("one name", names(size, _ => 1), names(size + 1000, _ => 2), 1000)
  check("a name split in two", names(size, _ => 1), names(size, i => i % 2), size / 2)
  check("unrelated", names(size, _ => rng.below(999)), names(size, _ => rng.below(999)), size)

  pins = List.filled_by(size, i => "t{i}")
  check("every name pinned", names(size, i => i), names(size, i => i + 1), 2, pins)
  check("one name too many pinned", names(size, i => i), names(size, i => i + size), 1, ["t7"])
}
