// Folds very long tables, to catch work that grows faster than they do.

import renamediff { Token }
import ../tests/timed { WrongResult }

// `name_at` makes the token at an index, with a step added to its number.
fn check(title: Str, size: Size, expected_rows: Int, name_at: fn(Int, Int) -> Token) {
  comparison = renamediff.compare(
    List.filled_by(size, i => name_at(i, 0)),
    List.filled_by(size, i => name_at(i, size)),
  )

  start = Clock.monotonic()
  rows = comparison.folded_report().lines().size
  Console.print("{title}: {comparison.renames.size} rows to {rows}, {Clock.monotonic() - start}")
  if rows != expected_rows { fail WrongResult { title } }
}

fn main() {
  check("shuffled", 1_000_000, 1, (i, step) => :name("t{i * 7919 % 1_000_000 + step}"))

  size = 240_000
  check("many stems", size, size / 3, (i, step) => :name("t{i / 3}.{i % 3 + step}"))
  check("many scopes", size, size / 3, (i, step) => :local("t{i % 3 + step}", i / 3))
  check("many steps", size, size / 3, (i, step) => :name("t{i + step.sign() * (1 + i / 3)}"))
  check("every fourth name stays", size, size / 4, (i, step) => {
    :name("t{if i % 4 == 0 { i } else { i + step }}")
  })
}
