// Compares files of very many look-alike functions, to catch work that grows with the square of
// their number.

import ../tests/functions { Recipe, generate }
import ../tests/timed { check }

fn check_file(title: Str, recipe: Recipe) {
  (case, distance) = generate(recipe, 0)
  check(title, case.before, case.after, distance)
}

fn main() {
  check_file("changed, added and removed functions", Recipe { functions: 16_000 })

  unmarked = Recipe {
    functions: 10_000,
    extras: :removed,
    naming: :numbered,
    max_lines: 5,
    templates: 3,
  }

  check_file("no landmarks, and many changes", Recipe { ..unmarked, percent: 60 })
  check_file("no landmarks, and large blocks", Recipe { ..unmarked, percent: 1, block_size: 100 })
}
