import random
import renamediff { Break, Token, compare }
import ../src/helpers { words }
import ./cases
import ./functions
import ./listings
import ./measure { distance_of, is_torn }
import ./programs { Recipe, generate }
import ./shortest

// The size of the reported changes, as a percentage of those that were really made. Each sample has
// a limit of its own too, so that a poor one can't hide in the total.
fn percent_reported(recipe: Recipe, samples: Int) -> Int {
  var made = 0, reported = 0
  for seed in 0..samples {
    (case, distance) = generate(recipe, seed)
    comparison = case.compare()
    expect comparison.apply_edits(comparison.rename(case.before)) == case.after
    found = distance_of(case, comparison)
    expect found <= distance + 2
    made += distance
    reported += found
  }

  (100 * reported).ceil_div(made)
}

test "scattered changes are reported at their true size" {
  recipe = Recipe { lines: 50, changes: 5, reach: each(6, 1000), inputs: each(0, 3) }
  expect percent_reported(recipe, 50) <= 100
}

test "so are changes among lines that all have one shape" {
  recipe = Recipe {
    lines: 200,
    changes: 8,
    operations: 1,
    reach: each(2, 6, 1000),
    inputs: each(0, 30),
  }

  expect percent_reported(recipe, 10) <= 100
}

test "so is a single change" {
  expect percent_reported(Recipe { lines: 8, changes: 1, inputs: each(0, 3) }, 500) <= 100
}

test "so are changes among lines that only the counts of their names tell apart" {
  (case, distance) = generate(Recipe { lines: 10, changes: 2, operations: 1, reach: 1000 }, 899)
  expect distance_of(case, case.compare()) <= distance
}

test "so are large blocks of added and removed lines" {
  recipe = Recipe {
    lines: 4000,
    changes: 5,
    block_size: 150,
    operations: each(1, 8),
    inputs: each(0, 30),
  }

  expect percent_reported(recipe, 1) <= 100
}

test "a listing's one added or removed line is its one edit, and is whole" (seed: u32) {
  (case, distance) = listings.generate(seed, each(2, 8, 40), 1, 0)
  changes = case.compare().edits
  expect changes.map(change => change.removed.size + change.added.size) == [distance]
  expect not is_torn(changes[0], case.before, case.after)
}

test "a use that was left behind isn't hidden by tearing that line" {
  var longer = 0, breaks = 0
  for seed in 0..1000 {
    (case, distance) = listings.generate(seed, 3 + seed % 10, 1, 1)
    comparison = case.compare()
    expect not comparison.edits.any(change => is_torn(change, case.before, case.after))
    excess = distance_of(case, comparison) - distance
    expect excess <= 2
    if excess > 0 { longer += 1 }
    breaks += comparison.breaks.size
  }

  // Many of the listings have no renumbered use to leave behind.
  expect longer <= 10 and breaks >= 250
}

test "names that kept their spelling stay out of the table, while others are renumbered" {
  lines = each(100, 1000)
  (case, _) = generate(Recipe { lines, changes: lines / 25, operations: 1 }, each(0..20))
  comparison = compare(
    words("USE red ; USE green ; USE blue ; BEGIN") + case.before,
    words("USE red ; USE pink ; USE green ; USE blue ; BEGIN") + case.after,
  )

  expect comparison.renames.filter(row => not row.from.starts_with("t")) == []
  expect comparison.edits[0].added.has(:name("pink"))
}

test "a short case is nearly always as short as it can be, and never far off" {
  (kinds, max_longer) = each((cases.Names.globals, 100), (cases.Names.with_locals, 140))
  var longer = 0
  for seed in 0..2000 {
    case = cases.draw(seed, 8, kinds)
    comparison = case.compare()
    excess = distance_of(case, comparison) - shortest.distance(case)
    expect 0 <= excess <= 3
    if excess > 0 { longer += 1 }
  }

  expect longer <= max_longer
}

test "one stray use among renumbered names is the only edit, and is a break" (seed: u32) {
  (case, _) = generate(Recipe { lines: 30, changes: 0, inputs: 3 }, seed)
  before = case.before
  var after = before.map(token => renumbered(token, case.pinned)), rng = random.new(seed)

  // With fewer uses, the stray one could just as well be the rule.
  places = List
    .filled_by(before.size, i => i)
    .filter(i => before[i] is :name(_) and before.count(token => token == before[i]) >= 3)
  [at, other] = rng.sample(places, 2) else panic("some name has three uses")
  if before[at] == before[other] { return }

  (name, expected, found) = (before[at].spelling(), copy after[at], copy after[other])
  after[at] = found
  comparison = compare(before, after, case.pinned)
  expect comparison.edits.map(change => (change.removed, change.added)) == [([before[at]], [found])]
  expect comparison.breaks == [
    Break {
      before_index: at,
      after_index: at,
      name,
      expected: expected.spelling(),
      found: found.spelling(),
    },
  ]
}

fn renumbered(token: Token, pinned: [Text]) -> Token {
  if token is :name(name) and not pinned.has(name) { :name("{name}0") } else { token }
}

test "a file of functions is about as short as the right ones, compared one at a time" {
  recipe = functions.Recipe {
    functions: 30,
    percent: each(10, 60),
    extras: each(functions.Extras.all),
    naming: each(functions.Naming.all),
    templates: each(3, 1000),
  }

  for seed in 0..3 {
    (case, distance) = functions.generate(recipe, seed)
    expect distance_of(case, case.compare()) <= distance + 2
  }
}

test "so it is if they have no landmarks, and too many changes for an exact diff" {
  recipe = functions.Recipe {
    functions: 200,
    percent: 60,
    extras: :removed,
    naming: :numbered,
    max_lines: 5,
    templates: 3,
  }

  (case, distance) = functions.generate(recipe, each(0..3))
  expect distance_of(case, case.compare()) <= distance
}
