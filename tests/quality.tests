import renamediff { compare }
import ../src/helpers { words }
import ./programs { Recipe, distance_of, generate }

// The size of the reported changes, as a percentage of those that were really made.
fn percent_reported(recipe: Recipe, samples: Int) -> Int {
  var made = 0, reported = 0
  for seed in 0..samples {
    versions = generate(recipe, seed)
    comparison = compare(versions.before, versions.after)
    expect comparison.apply_edits(comparison.rename(versions.before)) == versions.after
    made += versions.distance
    reported += distance_of(comparison)
  }

  (100 * reported).ceil_div(made)
}

test "scattered changes are reported at their true size" {
  expect percent_reported(Recipe { lines: 50, changes: 5, reach: each(6, 1000) }, 50) <= 100
}

test "so are changes among lines that all have one shape" {
  recipe = Recipe { lines: 200, changes: 8, operations: 1, reach: each(2, 6, 1000) }
  expect percent_reported(recipe, 10) <= 100
}

test "so is a single change" {
  expect percent_reported(Recipe { lines: 8, changes: 1 }, 500) <= 100
}

test "so are large blocks of added and removed lines" {
  recipe = Recipe { lines: 4000, changes: 5, block_size: 150, operations: each(1, 8) }
  expect percent_reported(recipe, 1) <= 100
}

test "names that kept their spelling stay out of the table, while others are renumbered" {
  lines = each(100, 1000)
  versions = generate(Recipe { lines, changes: lines / 25, operations: 1 }, each(0..20))
  comparison = compare(
    words("USE red ; USE green ; USE blue ; BEGIN") + versions.before,
    words("USE red ; USE pink ; USE green ; USE blue ; BEGIN") + versions.after,
  )

  expect comparison.renames.filter(row => not row.from.starts_with("t")) == []
  expect comparison.edits[0].added.has(:name("pink"))
}
