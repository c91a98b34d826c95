test "the folded table is the one that a plain version gives" {
  var folds = 0
  for seed in 0..3000 {
    case = draw(seed)
    comparison = case.compare()
    folded = comparison.folded_table()
    expect folded == folded_table(case, comparison)
    folds += folded.count(row => row is :folded(_))
  }

  // Otherwise the two could agree only because there's little to fold.
  expect folds > 1500
}
