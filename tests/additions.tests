// Where things were only added, or only removed, nothing else is shown.

test "two added statements are two additions" {
  addition = Addition(
    "%1 = load b\nprint %1\n",
    "%1 = load b\ntest %1\n%2 = load b\nprint %2\n%3 = load a\nprint %3\n",
  )

  expect addition.compare(:adding_globals).text().lines() == [
    `renamed "%1" to "%2" (2 uses)`,
    `at 0: added "%1 = load b\ntest %1\n"`,
    `at 12: added "%3 = load a\nprint %3\n"`,
  ]
  expect addition.compare(:removing_globals).text().lines() == [
    `renamed "%2" to "%1" (2 uses)`,
    `at 0: removed "%1 = load b\ntest %1\n"`,
    `at 24: removed "%3 = load a\nprint %3\n"`,
  ]

  way = each(Way.all)
  expect addition.compare(way, ["%in", "%out", "%sp", "load"]).text()
    == addition.compare(way).text()
}

test "one line before numbered ones renames them all, and changes only their numbers" {
  way = each(Way.all)
  comparison = block_first(1, 300, 1).numbered().compare(way)
  expect changes_in(comparison) <= 614
  expect comparison.breaks == []
  expect comparison.folded_table() is [:folded(fold)]
    and (fold.names, fold.step) == (300, if way.is_removal { -1 } else { 1 })
}

test "an added block, with small changes after it, leaves one folded row" {
  (way, table) = each(
    (Way.adding_globals, `renamed "%1".."%1000" to "%101".."%1100" (1,000 names, 3,000 uses)`),
    (Way.removing_globals, `renamed "%101".."%1100" to "%1".."%1000" (1,000 names, 3,000 uses)`),
  )

  comparison = block_first(1, 1000, 100).flagged(5).compare(way)
  expect (changes_in(comparison), comparison.edits.size, comparison.breaks.size) == (1500, 201, 0)
  expect comparison.folded_table().map(row => row.text()) == [table]
}

test "three additions among copies of the same code are three edits" {
  comparison = among_copies(each(14, 20)).compare(:adding_globals)
  expect (changes_in(comparison), comparison.edits.size, comparison.breaks.size) == (2222, 3, 0)
}
