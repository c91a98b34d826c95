test "the items that a diff keeps are linked" {
  expect kept_items([1, 2, 3, 4], [2, 9, 9, 4])
    == [Link { before: 1, after: 0 }, Link { before: 3, after: 3 }]
}
