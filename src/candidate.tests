import ./helpers { words }

test "a cost counts the tokens that are removed, added or replaced, and then the renames" {
  sequences = Sequences(words("a a a b pin + X"), words("x x y b z + Y Z"), ["pin"])
  links = List.filled_by(6, i => Link { before: i, after: i })
  expect judge(sequences, links).cost == Cost { distance: 5, torn: 0, renames: 1 }
  expect Cost { distance: 1, torn: 1, renames: 9 } < Cost { distance: 2, torn: 0, renames: 0 }
}
