import ./helpers { sequences_of, spelled_pair, votes_in }

test "only links between two renamable names vote" {
  sequences = sequences_of("b a + pin a a b a", "y x + x pin x b +")
  expect votes_in(sequences).map(vote => (spelled_pair(sequences, vote.from, vote.to), vote.count))
    == [("b>y", 1), ("a>x", 2), ("b>b", 1)]
}
