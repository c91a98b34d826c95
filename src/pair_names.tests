import ./helpers { sequences_of, spelled_pair, votes_in }

// Also checks that the pairing's two lists agree.
fn spelled(sequences: Sequences, pairing: Pairing) -> Text {
  var pairs = List<Text>()
  for from, counterpart in pairing.new_of {
    to = counterpart else continue
    expect pairing.old_of[to] == from
    pairs.push(spelled_pair(sequences, from, to))
  }

  expect pairing.old_of.count(from => from is not none) == pairs.size
  pairs.join(" ")
}

test "the majority wins, and the name that loses takes its next choice" {
  sequences = sequences_of("b b b a a a c", "y x x x x x x")
  expect spelled(sequences, by_majority(sequences, votes_in(sequences))) == "b>y a>x"
}

test "a pair gives way to two others, but only if they have more votes together" {
  (before, after, pairs) = each(
    ("a a b", "x y x", "a>y b>x"),
    ("a b a a", "y x x x", "a>x"),
    ("a a a b b a a", "x x x x x y y", "a>y b>x"),
  )

  sequences = sequences_of(before, after)
  expect spelled(sequences, by_majority(sequences, votes_in(sequences))) == pairs
}

test "of two pairs that could give way to the same name, only one does" {
  (before, after, pairs) = each(
    ("a c a b c d", "x z y x y z", "a>y c>z b>x"),
    ("x z y x y z", "a c a b c d", "x>b z>c y>a"),
  )

  sequences = sequences_of(before, after)
  expect spelled(sequences, by_majority(sequences, votes_in(sequences))) == pairs
}

test "a tie goes to the old spelling, and then to its rival" {
  sequences = sequences_of("a a b b b", "x a y y z")
  votes = votes_in(sequences)
  current = by_majority(sequences, votes)
  expect spelled(sequences, current) == "a>a b>y"

  rivals = favoring_rivals(sequences, votes, current)
  expect spelled(sequences, rivals) == "a>x b>y"
  expect favoring_rivals(sequences, votes, rivals) == current
}

test "favoring spelling, one unchanged use outweighs a majority" {
  sequences = sequences_of("a a a b b b", "x x a z y y")
  expect spelled(sequences, favoring_spelling(sequences, votes_in(sequences))) == "a>a b>y"
}

test "a chain of renames is undone only if the old spellings line up as often" {
  sequences = sequences_of("a b t t", "b c u u")
  votes = votes_in(sequences)
  current = by_majority(sequences, votes)
  (b, count) = (sequences.before[1], each(1, 2))
  guide = without_needless_renames(sequences, current, votes, [Vote { from: b, to: b, count }])
  expect spelled(sequences, guide) == if count == 2 { "b>b t>u" } else { "a>b b>c t>u" }
}

test "a scope goes to the partner that keeps most of its uses, though one local disagrees" {
  sequences = sequences_of("a/1 a/1 b/1 c/1 d/1", "v/2 v/2 x/3 y/3 z/3")
  expect spelled(sequences, by_majority(sequences, votes_in(sequences))) == "b>x c>y d>z"
}

test "uses that can't all be kept don't all count for a scope" {
  sequences = sequences_of("a/1 b/1 c/1 d/1 d/1", "x/2 x/2 x/2 y/3 y/3")
  expect spelled(sequences, by_majority(sequences, votes_in(sequences))) == "d>y"
}

test "a chain of locals is followed within its scope, whatever that's numbered" {
  sequences = sequences_of("a/1 b/1 b/2 b/2", "b/2 c/2 u/3 u/3")
  votes = votes_in(sequences)
  current = by_majority(sequences, votes)
  unchanged = Vote { from: sequences.before[1], to: sequences.after[0], count: each(1, 2) }
  guide = without_needless_renames(sequences, current, votes, [unchanged])
  expect spelled(sequences, guide) == if unchanged.count == 2 { "b>b b>u" } else { "a>b b>c b>u" }
}

test "a name that's used just once doesn't keep out a pair of reused ones" {
  sequences = sequences_of("a a b c", "x y y z")
  expect spelled(sequences, by_majority(sequences, votes_in(sequences))) == "a>x b>y c>z"
  expect spelled(sequences, if_reused(sequences, votes_in(sequences))) == "a>y"
}
