import ./helpers { words }

fn sequences_of(before: Str, after: Str) -> Sequences {
  Sequences(words(before), words(after), ["pin"])
}

// The votes of an alignment that links each token to the one at the same index.
fn votes_in(sequences: Sequences) -> List<Vote> {
  gather(sequences, List.filled_by(sequences.before.size, i => Link { before: i, after: i }))
}

fn spelled(sequences: Sequences, from: Id, to: Id) -> Text {
  "{sequences.tokens[from].spelling()}>{sequences.tokens[to].spelling()}"
}

// Also checks that the pairing's two lists agree.
fn Pairing.spelled(self, sequences: Sequences) -> Text {
  var pairs = List<Text>()
  for from, counterpart in @new_of {
    to = counterpart else continue
    expect @old_of[to] == from
    pairs.push(spelled(sequences, from, to))
  }

  expect @old_of.count(from => from is not none) == pairs.size
  pairs.join(" ")
}

test "only links between two renamable names vote" {
  sequences = sequences_of("b a + pin a a b a", "y x + x pin x b +")
  expect votes_in(sequences).map(vote => (spelled(sequences, vote.from, vote.to), vote.count))
    == [("b>y", 1), ("a>x", 2), ("b>b", 1)]
}

test "the majority wins, and the name that loses takes its next choice" {
  sequences = sequences_of("b b b a a a c", "y x x x x x x")
  expect by_majority(sequences, votes_in(sequences)).spelled(sequences) == "b>y a>x"
}

test "a pair gives way to two others, but only if they have more votes together" {
  (before, after, pairs) = each(
    ("a a b", "x y x", "a>y b>x"),
    ("a b a a", "y x x x", "a>x"),
    ("a a a b b a a", "x x x x x y y", "a>y b>x"),
  )

  sequences = sequences_of(before, after)
  expect by_majority(sequences, votes_in(sequences)).spelled(sequences) == pairs
}

test "of two pairs that could give way to the same name, only one does" {
  (before, after, pairs) = each(
    ("a c a b c d", "x z y x y z", "a>y c>z b>x"),
    ("x z y x y z", "a c a b c d", "x>b z>c y>a"),
  )

  sequences = sequences_of(before, after)
  expect by_majority(sequences, votes_in(sequences)).spelled(sequences) == pairs
}

test "a tie goes to the old spelling, and then to its rival" {
  sequences = sequences_of("a a b b b", "x a y y z")
  votes = votes_in(sequences)
  current = by_majority(sequences, votes)
  expect current.spelled(sequences) == "a>a b>y"

  rivals = favoring_rivals(sequences, votes, current)
  expect rivals.spelled(sequences) == "a>x b>y"
  expect favoring_rivals(sequences, votes, rivals) == current
}

test "favoring spelling, one unchanged use outweighs a majority" {
  sequences = sequences_of("a a a b b b", "x x a z y y")
  expect favoring_spelling(sequences, votes_in(sequences)).spelled(sequences) == "a>a b>y"
}

test "a chain of renames is undone only if the old spellings line up as often" {
  sequences = sequences_of("a b t t", "b c u u")
  votes = votes_in(sequences)
  current = by_majority(sequences, votes)
  (b, count) = (sequences.before[1], each(1, 2))
  guide = without_needless_renames(sequences, current, votes, [Vote { from: b, to: b, count }])
  expect guide.spelled(sequences) == if count == 2 { "b>b t>u" } else { "a>b b>c t>u" }
}

test "a scope goes to the partner that keeps most of its uses, though one local disagrees" {
  sequences = sequences_of("a/1 a/1 b/1 c/1 d/1", "v/2 v/2 x/3 y/3 z/3")
  expect by_majority(sequences, votes_in(sequences)).spelled(sequences) == "b>x c>y d>z"
}

test "uses that can't all be kept don't all count for a scope" {
  sequences = sequences_of("a/1 b/1 c/1 d/1 d/1", "x/2 x/2 x/2 y/3 y/3")
  expect by_majority(sequences, votes_in(sequences)).spelled(sequences) == "d>y"
}

test "undoing a pair frees its scopes, unless they were partners already" {
  sequences = sequences_of("a/1 b/1", "x/2 y/2")
  start = Pairing(sequences, votes_in(sequences)[..each(0, 1)])
  var pairing = copy start
  change = pairing.pair_anew(sequences, sequences.before[1], sequences.after[1])
  pairing.undo(sequences, change)
  expect pairing == start
}

test "a chain of locals is followed within its scope, whatever that's numbered" {
  sequences = sequences_of("a/1 b/1 b/2 b/2", "b/2 c/2 u/3 u/3")
  votes = votes_in(sequences)
  current = by_majority(sequences, votes)
  unchanged = Vote { from: sequences.before[1], to: sequences.after[0], count: each(1, 2) }
  guide = without_needless_renames(sequences, current, votes, [unchanged])
  expect guide.spelled(sequences) == if unchanged.count == 2 { "b>b b>u" } else { "a>b b>c b>u" }
}

test "a name that's used just once doesn't keep out a pair of reused ones" {
  sequences = sequences_of("a a b c", "x y y z")
  expect by_majority(sequences, votes_in(sequences)).spelled(sequences) == "a>x b>y c>z"
  expect of_reused_names(sequences, votes_in(sequences)).spelled(sequences) == "a>y"
}
