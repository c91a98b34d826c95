import ./helpers { links_of, words }

fn starts_in(before: Str, after: Str) -> List<Link> {
  matching_starts(Sequences(words(before), words(after), []))
}

test "a section starts after the last local of another scope" {
  sequences = Sequences(words("F a/1 + b/1 ; G g a/2 a/1 ;"), [], [])
  expect split(sequences, sequences.before).starts == [0, 4, 8]
}

test "a changed section is matched with the one that's most like it" {
  expect starts_in("A B C D E F G H a/1", "A B X a/1 A B C D E F G Z a/2 A Y a/3")
    == links_of([(0, 4)])
}

test "a sequence with no locals has no sections" {
  expect starts_in("a", "a/1") == [] and starts_in("a/1", "a") == []
}
