import ./helpers { Letter, Symbol, tokens_of, words }

test "each token has one id, and the role that its kind and the pins give it" (
  first: [Symbol],
  second: [Symbol],
  pins: [Letter],
) {
  pinned = pins.map(letter => "{letter.name}")
  sequences = Sequences(tokens_of(first), tokens_of(second), pinned)
  expect sequences.before.map(id => sequences.tokens[id]) == tokens_of(first)
  expect sequences.after.map(id => sequences.tokens[id]) == tokens_of(second)
  expect Set.of(sequences.tokens).size == sequences.tokens.size
  for id, token in sequences.tokens {
    expect sequences.roles[id] == match token {
      :fixed(_) => Role.fixed
      :name(name) | :local(name, _) => if pinned.has(name) { Role.pinned } else { Role.renamable }
    }
  }
}

test "any two names are alike, even pinned ones, but a fixed token is only like itself" {
  sequences = Sequences(words("a a pin + + a +"), words("b pin b + - + a"), ["pin"])
  expect List.filled_by(7, i => sequences.are_alike(Link { before: i, after: i }))
    == [true, true, true, true, false, false, false]
}

// The search sees nothing but a `Sequences`, so this covers whatever it does with the ids.
test "the search is told only which names are pinned" (
  first: [Symbol],
  second: [Symbol],
  pins: [Letter],
) {
  (before, after) = (tokens_of(first), tokens_of(second))
  pinned = pins.map(letter => "{letter.name}")
  used = pinned.filter(pin => (before + after).has(:name(pin))).sorted()
  expect Sequences(before, after, pinned) == Sequences(before, after, used)
}
