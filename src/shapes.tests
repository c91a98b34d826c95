import ./helpers { Letter, Symbol, tokens_of, words }

test "a renamable name is described by its uses, and any other token by its id" {
  sequences = Sequences(words("a + b a pin a"), [], ["pin"])
  (plus, pin) = (sequences.before[1], sequences.before[4])
  expect Detail.all.map(detail => describe(sequences, sequences.before, detail))
    == [[-1, plus, -1, -1, pin, -1], [-1, plus, -1, -4, pin, -3], [-4, plus, -2, -4, pin, -4]]
}

test "renaming doesn't change a description" (symbols: [Symbol], shift: u8, detail: Detail) {
  shifted = symbols.map(symbol => if symbol is :name(letter) {
    Symbol.name(Letter.all[(Int(letter) + shift) % Letter.all.size])
  } else {
    symbol
  })

  sequences = Sequences(tokens_of(symbols), tokens_of(shifted), [])
  expect describe(sequences, sequences.before, detail)
    == describe(sequences, sequences.after, detail)
}
