import ./helpers { links_of, repeated, repeated_links, words }

fn sequences_of(before: Str, after: Str) -> Sequences { Sequences(words(before), words(after), []) }

test "a gap is linked from both ends, up to the tokens that aren't alike" {
  sequences = sequences_of("( a X b Y c )", "( d Z e W V f )")
  (ends, linked) = (links_of([(0, 0), (6, 7)]), links_of([(0, 0), (1, 1), (5, 6), (6, 7)]))
  expect link_up(sequences, ends) == linked and fill_gaps(sequences, ends) == linked
}

test "a token that both ends could link goes to the start" {
  sequences = sequences_of("a", "b c")
  expect link_up(sequences, []) == links_of([(0, 0)]) == fill_gaps(sequences, [])
}

test "a lone link gives way if everything lines up without it" {
  (sequences, detour) = (sequences_of("a b", "b a"), links_of([(1, 0)]))
  expect link_up(sequences, detour) == links_of([(0, 0), (1, 1)])
  expect fill_gaps(sequences, detour) == detour
}

test "a link stays if it has a neighbor, or if the rest doesn't line up" {
  run = links_of([(1, 0), (2, 1)])
  expect link_up(sequences_of("a b c", "b c a"), run) == run

  lone = links_of([(1, 0)])
  expect link_up(sequences_of("a b", each("b +", "b a c")), lone) == lone
}

test "linking up and filling gaps take linear time" {
  sequences = Sequences(repeated(words("a ;")), repeated(words("b X ;")), [])
  (ends, linked) = (repeated_links([(1, 2)], (2, 3)), repeated_links([(0, 0), (1, 2)], (2, 3)))
  expect link_up(sequences, ends) == linked and fill_gaps(sequences, ends) == linked
}

test "linking up takes linear time where every link gives way" {
  sequences = Sequences(repeated(words("a ;")), repeated(words("b ;")), [])
  expect link_up(sequences, repeated_links([(1, 1)], (2, 2)))
    == repeated_links([(0, 0), (1, 1)], (2, 2))
}
