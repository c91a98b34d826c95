import ./helpers { links_of, many_runs, repeated, repeated_links, words }

test "a trimmed token is linked, in place of a link that's in its way" {
  sequences = Sequences(words("a b pin"), words("x pin"), ["pin"])
  expect link_trimmed(sequences, Pairing(sequences, []), links_of([(0, 0), (1, 1)]))
    == links_of([(0, 0), (2, 1)])
}

test "linking trimmed tokens takes linear time" {
  sequences = Sequences(repeated(words("+ -")), repeated(words("+ -")), [])
  links = repeated_links([(0, 0)], (2, 2))
  expect link_trimmed(sequences, Pairing(sequences, []), links).size == 2 * many_runs
}
