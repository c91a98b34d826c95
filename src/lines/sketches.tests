import ../../tests/texts { listing }

fn edges_of(text: Str) -> List<Int> {
  sequences = Sequences(listing(text), [], [])
  split(sequences, sequences.before, sequences.before_lines)
}

test "a line is cut at each new name only if it's long, or is the only one" {
  expect edges_of("%1=f;%2=%1") == [0, 4, 7]
  expect edges_of("%1=f;%2=%1\nend") == [0, 8, 9]
  expect edges_of("%1=f;%2=%1{";".repeat(200)}\nend") == [0, 4, 208, 209]
  expect edges_of("") == [0]
}
