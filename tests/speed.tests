// Inputs that are long enough to pass a test's limit on work, if that grows faster than they do.

import renamediff { Token, compare }

fn comma_list(prefix: Str, size: Size) -> List<Token> {
  List.filled_by(2 * size, i => if i % 2 == 0 { Token.name("{prefix}{i}") } else { :fixed(",") })
}

test "a long list of renamed names doesn't take minutes" {
  comparison = compare(comma_list("a", 100_000), comma_list("b", 100_000) + [Token.fixed("end")])
  expect comparison.renames.size == 100_000
  expect comparison.edits.map(change => change.added) == [[Token.fixed("end")]]
}
