// Inputs that are long enough to pass a test's limit on work, if that grows faster than they do.

import renamediff { Token, compare }
import ./listings

fn comma_list(prefix: Str, size: Size) -> List<Token> {
  List.filled_by(2 * size, i => if i % 2 == 0 { Token.name("{prefix}{i}") } else { :fixed(",") })
}

test "a long list of renamed names doesn't take minutes" {
  comparison = compare(comma_list("a", 100_000), comma_list("b", 100_000) + [Token.fixed("end")])
  expect comparison.renames.size == 100_000
  expect comparison.edits.map(change => change.added) == [[Token.fixed("end")]]
}

test "ten thousand added lines are each shown whole" {
  case = listings.with_many_calls(20_000)
  comparison = case.compare()
  expect comparison.renames.size == 20_000 and comparison.renames.all(row => row.uses == 1)
  expect comparison.edits.size == 10_000 and comparison.breaks.is_empty()
  for i, change in comparison.edits {
    expect change.text() == "at {16 * i}: added \"%{3 * i + 1} = call puts\\n\""
  }
}

test "twenty thousand functions are each paired, and the changed ones each have one edit" {
  case = listings.with_many_functions(20_000, 100)
  comparison = case.compare()
  expect comparison.apply_edits(comparison.rename(case.before)) == case.after
  expect comparison.pairs.size == 20_000
  expect comparison.renames.size == 200 and comparison.renames.all(row => row.uses == 2)
  expect comparison.edits.size == 200 and comparison.breaks.is_empty()
  for i, change in comparison.edits {
    expect change.text() == "at {1600 * i + 1588}: added \"%1 = call puts\\n\""
  }
}

fn numbered_words(first: Int, count: Size) -> List<Token> {
  renamediff.tokenize(List.filled_by(count, i => "t{first + i}").join(" "), _ => true)
}

test "two hundred thousand rows fold into one" {
  expect compare(numbered_words(1, 200_000), numbered_words(2, 200_000)).folded_report()
    == `renamed "t1".."t200000" to "t2".."t200001" (200,000 names, 200,000 uses)`
}
