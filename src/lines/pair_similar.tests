import ../../tests/texts { listing }
import ../helpers { links_of }

fn paired_lines(before: Str, after: Str) -> List<Link> {
  sequences = Sequences(listing(before), listing(after), [])
  limit = sequences.before.size + sequences.after.size
  Outlines(sequences).pair_up(Keys.by_shape(sequences, :nothing), limit)
}

test "a changed line is paired with the one that's most like it" {
  expect paired_lines("a b c d\nz\n", "a x y w\na b c d e\nb\nz\n") == links_of([(0, 1), (1, 3)])
}

test "a gap doesn't come between a name and its use, if two other gaps will do" {
  expect paired_lines(
    "first\n%1 = f\nuse %1\nlast\n",
    "first\n%1 = f\ng %1\n%2 = f\nuse %2\n%3 = h\nuse %3\nlast\n",
  ) == links_of([(0, 0), (1, 3), (2, 4), (3, 7)])
}

test "otherwise there are as few gaps as can be" {
  expect paired_lines("a\nb\n", "a\nx\na\nb\nx\nb\n") == links_of([(0, 2), (1, 3)])
}

test "an empty sequence has no lines to pair" {
  expect paired_lines("", each("", "a\n")) == [] and paired_lines("a\n", "") == []
}

test "a line isn't paired by its number, or by the blanks that pad that" {
  expect paired_lines("  8: a\n  9: b\n", "  8: x\n  9: y\n 10: a\n 11: b\n")
    == links_of([(0, 2), (1, 3)])
}

test "a number that's used often counts like any other token" {
  expect paired_lines("a 4 4\n", "a 8 8\nb 4 4\n") == links_of([(0, 1)])
}
