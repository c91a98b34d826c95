import ../../tests/texts { listing }
import ../helpers { links_of, repeated, repeated_links, sequences_of, votes_in }
import ../pair_names

// Mends an ordinary diff, and spells the tokens of the second listing that are left unlinked.
fn unlinked(before: Str, after: Str) -> Text {
  sequences = Sequences(listing(before), listing(after), [])
  plain = align.equal_keys(sequences.before, sequences.after)
  votes = evidence.gather(sequences, plain)
  (links, _) = mend_torn_edits(sequences, plain, votes, pair_names.by_majority(sequences, votes))

  var tokens = listing(after)
  for link in reverse links { _ = tokens.remove(link.after) }
  tokens.map(token => token.spelling()).join("")
}

test "a block's lines are paired from its top or from its bottom, whichever fits" {
  expect unlinked("%1 = f\n", "%1 = g\n%2 = f\n") == "%1 = g\n"
  expect unlinked("f %1;\n", "f %2;\ng(%1;\n") == "g(%1;\n"
}

test "a name that's given up elsewhere counts against mending" {
  uses = each(0..=2)
  rest = "use %1\n".repeat(uses)
  expect unlinked("%1 = f\n{rest}", "%1 = g\n%2 = f\n{rest}")
    == if uses < 2 { "%1 = g\n" } else { "g\n%2 = " }
}

test "a line that's scattered over added lines is found in the gap after them" {
  sequences = Sequences(listing("(a)\nend"), listing("(\n-a)\nb\n(a)\nend"), [])
  scattered = links_of([(0, 0), (1, 3), (2, 4), (3, 5), (4, 12)])
  (links, _) = mend_torn_edits(sequences, scattered, [], Pairing(sequences, []))
  expect links.map(link => link.after) == [8, 9, 10, 11, 12]
}

test "so are two lines" {
  sequences = Sequences(listing("(a)\n[b]\n"), listing("(\n-a)\n[\n-b]\n(a)\n[b]\n"), [])
  scattered = links_of([(0, 0), (1, 3), (2, 4), (3, 5), (4, 6), (5, 9), (6, 10), (7, 11)])
  (links, _) = mend_torn_edits(sequences, scattered, [], Pairing(sequences, []))
  expect links.map(link => link.after) == [12, 13, 14, 15, 16, 17, 18, 19]
}

test "mending takes linear time" {
  (before, after) = (listing("(a\n"), listing("(\n(a\n"))
  sequences = Sequences(repeated(before), repeated(after), [])
  torn = repeated_links([(0, 0), (1, 3), (2, 4)], (3, 5))
  (links, _) = mend_torn_edits(sequences, torn, [], Pairing(sequences, []))
  expect links == repeated_links([(0, 2), (1, 3), (2, 4)], (3, 5))
}

test "undoing a pair frees its scopes, unless they were partners already" {
  sequences = sequences_of("a/1 b/1", "x/2 y/2")
  start = Pairing(sequences, votes_in(sequences)[..each(0, 1)])
  var pairing = copy start
  change = pair_anew(edit pairing, sequences, sequences.before[1], sequences.after[1])
  undo(edit pairing, sequences, change)
  expect pairing == start
}
