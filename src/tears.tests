import ./evidence { Vote }
import ./helpers { links_of, listing, many_runs, repeated, repeated_links, words }

test "a gap is torn if what's left of it is, once it's trimmed" {
  sequences = Sequences(listing("%a;\n%b"), listing(each("%a", "%c")), [])
  (first, found) = (sequences.before[0], sequences.after[0])
  is_paired = each(true, false)
  votes: List<Vote> = if is_paired { [Vote { from: first, to: found, count: 1 }] } else { [] }
  expect count(
    sequences,
    Pairing(sequences, votes),
    [],
    Link { before: 0, after: 0 },
    sequences.end(),
  ) == if is_paired or first == found { 1 } else { 0 }
}

test "a trimmed token is linked, in place of a link that's in its way" {
  sequences = Sequences(words("a b pin"), words("x pin"), ["pin"])
  expect link_trimmed(sequences, Pairing(sequences, []), links_of([(0, 0), (1, 1)]))
    == links_of([(0, 0), (2, 1)])
}

test "linking trimmed tokens takes linear time" {
  sequences = Sequences(repeated(words("+ -")), repeated(words("+ -")), [])
  links = repeated_links([(0, 0)], (2, 2))
  expect link_trimmed(sequences, Pairing(sequences, []), links).size == 2 * many_runs
}
