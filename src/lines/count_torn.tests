import ../../tests/texts { listing }
import ../evidence { Vote }

test "a gap is torn if what's left of it is, once it's trimmed" {
  sequences = Sequences(listing("%a;\n%b"), listing(each("%a", "%c")), [])
  (first, found) = (sequences.before[0], sequences.after[0])
  is_paired = each(true, false)
  votes: List<Vote> = if is_paired { [Vote { from: first, to: found, count: 1 }] } else { [] }
  expect count_torn_edits(
    sequences,
    Pairing(sequences, votes),
    [],
    Link { before: 0, after: 0 },
    sequences.end(),
  ) == if is_paired or first == found { 1 } else { 0 }
}
