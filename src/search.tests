import ../tests/texts { listing }
import ./candidate { Cost }
import ./evidence { Vote }
import ./helpers { words }

test "a torn edit is one more change, and in a tie it counts for more than renames" {
  sequences = Sequences(listing("%1 = f\n"), listing("%1 = g\n%2 = f\n"), ["%1"])
  expect start_from_spelling(sequences).cost == Cost { distance: 7, torn: 1, renames: 0 }
  expect Cost { distance: 7, torn: 0, renames: 9 } < Cost { distance: 7, torn: 1, renames: 0 }
}

test "the ordinary diff keeps each name that it matches, even against a majority" {
  sequences = Sequences(words("a + a + a"), words("b + b + a"), [])
  expect spell_out(sequences, start_from_spelling(sequences).pairing) == [(:name("a"), :name("a"))]
}

test "realigning follows the pairs, where shapes alone can't choose" {
  sequences = Sequences(words("a b"), words("w x y z"), [])
  at = each(0, 1, 2)
  guide = Pairing(sequences, List.filled_by(2, i => {
    Vote { from: sequences.before[i], to: sequences.after[at + i], count: 1 }
  }))

  expect realign(sequences, guide).links.map(link => link.after) == [at, at + 1]
}

test "a proposal pairs the names that stay too, but not the pinned ones" {
  proposal = propose(words("a = b + pin ;"), words("x = b + pin"), ["pin"])
  expect proposal.pairs == [(:name("a"), :name("x")), (:name("b"), :name("b"))]
  expect proposal.links == List.filled_by(5, i => Link { before: i, after: i })
}

test "lines that have the same shape are then told apart by their names" {
  (head, added) = ("%1 = f\n%2 = g\n", "x\nuse %2\nx\n")
  after = each("{head}{added}x\nuse %1\nx\n", "{head}x\nuse %1\nx\n{added}")
  sequences = Sequences(listing("{head}use %1\nend %1 %2\n"), listing("{after}end %1 %2\n"), [])
  expect search_by_lines(sequences, 100).cost == Cost { distance: 12, torn: 0, renames: 0 }
}
