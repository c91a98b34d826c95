import ../../tests/cases
import ../../tests/texts { listing }

test "of two lines that could be the added one, it takes the one with fewer renames" {
  (after, index) = each(("f %1\nf %2\n", 4), ("f %2\nf %1\n", 0))
  expect find(listing("f %1\n"), listing(after), [])?.1.text() == "at {index}: added \"f %2\\n\""
}

test "part of a line isn't whole, and nor is a line with another change" {
  expect find(listing("f %1 %1\n"), listing(each("g f %1 %1\n", "g\nf %1 %2\n")), []) is none
}

// Otherwise `find` would try them in turn, and take quadratic time.
test "exactly the places that don't fit are ruled out" (seed: u32) {
  case = if each(true, false) {
    cases.draw_one_line(seed, each(6, 25), each(cases.Names.all))
  } else {
    cases.draw(seed, 6, each(cases.Names.all))
  }

  (before, after) = (case.before, case.after)
  if before.size == after.size { return }

  size = min(before.size, after.size)
  lines = Lines(if before.size > size { before } else { after })
  fitting = List.filled_by(size + 1, i => i).filter(i => {
    (first, second) =
      (before[..i] + before.last_items(size - i), after[..i] + after.last_items(size - i))
    lines.are_whole(i, i + lines.marks.size - size)
      and exact.find_renaming(first, second, case.pinned) is not none
  })

  expect likely_places(Pair { before, after }, Set.of(case.pinned)).map(place => Int(place.index))
    == fitting
}

test "the places are ranked by the renames that they take" (seed: u32) {
  case = cases.draw_one_line(seed, each(6, 25), each(cases.Names.all))
  pair = Pair { before: case.before, after: case.after }
  if pair.before.size == pair.after.size { return }

  offsets = likely_places(pair, Set.of(case.pinned)).map(place => {
    links = List.filled_by(pair.size(), i => pair.link(i, place.index))
    renamed =
      links.filter(link => case.before[link.before].spelling() != case.after[link.after].spelling())
    Set.of(renamed.map(link => case.before[link.before])).size - place.renames
  })

  expect Set.of(offsets).size == 1
}
