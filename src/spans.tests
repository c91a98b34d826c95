import ./helpers { words }

// Lists the span of each name, or `-` if it has none.
fn spans_of(names: Str, steps: [Step?]) -> Text {
  slots = words(names).filter_map(slot_of)
  spans = find(Map.of_pairs(List.filled_by(slots.size, i => (slots[i], steps[i]))))
  slots.map(slot => spans.get(slot).map(span => "{span.lowest}..{span.highest}") else "-").join(" ")
}

test "a span takes its names in any order, and reaches over skipped numbers" {
  expect spans_of("t9 t4 t12", [2, 2, 2]) == "4..12 4..12 4..12"
  expect spans_of("", []) == ""
}

test "a span stops at a name with another step, or with none" {
  expect spans_of("t1 t2 t3 t4 t5", [9, 9, 1, 9, 9]) == "1..2 1..2 3..3 4..5 4..5"
  expect spans_of("t1 t2 t3 t4 t5", [9, 9, none, 9, 9]) == "1..2 1..2 - 4..5 4..5"
}

test "a name with another stem or scope neither joins a span nor stops it" {
  names = each("t1 u2 t3", "t1 t2/0 t3", "t1/0 t2 t3/0", "t1/1 t2/2 t3/1")
  expect spans_of(names, [9, each(1, 9), 9]) == "1..3 2..2 1..3"
}
