import ./helpers { Letter, Symbol, tokens_of, words }

fn a_becomes_b() -> Renaming {
  var renaming = Renaming.new([])
  renaming.settle(:name("a"), :name("b"))
  renaming
}

test "a linked token is kept only if renaming makes it equal" {
  links = List.filled_by(3, i => Link { before: i, after: i })
  expect find(words("a + a"), words("b + a ;"), a_becomes_b(), links)
    == [Edit { before_index: 2, after_index: 2, removed: words("a"), added: words("a ;") }]
}

test "tokens that renaming makes equal aren't an edit, even if the alignment misses them" {
  expect find(words("a + a"), words("b + b"), a_becomes_b(), []) == []
}

test "nor are they part of an edit, at either of its ends" {
  expect find(words("a + a ; a"), words("b + X ; b"), a_becomes_b(), [])
    == [Edit { before_index: 2, after_index: 2, removed: words("a"), added: words("X") }]
  expect find(words("a"), words("b b"), a_becomes_b(), [])
    == [Edit { before_index: 1, after_index: 1, removed: [], added: words("b") }]
}

test "an edit replaces the tokens at its index" {
  change = Edit { before_index: 1, after_index: 1, removed: words("a"), added: words("1") }
  expect apply([change], words("- b ;")) == words("- 1 ;")
}

test "any alignment gives edits that apply" (
  first: [Symbol],
  second: [Symbol],
  from: Letter,
  to: Letter,
  skips: [(Bool, Bool)],
) {
  var renaming = Renaming.new([]), links = List<Link>(), i = 0, j = 0
  renaming.settle(:name(from.name), :name(to.name))
  for (skip_before, skip_after) in skips {
    if skip_before { i += 1 }
    if skip_after { j += 1 }
    if i < first.size and j < second.size { links.push(Link { before: i, after: j }) }
    i += 1
    j += 1
  }

  edits = find(tokens_of(first), tokens_of(second), renaming, links)
  expect apply(edits, renaming.rename(tokens_of(first))) == tokens_of(second)
}

expect Mismatch { index: 3 }.text()
  == "these tokens differ from the renamed first sequence at token 3"
