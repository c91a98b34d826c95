import ./helpers { Letter, words }

test "a name whose spelling is taken moves to the one that fell free" {
  var renaming = Renaming.new([])
  renaming.settle(:name("t3"), :name("t2"))
  renaming.settle(:name("t4"), :name("t3"))
  expect renaming.rename([:name("t1"), :name("t2"), :name("t3"), :name("t4"), :fixed("t4")])
    == [:name("t1"), :name("t4"), :name("t2"), :name("t3"), :fixed("t4")]
}

test "a pinned name is neither renamed nor taken" {
  var renaming = Renaming.new(["out"])
  renaming.settle(:name("out"), :name("a"))
  renaming.settle(:name("b"), :name("out"))
  expect renaming.new_name("out") == "out" and renaming.new_name("b") == "b"
}

test "the first decision about a name stands, and no two names merge" (steps: [(Letter, Letter)]) {
  var renaming = Renaming.new([]), accepted = List<(Letter, Letter)>()
  for (from, to) in steps {
    renaming.settle(:name(from.name), :name(to.name))
    if accepted.all(pair => pair.0 != from and pair.1 != to) { accepted.push((from, to)) }
  }

  for (from, to) in accepted { expect renaming.new_name(from.name) == to.name }
  expect Letter.all.map(letter => renaming.new_name(letter.name)).sorted()
    == ["a", "b", "c", "d", "e"]
}

fn renamed_after(from: Str, to: Str, tokens: Str) -> List<Token> {
  (olds, news) = (words(from), words(to))
  Renaming.of_pairs(["pin"], List.filled_by(olds.size, i => (olds[i], news[i])))
    .rename(words(tokens))
}

test "a local takes its whole scope along, and the scope in the way gets the free number" {
  expect renamed_after("a/1", "b/2", "a/1 b/1 c/1 pin/1 a/2 a/3 a")
    == words("b/2 a/2 c/2 pin/2 a/1 a/3 a")
}

test "a decision that would split or join scopes, or change a name's kind, is ignored" {
  (from, to) = each(("b/1", "c/3"), ("b/3", "c/2"), ("b/1", "c"), ("b", "c/2"))
  expect renamed_after("a/1 {from}", "a/2 {to}", "b/1 b/3 b") == words("b/2 b/3 b")
}

test "a pinned local can pair its scope, but only with its own spelling" {
  expect renamed_after("pin/1 a/1 pin/1", "a/2 pin/3 pin/4", "pin/1 a/1") == words("pin/4 a/4")
}
