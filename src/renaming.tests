import ./helpers { Letter }

test "a name whose spelling is taken moves to the one that fell free" {
  var renaming = Renaming.new([])
  renaming.settle(:name("t3"), :name("t2"))
  renaming.settle(:name("t4"), :name("t3"))
  expect renaming.rename([:name("t1"), :name("t2"), :name("t3"), :name("t4"), :fixed("t4")])
    == [:name("t1"), :name("t4"), :name("t2"), :name("t3"), :fixed("t4")]
}

test "a pinned name is neither renamed nor taken" {
  var renaming = Renaming.new(["out"])
  renaming.settle(:name("out"), :name("a"))
  renaming.settle(:name("b"), :name("out"))
  expect renaming.new_name("out") == "out" and renaming.new_name("b") == "b"
}

test "the first decision about a name stands, and no two names merge" (steps: [(Letter, Letter)]) {
  var renaming = Renaming.new([]), accepted = List<(Letter, Letter)>()
  for (from, to) in steps {
    renaming.settle(:name(from.name), :name(to.name))
    if accepted.all(pair => pair.0 != from and pair.1 != to) { accepted.push((from, to)) }
  }

  for (from, to) in accepted { expect renaming.new_name(from.name) == to.name }
  expect Letter.all.map(letter => renaming.new_name(letter.name)).sorted()
    == ["a", "b", "c", "d", "e"]
}
