test "the first decision about a value stands, and no two values merge" (steps: [(u8, u8)]) {
  var permutation = Permutation<Int>.new(), accepted = List<(Int, Int)>()
  for step in steps {
    (from, to) = (Int(step.0 % 5), Int(step.1 % 5))
    permutation.settle(from, to)
    if accepted.all(pair => pair.0 != from and pair.1 != to) { accepted.push((from, to)) }
  }

  for (from, to) in accepted { expect permutation.new_value(from) == to }
  for value in 0..5 {
    expect 0 <= permutation.new_value(value) < 5
    expect permutation.old_value(permutation.new_value(value)) == value
  }
}
