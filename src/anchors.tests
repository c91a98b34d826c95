import random

fn random_keys(seed: Int, size: Size) -> List<Int> {
  var rng = random.new(seed)
  List.filled_by(size, _ => rng.below(8) - 4)
}

test "anchors mark the same stretch on both sides of an insertion" {
  (head, added, tail) = (random_keys(1, 2000), random_keys(2, 700), random_keys(3, 2000))
  cuts = find(head + tail, head + added + tail)
  for cut in cuts {
    expect cut.after - cut.before == if cut.before < head.size { 0 } else { added.size }
  }

  // About one place in sixteen is sampled.
  expect 90 < cuts.count(cut => cut.before < head.size) < 160
  expect 90 < cuts.count(cut => cut.before >= head.size) < 160
}

test "a stretch is an anchor only if both lists have it equally often" {
  body = random_keys(1, 1000)
  expect find(body, body + body) == [] and find(body + body, body) == []

  cuts = find(body + body, body + body)
  expect cuts.all(cut => cut.before == cut.after) and cuts.any(cut => cut.before > body.size)
}

test "the copies of a stretch are numbered in order" {
  body = random_keys(1, 1000)
  (stretches, _) = sample_stretches(body + body)
  whole = stretches.filter(stretch => stretch.start % body.size <= body.size - stretch_size)
  expect not whole.is_empty() and whole.all(stretch => stretch.ordinal == stretch.start / body.size)
}

test "short or unrelated lists have no anchors" {
  short = random_keys(each(0..50), each(0, stretch_size - 1))
  expect find(short, short) == []
  expect find(random_keys(1, 200), random_keys(2, 200)) == []
}
