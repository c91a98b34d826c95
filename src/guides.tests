import random

fn drawn(seed: Int, size: Size, kinds: Int) -> List<u64> {
  var rng = random.new(seed)
  List.filled_by(size, _ => mix(0, rng.below(kinds)))
}

test "stretches are short enough to fit between frequent changes" {
  before = drawn(1, 2000, 4)
  changed = List.filled_by(before.size, i => if i % 10 == 0 { u64(0) } else { before[i] })
  links = by_stretches(before, drawn(2, 500, 4) + changed)
  expect links.count(link => link.after == link.before + 500) > 1700
}

test "and long enough to tell copies apart, and are followed up to the next change" {
  bodies = [drawn(1, 20, 4), drawn(2, 20, 4)]
  var rng = random.new(3)
  before = List.filled_by(100, _ => rng.below(2)).flat_map(i => copy bodies[i])
  links = by_stretches(before, before[..1000] + [u64(0)] + before[1000..])
  expect links == List.filled_by(2000, i => Link { before: i, after: i + i / 1000 })
}

test "a list of equal items has no stretch to go by" {
  expect by_stretches(drawn(1, each(0, 100), 1), drawn(1, each(0, 120), 1)) == []
}

test "samples find their place after far more additions than a diff is exact for" {
  before = drawn(1, 5000, 1 << 30)
  links = by_samples(before, drawn(2, 10_000, 1 << 30) + before)
  expect 50 < links.size < 200 and links.all(link => link.after == link.before + 10_000)
}
