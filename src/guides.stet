// Two ways to line up long lists of hashes roughly, so that only a band around that need be tried.

import ./hashing { mix }
import ./link { Link, is_alignment, rise_below }
import ./plain_diff

// A diff is exact for more changes than this, which leaves room for some to be removals.
const sampled_additions = 200
const min_sample_period = 8

// Goes by the stretches that each list has just once. Unlike those in anchors.stet, a stretch may
// be short, to fit between changes, or as long as it takes to tell copies of the same code apart.
// That's affordable for a list of lines, but not of tokens.
pub fn by_stretches(before: [u64], after: [u64]) -> List<Link> {
  claim is_alignment(result, before.size, after.size)

  // A diff leaves out those that are out of order.
  starts =
    plain_diff.kept_items(counterparts(before, after), List.filled_by(after.size, j => some(j)))

  // Each is followed for as long as the lists agree.
  var links = List<Link>()
  for k, start in starts {
    invariant every link in links {
      link.is_inside(before.size, after.size) and (k == starts.size or link.precedes(starts[k]))
    }

    end = starts.get(k + 1) else Link { before: before.size, after: after.size }
    room = min(end.before - start.before, end.after - start.after)
    var size = 0
    while size < room and before[start.before + size] == after[start.after + size] { size += 1 }
    links.append(List.filled_by(size, i => start.plus(i)))
  }

  links
}

// For each index in the first list where such a stretch starts, returns its index in the second.
fn counterparts(before: [u64], after: [u64]) -> List<Int?> {
  claim result.size == before.size

  // These have a hash of the `size` items from each index.
  var first = copy before, second = copy after, size = 1
  var found = List<Int?>.filled(before.size, none)
  while size <= before.size {
    invariant first.size <= found.size == before.size
    decreases before.size - size

    new_places = only_places(second)
    var has_repeats = false
    for hash, old_place in only_places(first) {
      new_place = new_places.get(hash) else continue
      if old_place is some(i) and new_place is some(j) { found[i] = j } else { has_repeats = true }
    }

    if not has_repeats { break }
    (first, second, size) = (doubled(first, size), doubled(second, size), 2 * size)
  }

  found
}

// Returns the index of each hash, or none if it's there more than once.
fn only_places(hashes: [u64]) -> Map<u64, Int?> {
  claim every _, place in result {
    if place is some(i) { 0 <= i < hashes.size }
  }

  var places = Map<u64, Int?>()
  for i, hash in hashes {
    edit place = places.get_or_insert(hash, i)
    if place != i { place = none }
  }

  places
}

fn doubled(hashes: [u64], size: Size) -> List<u64> {
  List.filled_by(max(hashes.size - size, 0), i => mix(hashes[i], hashes[i + size]))
}

// Goes by a diff of a few items, which stays exact however much was added. They're chosen by their
// hashes, so that both lists choose the same ones.
pub fn by_samples(before: [u64], after: [u64]) -> List<Link> {
  claim is_alignment(result, before.size, after.size)

  period = max((after.size - before.size).abs() / sampled_additions, min_sample_period)
  highest = u64.max_value() / u64(period)
  (first, second) = (indexes_up_to(before, highest), indexes_up_to(after, highest))
  plain_diff.kept_items(first.map(i => before[i]), second.map(j => after[j])).map(link => {
    Link { before: first[link.before], after: second[link.after] }
  })
}

fn indexes_up_to(hashes: [u64], highest: u64) -> List<Int> {
  claim rise_below(result, hashes.size)

  var indexes = List<Int>()
  for i, hash in hashes {
    if hash <= highest { indexes.push(i) }
  }

  indexes
}
