// Finds landmarks in two long lists of keys. After a large insertion, a diff looks for a key that
// occurs only once to find its place again. Shapes have few of those, but their stretches are rare.

import ./hashing { multiplier }
import ./link { Link, is_alignment }
import ./plain_diff

// About ten lines of generated code, which is enough to be rare even if the lines differ little.
const stretch_size = 64

// `ordinal` counts the earlier stretches that have the same hash.
type Stretch { start: Size, hash: u64, ordinal: Int }

// Returns places where the same stretch of keys starts in both lists, in order. They're found by
// their hashes, so they're only good for choosing where to split the lists.
pub fn find(before: [Int], after: [Int]) -> List<Link> {
  claim is_alignment(result, before.size, after.size)

  (all_before, counts_before) = sample_stretches(before)
  (all_after, counts_after) = sample_stretches(after)

  // If one list has more copies of a stretch, there's no telling which of them correspond.
  first =
    all_before.filter(stretch => counts_after.get(stretch.hash) == counts_before.get(stretch.hash))
  second =
    all_after.filter(stretch => counts_before.get(stretch.hash) == counts_after.get(stretch.hash))
  prove start_in_order(first, before.size) and start_in_order(second, after.size)
  plain_diff.kept_items(first.map(identity), second.map(identity)).map(link => {
    Link { before: first[link.before].start, after: second[link.after].start }
  })
}

spec fn start_in_order(stretches: [Stretch], end: Int) -> Bool {
  every j, later in stretches {
    later.start < end and every i in 0..j { stretches[i].start < later.start }
  }
}

fn identity(stretch: Stretch) -> (u64, Int) { (stretch.hash, stretch.ordinal) }

// Returns about one stretch in sixteen, and how often each occurs. They're chosen by their
// contents, so that both lists choose the same ones.
fn sample_stretches(keys: [Int]) -> (List<Stretch>, Map<u64, Int>) {
  claim start_in_order(result.0, keys.size)

  var leaving_weight: u64 = 1
  for _ in 0..stretch_size { leaving_weight = leaving_weight *% multiplier }

  var stretches = List<Stretch>(), counts = Map<u64, Int>(), hash: u64 = 0
  for i, key in keys {
    invariant start_in_order(stretches, i + 1 - stretch_size)

    if i >= stretch_size {
      hash = hash -% u64.wrap(keys[i - stretch_size]) *% leaving_weight
    }

    hash = (hash +% u64.wrap(key)) *% multiplier
    if i + 1 < stretch_size or (hash >> 60) != 0 { continue }

    stretches.push(Stretch { start: i + 1 - stretch_size, hash, ordinal: counts.get(hash) else 0 })
    counts.increment(hash)
  }

  (stretches, counts)
}
