// Lines up whole functions. A diff with many changes needs landmarks, and functions that look alike
// may have none. But there are far fewer of them than of tokens, so many more pairs can be tried.

import ./align
import ./band
import ./hashing { multiplier }
import ./link { Link, rise_below }
import ./sequences { Id, Sequences }

// How many pairs of sections are tried on each side of a guide. It depends on the number of tokens,
// so the time is in proportion to that, however small the sections are. With the extra ones, every
// pair is tried for up to about two thousand sections.
const tries_per_token = 8
const extra_tries = 4_000_000

// A section's tokens, counted by a hash of each one's shape and the three before it.
type Histogram = [u16; 32]

// A section ends with a local if the next local is in another scope. So a function's first line is
// in its own section, unless that has no locals.
type Sections { starts: List<Int>, histograms: List<Histogram> }

// Returns the starts of sections that resemble each other.
pub fn matching_starts(sequences: Sequences) -> List<Link> {
  claim sequences.is_aligned_by(result)

  (before, after) = (split(sequences, sequences.before), split(sequences, sequences.after))
  if before.starts.is_empty() { return [] }

  var numbers = Map<Histogram, Int>()
  before_keys = before.histograms.map(histogram => numbers.get_or_insert(histogram, numbers.size))
  after_keys = after.histograms.map(histogram => numbers.get_or_insert(histogram, numbers.size))
  unchanged = align.equal_keys(before_keys, after_keys)

  reach = (tries_per_token * sequences.before.size + extra_tries) / before.starts.size
  guided = band.best_links(before.histograms, after.histograms, unchanged, reach, tokens_in_common)

  // Where most sections have changed, that diff loses its way too. Then a straight line is better.
  straight = band.best_links(before.histograms, after.histograms, [], reach, tokens_in_common)
  best = if straight.worth > guided.worth { straight } else { guided }
  best.links.map(link => {
    Link { before: before.starts[link.before], after: after.starts[link.after] }
  })
}

fn split(sequences: Sequences, ids: [Id]) -> Sections {
  proved require every id in ids { sequences.has_id(id) }
  claim result.histograms.size == result.starts.size and rise_below(result.starts, ids.size)

  var starts = List<Int>(), scope: Id? = none, end = 0
  for i, id in ids {
    invariant rise_below(starts, end) and 0 <= end <= i

    found = sequences.scope(id) else continue
    if scope != found { starts.push(end) }
    (scope, end) = (found, i + 1)
  }

  histograms = List.filled_by(
    starts.size,
    k => histogram_of(sequences, ids[starts[k]..starts.get(k + 1) else ids.size]),
  )
  Sections { starts, histograms }
}

fn histogram_of(sequences: Sequences, ids: [Id]) -> Histogram {
  proved require every id in ids { sequences.has_id(id) }

  var histogram: Histogram = [0; 32], recent: u64 = 0
  for id in ids {
    recent = (recent <<% 16) ^ ((u64.wrap(sequences.shape(id)) *% multiplier) >> 48)
    edit count = histogram[Int((recent *% multiplier) >> 59)]

    // A count only fills up in a section of over 65,000 tokens, and then it still says "very many".
    count = count.saturating_add(1)
  }

  histogram
}

fn tokens_in_common(one: Histogram, other: Histogram) -> u32 {
  var total: u32 = 0
  for i, count in one { total += min(count, other[i]) }
  total
}
