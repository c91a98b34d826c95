// Lines up two lists of keys.

import ./anchors
import ./link { Link, Step, is_alignment, rise }
import ./plain_diff
import ./runs

// The diff package promises a shortest diff only up to this many changes.
const exact_diff_limit = 500

pub fn equal_keys(before: [Int], after: [Int]) -> List<Link> {
  claim is_alignment(result, before.size, after.size)

  var links = plain_diff.kept_items(before, after)
  if before.size + after.size - 2 * links.size > exact_diff_limit {
    cuts = anchors.find(before, after)
    if not cuts.is_empty() {
      anchored = diff_in_pieces(before, after, cuts)
      if anchored.size > links.size { links = anchored }
    }
  }

  joined(links, before, after)
}

// The same, starting from a diff of each piece between the cuts.
pub fn equal_keys_between(before: [Int], after: [Int], cuts: [Link]) -> List<Link> {
  proved require is_alignment(cuts, before.size, after.size)
  claim is_alignment(result, before.size, after.size)

  joined(diff_in_pieces(before, after, cuts), before, after)
}

fn joined(take found: List<Link>, before: [Int], after: [Int]) -> List<Link> {
  proved require is_alignment(found, before.size, after.size)
  claim is_alignment(result, before.size, after.size)

  var links = found
  end = Link { before: before.size, after: after.size }
  runs.pull_both_ways(edit links, end, (previous, run, step) => {
    joining_pull(before, after, previous, run, step)
  })

  links
}

// A whole run is pulled up against the previous one if its keys match there too. A diff often
// matches a few tokens with their like in the middle of an added line, which would split the edit
// and pair the wrong names.
fn joining_pull(before: [Int], after: [Int], previous: Link, run: [Link], step: Step) -> Int {
  proved require runs.can_pull(previous, run, step, before.size, after.size)
  claim 0 <= result <= run.size

  moved = List.filled_by(run.size, i => previous.plus((i + 1) * step))
  if moved.all(link => before[link.before] == after[link.after]) { run.size } else { 0 }
}

fn diff_in_pieces(before: [Int], after: [Int], cuts: [Link]) -> List<Link> {
  proved require is_alignment(cuts, before.size, after.size)
  claim is_alignment(result, before.size, after.size)

  ends = cuts + [Link { before: before.size, after: after.size }]
  var links = List<Link>(), start = Link { before: 0, after: 0 }
  for end in ends {
    (one, other) = (before[start.before..end.before], after[start.after..end.after])
    link_piece(edit links, start, one, other, plain_diff.kept_items)
    start = end
  }

  links
}

// Diffs the keys of a piece that begins at `start`, and adds its links to those that come before
// it.
pub fn link_piece(
  edit links: List<Link>,
  start: Link,
  before: [Int],
  after: [Int],
  diff: fn([Int], [Int]) -> List<Link>,
) {
  proved require start.is_inside(1 << 57, 1 << 57)
    and is_alignment(links, start.before, start.after)
  claim is_alignment(links, start.before + before.size, start.after + after.size)
  claim every link in links {
    (old links).has(link) or (start.before <= link.before and start.after <= link.after)
  }

  // Most pieces are unchanged, and a diff of each would be slow.
  piece = if before == after {
    List.filled_by(before.size, i => Link { before: i, after: i })
  } else {
    diff(before, after)
  }

  links.append(piece.map(link => {
    Link { before: start.before + link.before, after: start.after + link.after }
  }))
}

// An alignment, and what each of its links is worth.
pub data Weighted { links: [Link], weights: [u8] } where links.size == weights.size

// Combines two alignments. Wherever they part ways, it follows the one that's worth more until they
// meet again. In a tie, that's the first.
pub fn splice(first: Weighted, second: Weighted) -> List<Link> {
  proved require rise(first.links) and rise(second.links)
  claim rise(result) and every link in result { first.links.has(link) or second.links.has(link) }

  var links = List<Link>(), i = 0, j = 0
  while i < first.links.size or j < second.links.size {
    invariant every link in links {
      (every k in i..first.links.size { link.precedes(first.links[k]) })
        and every k in j..second.links.size { link.precedes(second.links[k]) }
    }

    decreases first.links.size - i + second.links.size - j

    (one, other) = sizes_through_meeting(first.links[i..], second.links[j..])
    prefers_first = worth(first.weights[i..i + one]) >= worth(second.weights[j..j + other])
    links.extend(if prefers_first { first.links[i..i + one] } else { second.links[j..j + other] })
    i += one
    j += other
  }

  links
}

fn worth(weights: [u8]) -> Int { weights.sum(weight => Int(weight)) }

// Counts each alignment's links up to and including the first that they share, or else to its end.
fn sizes_through_meeting(one: [Link], other: [Link]) -> (Int, Int) {
  claim result.0 + result.1 > 0 or one.size + other.size == 0
  claim result == (one.size, other.size)
    or (0 < result.0 <= one.size
      and 0 < result.1 <= other.size
      and one[result.0 - 1] == other[result.1 - 1])

  var i = 0, j = 0
  while i < one.size and j < other.size {
    if one[i] == other[j] { return (i + 1, j + 1) }
    if one[i].before <= other[j].before { i += 1 } else { j += 1 }
  }

  (one.size, other.size)
}
