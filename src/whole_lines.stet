// Recognizes sequences that differ only by a renaming and one run of whole lines. The search can
// miss that answer, so the promise that such a line is never torn doesn't depend on it.

import ./edits { Edit }
import ./exact
import ./lines { Lines }
import ./link { Link }
import ./renaming { Renaming }
import ./token { Token }

// Two sequences, of which the longer has a run of tokens at some place that the other lacks.
pub data Pair { before: [Token], after: [Token] }

// How many tokens are outside the run, in either sequence.
fn Pair.size(self) -> Int { min(@before.size, @after.size) }

// Links the tokens that are at index `i` once the run is taken out at `place`.
fn Pair.link(self, i: Size, place: Int) -> Link {
  if i < place { return Link { before: i, after: i } }
  Link { before: i + @before.size - @size(), after: i + @after.size - @size() }
}

// Returns a renaming and one edit that adds or removes whole lines, if they're enough. Of several
// answers, it gives one with the fewest renames.
pub fn find(before: [Token], after: [Token], pinned: [Text]) -> (Renaming, Edit)? {
  if before.size == after.size { return none }

  pair = Pair { before, after }
  for place in likely_places(pair, Set.of(pinned)).sorted_by(each => each.renames) {
    start = place.index
    end = pair.link(start, start)
    renaming = exact.find_renaming(
      before[..start] + before[end.before..],
      after[..start] + after[end.after..],
      pinned,
    ) else continue

    (removed, added) = (copy before[start..end.before], copy after[start..end.after])
    return (renaming, Edit { before_index: start, after_index: start, removed, added })
  }

  none
}

// `renames` is only good for comparing places, since it's off by the same amount for each.
data Place { index: Size, renames: Int }

// Trying each line would take quadratic time. So this rules places out in one pass, by links that
// can't both be kept.
fn likely_places(pair: Pair, pinned: Set<Text>) -> List<Place> {
  lines = Lines(if pair.before.size > pair.after.size { pair.before } else { pair.after })
  size = pair.size()
  var places = List<Place>(), lowest = 0, highest = size, renames = 0
  var ahead = Uses {}, behind = Uses {}
  for i in 0..size + 1 {
    if lines.are_whole(i, i + lines.marks.size - size) { places.push(Place { index: i, renames }) }
    if i == size { break }

    // These tokens are either ahead of the run, or behind it.
    (early, late) = (pair.link(i, size), pair.link(i, 0))
    if not pair.can_keep(early, pinned) { highest = min(highest, i) }
    if not pair.can_keep(late, pinned) { lowest = i + 1 }
    for other in ahead.sharing_a_name(pair, early)
        + ahead.sharing_a_name(pair, late)
        + behind.sharing_a_name(pair, late) {
      if pair.clash(other, i, size) { highest = min(highest, i) }
      if pair.clash(other, i, 0) { lowest = max(lowest, other + 1) }
      if pair.clash(other, i, i) {
        while places.last() is some(last) and last.index > other { _ = places.pop() }
      }
    }

    if lowest > highest { return [] }
    if ahead.sharing_a_name(pair, early).is_empty() {
      ahead.add(pair, early, i)
      if pair.differs(early) { renames += 1 }
      if pair.differs(late) { renames -= 1 }
    }

    behind.add(pair, late, i)
  }

  places.filter(place => lowest <= place.index <= highest)
}

fn Pair.differs(self, link: Link) -> Bool { @before[link.before] != @after[link.after] }

// Whether some renaming makes a link's two tokens equal.
fn Pair.can_keep(self, link: Link, pinned: Set<Text>) -> Bool {
  not @differs(link)
    or (@before[link.before] is :name(from)
      and @after[link.after] is :name(to)
      and not (pinned.has(from) or pinned.has(to)))
}

// Whether the tokens at two indexes are equal in just one sequence, once the run is taken out.
fn Pair.clash(self, i: Size, j: Size, place: Int) -> Bool {
  (one, other) = (@link(i, place), @link(j, place))
  (@before[one.before] == @before[other.before]) != (@after[one.after] == @after[other.after])
}

// The index of one use of each name, in each sequence.
type Uses { before: Map<Text, Size> = Map(), after: Map<Text, Size> = Map() }

fn Uses.add(edit self, pair: Pair, link: Link, i: Size) {
  if pair.before[link.before] is :name(name) { @before[name] = i }
  if pair.after[link.after] is :name(name) { @after[name] = i }
}

fn Uses.sharing_a_name(self, pair: Pair, link: Link) -> List<Size> {
  var found = List<Size>()
  if pair.before[link.before] is :name(name) and @before.get(name) is some(i) { found.push(i) }
  if pair.after[link.after] is :name(name) and @after.get(name) is some(i) { found.push(i) }
  found
}
