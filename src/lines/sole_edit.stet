// Recognizes sequences that differ only by a renaming and one run of whole lines. The search can
// miss that answer, so the promise that such a line is never torn doesn't depend on it.

import ../edits { Edit }
import ../exact
import ../link { Link }
import ../renaming { Renaming }
import ../token { Token }
import ./boundaries { Lines, is_whole_run }

// Whether the longer sequence has whole lines at `place`, without which only a renaming is left.
pub spec fn differ_at(before: [Token], after: [Token], pinned: [Text], place: Int) -> Bool {
  long = if before.size > after.size { before } else { after }
  rest = min(before.size, after.size) - place
  rest >= 0
    and is_whole_run(long, place, long.size - rest)
    and exact.differ_only_by_renaming(
      before[..place] + before[before.size - rest..],
      after[..place] + after[after.size - rest..],
      pinned,
    )
}

// Two sequences, of which the longer has a run of tokens at some place that the other lacks.
data Pair { before: [Token], after: [Token] }

// How many tokens are outside the run, in either sequence.
fn Pair.size(self) -> Int { min(@before.size, @after.size) }

fn Pair.longer(self) -> [Token] {
  if @before.size > @after.size { @before } else { @after }
}

// Links the tokens that are at index `i` once the run is taken out at `place`.
fn Pair.link(self, i: Size, place: Int) -> Link {
  if i < place { return Link { before: i, after: i } }
  Link { before: i + @before.size - @size(), after: i + @after.size - @size() }
}

// Returns a renaming and one edit that adds or removes whole lines, if they're enough. Of several
// answers, it gives one with the fewest renames.
pub fn find(before: [Token], after: [Token], pinned: [Text]) -> (Renaming, Edit)? {
  claim every place: Int {
    if differ_at(before, after, pinned, place) { result is not none }
  }

  claim if result is some((renaming, change)) {
    edits.lead_to([change], renaming, before, after)
      and edits.quotes(change, before, after)
      and change.before_index == change.after_index
      and (change.removed.is_empty() or change.added.is_empty())
      and not edits.is_torn(change, before, after)
      and before.size != after.size
      and renaming.pins(pinned)
  }

  if before.size == after.size { return none }

  (pair, pins) = (Pair { before, after }, Set.of(pinned))
  prove every place: Int {
    if differ_at(before, after, pinned, place) { pair.fits(pins, place) }
  } by {
    fits_where_they_differ(pair, pinned, pins, place)
  }

  for place in likely_places(pair, pins).sorted_by(each => each.renames) {
    start = place.index
    end = pair.link(start, start)
    renaming = exact.find_renaming(
      before[..start] + before[end.before..],
      after[..start] + after[end.after..],
      pinned,
    ) else continue

    (removed, added) = (copy before[start..end.before], copy after[start..end.after])
    return (renaming, Edit { before_index: start, after_index: start, removed, added })
  }

  none
}

// `renames` is only good for comparing places, since it's off by the same amount for each.
data Place { index: Size, renames: Int }

// Trying each line would take quadratic time. So this rules places out in one pass, by links that
// can't both be kept.
fn likely_places(pair: Pair, pinned: Set<Text>) -> List<Place> {
  proved require pair.before.size != pair.after.size
  claim every place in result { pair.is_whole_at(place.index) }
  claim every index: Int {
    if pair.fits(pinned, index) { has_index(result, index) }
  }

  (lines, size) = (Lines(pair.longer()), pair.size())
  var open = OpenPlaces { highest: size }, ahead = Uses {}, behind = Uses {}, renames = 0
  for i in 0..size + 1 {
    invariant every place in open.passed { place.index < i and pair.is_whole_at(place.index) }
    invariant every index: Int {
      if pair.fits(pinned, index) { open.has(index, i) }
    }

    invariant ahead.are_before(i) and behind.are_before(i)

    if lines.are_whole(i, i + lines.marks.size - size) {
      open.passed.push(Place { index: i, renames })
    }

    if i == size { continue }

    // The tokens at `i` are either ahead of the run, or behind it.
    (early, late) = (pair.link(i, size), pair.link(i, 0))
    if not pair.can_keep(early, pinned) { open.highest = min(open.highest, i) }
    if not pair.can_keep(late, pinned) { open.lowest = i + 1 }

    is_first_use = not ahead.has_a_name_of(pair, early)
    others =
      ahead.related_to(pair, early) + ahead.related_to(pair, late) + behind.related_to(pair, late)
    for other in others {
      invariant every place in open.passed { place.index <= i and pair.is_whole_at(place.index) }
      invariant every index: Int {
        if pair.fits(pinned, index) { open.has(index, i + 1) }
      }

      open.rule_out(pair, other, i)
    }

    if open.lowest > open.highest { return [] }

    // `ahead` keeps the first use of each name and scope, and `behind` the latest.
    behind.add(pair, late, i, :latest)
    if is_first_use {
      ahead.add(pair, early, i, :first)
      if pair.is_respelled(early) { renames += 1 }
      if pair.is_respelled(late) { renames -= 1 }
    }
  }

  open.passed.filter(place => open.lowest <= place.index <= open.highest)
}

// The places that haven't been ruled out. Those that the pass has reached are listed, in order.
type OpenPlaces { passed: List<Place> = [], lowest: Int = 0, highest: Int }

spec fn OpenPlaces.has(self, index: Int, reached: Int) -> Bool {
  @lowest <= index <= @highest and (index >= reached or has_index(@passed, index))
}

// Rules out the places that make two tokens clash: those after both, before both or between them.
fn OpenPlaces.rule_out(edit self, pair: Pair, i: Size, j: Size) {
  proved require i < j < pair.size() and every place in @passed { place.index <= j }
  claim every place in @passed { (old @passed).has(place) }
  claim every index: Int {
    if (old self).has(index, j + 1) and not pair.clash(i, j, index) { @has(index, j + 1) }
  }

  if pair.clash(i, j, j + 1) { @highest = min(@highest, j) }
  if pair.clash(i, j, i) { @lowest = max(@lowest, i + 1) }
  if pair.clash(i, j, j) {
    while @passed.last() is some(last) and last.index > i { _ = @passed.pop() }
  }
}

fn Pair.is_respelled(self, link: Link) -> Bool {
  proved require link.is_inside(@before.size, @after.size)

  @before[link.before].spelling() != @after[link.after].spelling()
}

// Whether some renaming makes a link's two tokens equal.
fn Pair.can_keep(self, link: Link, pinned: Set<Text>) -> Bool {
  proved require link.is_inside(@before.size, @after.size)

  @before[link.before].can_become(@after[link.after], pinned)
}

// Whether the tokens at two indexes are equal in just one sequence, or share a scope in just one,
// once the run is taken out.
fn Pair.clash(self, i: Size, j: Size, place: Int) -> Bool {
  proved require i < @size() and j < @size()

  (one, other) = (@link(i, place), @link(j, place))
  relation(@before[one.before], @before[other.before])
    != relation(@after[one.after], @after[other.after])
}

// Whether two tokens are equal, and whether they share a scope. No renaming changes either.
fn relation(one: Token, other: Token) -> (Bool, Bool) {
  (one == other, one.scope() == other.scope())
}

// The index of one use of each name and of each scope, in one sequence.
type Indexes { names: Map<Token, Size> = Map(), scopes: Map<Int, Size> = Map() }
type Uses { before: Indexes = Indexes {}, after: Indexes = Indexes {} }
type Choice = first | latest

fn Uses.add(edit self, pair: Pair, link: Link, i: Size, choice: Choice) {
  proved require link.is_inside(pair.before.size, pair.after.size)

  @before.add(pair.before[link.before], i, choice)
  @after.add(pair.after[link.after], i, choice)
}

fn Indexes.add(edit self, token: Token, i: Size, choice: Choice) {
  if token.is_name() { @names[token] = i }
  if token is :local(_, scope) and (choice == :latest or not @scopes.has(scope)) {
    @scopes[scope] = i
  }
}

fn Uses.has_a_name_of(self, pair: Pair, link: Link) -> Bool {
  proved require link.is_inside(pair.before.size, pair.after.size)

  @before.names.has(pair.before[link.before]) or @after.names.has(pair.after[link.after])
}

// Returns the uses that share a name or a scope with one of a link's tokens.
fn Uses.related_to(self, pair: Pair, link: Link) -> List<Size> {
  proved require link.is_inside(pair.before.size, pair.after.size)

  @before.related_to(pair.before[link.before]) + @after.related_to(pair.after[link.after])
}

fn Indexes.related_to(self, token: Token) -> List<Size> {
  var found = List<Size>()
  if token.is_name() and @names.get(token) is some(i) { found.push(i) }
  if token is :local(_, scope) and @scopes.get(scope) is some(i) { found.push(i) }
  found
}

spec fn Uses.are_before(self, end: Int) -> Bool {
  @before.are_before(end) and @after.are_before(end)
}

spec fn Indexes.are_before(self, end: Int) -> Bool {
  (every _, i in @names { i < end }) and every _, i in @scopes { i < end }
}

spec fn has_index(places: [Place], index: Int) -> Bool {
  any place in places { place.index == index }
}

spec fn Pair.is_whole_at(self, place: Int) -> Bool {
  is_whole_run(@longer(), place, place + @longer().size - @size())
}

// This says of links what `differ_at` says of lists.
spec fn Pair.fits(self, pinned: Set<Text>, place: Int) -> Bool {
  @is_whole_at(place)
    and (every i in 0..@size() { @can_keep(@link(i, place), pinned) })
    and every j in 0..@size() {
      every i in 0..j { not @clash(i, j, place) }
    }
}

proof fn fits_where_they_differ(pair: Pair, pinned: [Text], pins: Set<Text>, place: Int) {
  require every name: Text { pins.has(name) == pinned.has(name) }
  claim if differ_at(pair.before, pair.after, pinned, place) { pair.fits(pins, place) }
}
