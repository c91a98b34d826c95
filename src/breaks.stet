// The places in the edits where a name breaks the pattern.

import json { quote }
import ./edits { Edit, are_apart, quotes }
import ./findings { use_count }
import ./link { Link, rise }
import ./renaming { Renaming }
import ./token { Token }

// A place where the old `name` lines up with a new one, `found`, that the renaming doesn't give it.
// `expected` is what it became elsewhere, or none if it's unpinned and none of its uses were kept.
pub data Break { before_index: Size, after_index: Size, name: Text, expected: Text?, found: Text }

pub Break is Shown {
  fn text(self) -> Text {
    reason = if @expected is some(expected) {
      "where {quote(expected)} was expected"
    } else {
      "which is already taken"
    }

    "break at {@before_index}: {quote(@name)} became {quote(@found)}, {reason}"
  }
}

// What was compared, and the renaming and edits that were found for it.
pub data Outcome {
  before: [Token],
  after: [Token],
  pinned: [Text],
  renaming: read Renaming,
  edits: [Edit],
}

// `kept` has the old names with a use that no edit removes.
pub fn find(outcome: Outcome, links: [Link], kept: Map<Token, Int>) -> List<Break> {
  proved require rise(links) and are_apart(outcome.edits)
  proved require every change in outcome.edits { quotes(change, outcome.before, outcome.after) }
  proved require every name: Token { kept.has(name) == outcome.is_kept(name) }
  claim are_in_order(result)
  claim every place in result {
    outcome.is_real(place) and is_in_an_edit(place, outcome.edits)
  }

  claim every change in outcome.edits { outcome.none_is_missed(change, result) }
  claim every change in outcome.edits { outcome.ends_are_reported(change, result) }

  var places = List<Break>()
  for done, change in outcome.edits {
    invariant every place in places {
      outcome.is_real(place) and is_in_an_edit(place, outcome.edits[..done])
    }

    places.append(in_edit(outcome, change, links, kept))
  }

  places
}

fn in_edit(outcome: Outcome, change: Edit, links: [Link], kept: Map<Token, Int>) -> List<Break> {
  proved require rise(links) and quotes(change, outcome.before, outcome.after)
  proved require every name: Token { kept.has(name) == outcome.is_kept(name) }
  claim are_in_order(result) and outcome.none_is_missed(change, result)
  claim outcome.ends_are_reported(change, result)
  claim every place in result {
    outcome.is_real(place) and change.covers(place.before_index, place.after_index)
  }

  facing = lined_up(change, links)
  var places = List<Break>()
  for done, link in facing {
    invariant every place in places {
      outcome.is_real(place) and change.covers(place.before_index, place.after_index)
    }

    invariant every place in places {
      every later in facing[done..] {
        place.before_index < later.before and place.after_index < later.after
      }
    }

    invariant if is_name_for_name(change) {
      every k in 0..done { outcome.is_reported(change, k, places) }
    }

    if break_at(outcome, link, kept) is some(place) { places.push(place) }
  }

  if change.removed.is_empty() or change.added.is_empty() { return places }

  // An edit may have been trimmed, so the alignment needn't link the names at its ends.
  first = Link { before: change.before_index, after: change.after_index }
  last = Link {
    before: first.before + change.removed.size - 1,
    after: first.after + change.added.size - 1,
  }

  if not places.any(place => place.has_a_token_of(first))
      and break_at(outcome, first, kept) is some(place) {
    places.insert(0, place)
  }

  if not places.any(place => place.has_a_token_of(last))
      and break_at(outcome, last, kept) is some(place) {
    places.push(place)
  }

  places
}

fn Break.has_a_token_of(self, link: Link) -> Bool {
  @before_index == link.before or @after_index == link.after
}

// Returns a break if two tokens are names, and one can't stand for the other.
fn break_at(outcome: Outcome, link: Link, kept: Map<Token, Int>) -> Break? {
  proved require link.is_inside(outcome.before.size, outcome.after.size)
  proved require every name: Token { kept.has(name) == outcome.is_kept(name) }
  claim (result is not none) == outcome.is_broken_at(link.before, link.after)
  claim if result is some(place) {
    outcome.is_real(place) and place.before_index == link.before and place.after_index == link.after
  }

  :name(name) = outcome.before[link.before] else return none
  :name(found) = outcome.after[link.after] else return none
  renamed: Text = outcome.renaming.new_name(name)
  expected: Text? = if kept.has(:name(name)) or outcome.renaming.pinned.has(name) {
    renamed
  } else {
    none
  }

  is_taken =
    kept.has(outcome.renaming.old_token(:name(found))) or outcome.renaming.pinned.has(found)
  if renamed == found or (expected is none and not is_taken) { return none }

  Break { before_index: link.before, after_index: link.after, name, expected, found }
}

// The pairs of tokens in an edit that stand in each other's place. If it replaces names with as
// many names, a reader takes them in turn, whatever the alignment says.
fn lined_up(change: Edit, links: [Link]) -> List<Link> {
  proved require rise(links)
  claim rise(result) and every link in result { change.covers(link.before, link.after) }
  claim if is_name_for_name(change) {
    result.size == change.removed.size and every k, link in result {
      link.before == change.before_index + k and link.after == change.after_index + k
    }
  }

  start = Link { before: change.before_index, after: change.after_index }
  if change.removed.size == change.added.size
      and are_names(change.removed)
      and are_names(change.added) {
    return List.filled_by(change.removed.size, k => start.plus(k))
  }

  end = Link { before: start.before + change.removed.size, after: start.after + change.added.size }
  rest =
    links[links.partition_point(link => link.before < start.before or link.after < start.after)..]
  rest[..rest.partition_point(link => link.before < end.before and link.after < end.after)]
}

fn are_names(tokens: [Token]) -> Bool { tokens.all(token => token is :name(_)) }

// Whether an old name is pinned, or has a use that no edit removes.
pub spec fn Outcome.has_counterpart(self, name: Str) -> Bool {
  @pinned.has(name) or @is_kept(:name(name))
}

pub spec fn Outcome.is_kept(self, name: Token) -> Bool {
  use_count(name, @before, @edits, @before.size) > 0
}

// Whether a new name is the counterpart of an old one.
pub spec fn Outcome.is_taken(self, found: Str) -> Bool {
  any name: Text { @has_counterpart(name) and @renaming.new_name(name) == found }
}

// Whether `found` can't stand for `name`, because one of the two belongs with another name.
pub spec fn Outcome.breaks_pattern(self, name: Str, found: Str) -> Bool {
  @renaming.new_name(name) != found and (@has_counterpart(name) or @is_taken(found))
}

// Whether the tokens at these indexes are names that break the pattern.
spec fn Outcome.is_broken_at(self, before_index: Int, after_index: Int) -> Bool {
  @before.get(before_index) is some(:name(name))
    and @after.get(after_index) is some(:name(found))
    and @breaks_pattern(name, found)
}

// Whether a break's names stand where it says and break the pattern, and `expected` is right.
pub spec fn Outcome.is_real(self, place: Break) -> Bool {
  @before.get(place.before_index) is some(:name(name))
    and name == place.name
    and @after.get(place.after_index) is some(:name(found))
    and found == place.found
    and @breaks_pattern(name, found)
    and (place.expected is not none) == @has_counterpart(name)
    and if place.expected is some(expected) { expected == @renaming.new_name(name) }
}

pub spec fn is_in_an_edit(place: Break, edits: [Edit]) -> Bool {
  any change in edits { change.covers(place.before_index, place.after_index) }
}

pub spec fn are_in_order(places: [Break]) -> Bool {
  every j, later in places {
    every i in 0..j {
      places[i].before_index < later.before_index and places[i].after_index < later.after_index
    }
  }
}

// This only speaks of an edit that replaces names with as many names. In the middle of any other,
// it's the search that decides which tokens line up.
pub spec fn Outcome.none_is_missed(self, change: Edit, places: [Break]) -> Bool {
  if is_name_for_name(change) {
    every k in 0..change.removed.size { @is_reported(change, k, places) }
  }
}

// If an edit starts or ends with two names that break the pattern, one of them is in a break.
pub spec fn Outcome.ends_are_reported(self, change: Edit, places: [Break]) -> Bool {
  (before_index, after_index) = (change.before_index, change.after_index)
  if change.removed.size > 0 and change.added.size > 0 {
    @is_mentioned(before_index, after_index, places)
      and @is_mentioned(
        before_index + change.removed.size - 1,
        after_index + change.added.size - 1,
        places,
      )
  }
}

spec fn Outcome.is_mentioned(self, before_index: Int, after_index: Int, places: [Break]) -> Bool {
  if @is_broken_at(before_index, after_index) {
    any place in places {
      place.before_index == before_index or place.after_index == after_index
    }
  }
}

spec fn is_name_for_name(change: Edit) -> Bool {
  change.removed.size == change.added.size and every k in 0..change.removed.size {
    change.removed[k] is :name(_) and change.added[k] is :name(_)
  }
}

// Whether there's a break for an edit's two names at offset `k`, if they break the pattern.
spec fn Outcome.is_reported(self, change: Edit, k: Int, places: [Break]) -> Bool {
  if change.removed.get(k) is some(:name(name))
      and change.added.get(k) is some(:name(found))
      and @breaks_pattern(name, found) {
    any place in places {
      place.before_index == change.before_index + k and place.after_index == change.after_index + k
    }
  }
}
