// The places in the edits where a name breaks the pattern.

import json { quote }
import ./edits { Edit, are_apart, quotes }
import ./findings { ScopePair, use_count }
import ./link { Link, rise }
import ./renaming { Renaming }
import ./token { Token, name_in, quoted_name }

// A place where the old `name` lines up with a new one, `found`, that the renaming doesn't give it.
// There are three kinds: the two cross scopes, another spelling was `expected`, or else `found` is
// already taken.
pub data Break {
  before_index: Size,
  after_index: Size,
  name: Text,
  // What `name` became elsewhere. It's none if the names cross scopes, or if `name` is unpinned and
  // none of its uses were kept.
  expected: Text?,
  found: Text,
  // Each is numbered as in its own sequence, and is none for a global.
  scope: Int? = none,
  found_scope: Int? = none,
  crosses_scopes: Bool = false,
}

pub Break is Shown {
  fn text(self) -> Text {
    if @crosses_scopes {
      (name, found) = (quoted_name(@name, @scope), quoted_name(@found, @found_scope))
      return "break at {@before_index}: {name} became {found}, which crosses scopes"
    }

    reason = if @expected is some(expected) {
      "where {quote(expected)} was expected"
    } else {
      "which is already taken"
    }

    "break at {@before_index}: {quote(@name)} became {quote(@found)}, {reason}"
  }
}

// What was compared, and what was found for it.
pub data Outcome {
  before: [Token],
  after: [Token],
  pinned: [Text],
  renaming: read Renaming,
  pairs: [ScopePair],
  edits: [Edit],
}

// The old names and scopes with a use that no edit removes.
pub data Kept { names: read Map<Token, Int>, scopes: Set<Int> }

pub spec fn Kept.describes(self, outcome: Outcome) -> Bool {
  outcome.renaming.pins(outcome.pinned)
    and (every name: Token { @names.has(name) == outcome.is_kept(name) })
    and (every pair in outcome.pairs { pair.after == outcome.renaming.new_scope(pair.before) })
    and every scope: Int {
      @scopes.has(scope) == any pair in outcome.pairs { pair.before == scope }
    }
}

pub fn find(outcome: Outcome, links: [Link], kept: Kept) -> List<Break> {
  proved require rise(links) and are_apart(outcome.edits)
  proved require every change in outcome.edits { quotes(change, outcome.before, outcome.after) }
  proved require kept.describes(outcome)
  claim are_in_order(result)
  claim every place in result {
    outcome.is_real(place) and is_in_an_edit(place, outcome.edits)
  }

  claim every change in outcome.edits { outcome.none_is_missed(change, result) }
  claim every change in outcome.edits { outcome.ends_are_reported(change, result) }

  var places = List<Break>()
  for done, change in outcome.edits {
    invariant every place in places {
      outcome.is_real(place) and is_in_an_edit(place, outcome.edits[..done])
    }

    places.append(in_edit(outcome, change, links, kept))
  }

  places
}

fn in_edit(outcome: Outcome, change: Edit, links: [Link], kept: Kept) -> List<Break> {
  proved require rise(links) and quotes(change, outcome.before, outcome.after)
  proved require kept.describes(outcome)
  claim are_in_order(result) and outcome.none_is_missed(change, result)
  claim outcome.ends_are_reported(change, result)
  claim every place in result {
    outcome.is_real(place) and change.covers(place.before_index, place.after_index)
  }

  facing = lined_up(change, links)
  var places = List<Break>()
  for done, link in facing {
    invariant every place in places {
      outcome.is_real(place) and change.covers(place.before_index, place.after_index)
    }

    invariant every place in places {
      every later in facing[done..] {
        place.before_index < later.before and place.after_index < later.after
      }
    }

    invariant if is_name_for_name(change) {
      every k in 0..done { outcome.is_reported(change, k, places) }
    }

    if break_at(outcome, link, kept) is some(place) { places.push(place) }
  }

  if change.removed.is_empty() or change.added.is_empty() { return places }

  // An edit may have been trimmed, so the alignment needn't link the names at its ends.
  first = Link { before: change.before_index, after: change.after_index }
  last = Link {
    before: first.before + change.removed.size - 1,
    after: first.after + change.added.size - 1,
  }

  if not places.any(place => place.has_a_token_of(first))
      and break_at(outcome, first, kept) is some(place) {
    places.insert(0, place)
  }

  if not places.any(place => place.has_a_token_of(last))
      and break_at(outcome, last, kept) is some(place) {
    places.push(place)
  }

  places
}

fn Break.has_a_token_of(self, link: Link) -> Bool {
  @before_index == link.before or @after_index == link.after
}

// Returns a break if two tokens are names, and one can't stand for the other.
fn break_at(outcome: Outcome, link: Link, kept: Kept) -> Break? {
  proved require link.is_inside(outcome.before.size, outcome.after.size)
  proved require kept.describes(outcome)
  claim (result is not none) == outcome.is_broken_at(link.before, link.after)
  claim if result is some(place) {
    outcome.is_real(place) and place.before_index == link.before and place.after_index == link.after
  }

  (name, found) = (outcome.before[link.before], outcome.after[link.after])
  if not (name.is_name() and found.is_name()) { return none }

  place = Break {
    before_index: link.before,
    after_index: link.after,
    name: name.spelling(),
    expected: none,
    found: found.spelling(),
    scope: name.scope(),
    found_scope: found.scope(),
    crosses_scopes: kept.are_crossed(outcome, name, found),
  }

  if place.crosses_scopes { return place }

  renamed = outcome.renaming.new_token(name)
  if renamed.spelling() == found.spelling() { return none }
  if kept.is_known(outcome, name) { return Break { ..place, expected: renamed.spelling() } }
  if kept.is_known(outcome, outcome.renaming.old_token(found)) { place } else { none }
}

fn Kept.are_crossed(self, outcome: Outcome, name: Token, found: Token) -> Bool {
  proved require @describes(outcome)
  claim result == outcome.cross_scopes(name, found)

  (some(scope), some(found_scope)) =
    (name.scope(), found.scope()) else return name.scope() != found.scope()
  owner = outcome.renaming.old_scope(found_scope)
  owner != scope and (@scopes.has(scope) or @scopes.has(owner))
}

fn Kept.is_known(self, outcome: Outcome, name: Token) -> Bool {
  @names.has(name) or outcome.renaming.pinned.has(name.spelling())
}

// The pairs of tokens in an edit that stand in each other's place. If it replaces names with as
// many names, a reader takes them in turn, whatever the alignment says.
fn lined_up(change: Edit, links: [Link]) -> List<Link> {
  proved require rise(links)
  claim rise(result) and every link in result { change.covers(link.before, link.after) }
  claim if is_name_for_name(change) {
    result.size == change.removed.size and every k, link in result {
      link.before == change.before_index + k and link.after == change.after_index + k
    }
  }

  start = Link { before: change.before_index, after: change.after_index }
  if change.removed.size == change.added.size
      and are_names(change.removed)
      and are_names(change.added) {
    return List.filled_by(change.removed.size, k => start.plus(k))
  }

  end = Link { before: start.before + change.removed.size, after: start.after + change.added.size }
  rest =
    links[links.partition_point(link => link.before < start.before or link.after < start.after)..]
  rest[..rest.partition_point(link => link.before < end.before and link.after < end.after)]
}

fn are_names(tokens: [Token]) -> Bool { tokens.all(token => token.is_name()) }

// Whether an old name is pinned, or has a use that no edit removes.
pub spec fn Outcome.has_counterpart(self, name: Token) -> Bool {
  @pinned.has(name.spelling()) or @is_kept(name)
}

pub spec fn Outcome.is_kept(self, name: Token) -> Bool {
  use_count(name, @before, @edits, @before.size) > 0
}

// Whether a new name is the counterpart of an old one.
pub spec fn Outcome.is_taken(self, found: Token) -> Bool {
  any name: Token {
    @has_counterpart(name) and @renaming.new_token(name) == found
  }
}

// Whether just one name is local, or either's scope is in a pair that isn't with the other's.
pub spec fn Outcome.cross_scopes(self, name: Token, found: Token) -> Bool {
  (name is :local(_, _)) != (found is :local(_, _)) or any pair in @pairs {
    (name.scope() == pair.before) != (found.scope() == pair.after)
  }
}

// Whether two tokens are names, and `found` can't stand for `name`. Either they cross scopes, or
// one of the two belongs with another name.
pub spec fn Outcome.breaks_pattern(self, name: Token, found: Token) -> Bool {
  is_misspelled = @renaming.new_token(name).spelling() != found.spelling()
  name.is_name()
    and found.is_name()
    and (@cross_scopes(name, found)
      or (is_misspelled and (@has_counterpart(name) or @is_taken(found))))
}

// Whether the tokens at these indexes are names that break the pattern.
spec fn Outcome.is_broken_at(self, before_index: Int, after_index: Int) -> Bool {
  @before.get(before_index) is some(name)
    and @after.get(after_index) is some(found)
    and @breaks_pattern(name, found)
}

// Whether a break's names stand where it says and break the pattern, and it's of the right kind.
pub spec fn Outcome.is_real(self, place: Break) -> Bool {
  (name, found) = (name_in(place.name, place.scope), name_in(place.found, place.found_scope))
  @before.get(place.before_index) == name
    and @after.get(place.after_index) == found
    and @breaks_pattern(name, found)
    and place.crosses_scopes == @cross_scopes(name, found)
    and (place.expected is not none) == (@has_counterpart(name) and not place.crosses_scopes)
    and if place.expected is some(expected) { expected == @renaming.new_token(name).spelling() }
}

pub spec fn is_in_an_edit(place: Break, edits: [Edit]) -> Bool {
  any change in edits { change.covers(place.before_index, place.after_index) }
}

pub spec fn are_in_order(places: [Break]) -> Bool {
  every j, later in places {
    every i in 0..j {
      places[i].before_index < later.before_index and places[i].after_index < later.after_index
    }
  }
}

// This only speaks of an edit that replaces names with as many names. In the middle of any other,
// it's the search that decides which tokens line up.
pub spec fn Outcome.none_is_missed(self, change: Edit, places: [Break]) -> Bool {
  if is_name_for_name(change) {
    every k in 0..change.removed.size { @is_reported(change, k, places) }
  }
}

// If an edit starts or ends with two names that break the pattern, one of them is in a break.
pub spec fn Outcome.ends_are_reported(self, change: Edit, places: [Break]) -> Bool {
  (before_index, after_index) = (change.before_index, change.after_index)
  if change.removed.size > 0 and change.added.size > 0 {
    @is_mentioned(before_index, after_index, places)
      and @is_mentioned(
        before_index + change.removed.size - 1,
        after_index + change.added.size - 1,
        places,
      )
  }
}

spec fn Outcome.is_mentioned(self, before_index: Int, after_index: Int, places: [Break]) -> Bool {
  if @is_broken_at(before_index, after_index) {
    any place in places {
      place.before_index == before_index or place.after_index == after_index
    }
  }
}

spec fn is_name_for_name(change: Edit) -> Bool {
  change.removed.size == change.added.size and every k in 0..change.removed.size {
    change.removed[k].is_name() and change.added[k].is_name()
  }
}

// Whether there's a break for an edit's two names at offset `k`, if they break the pattern.
spec fn Outcome.is_reported(self, change: Edit, k: Int, places: [Break]) -> Bool {
  if change.removed.get(k) is some(name)
      and change.added.get(k) is some(found)
      and @breaks_pattern(name, found) {
    any place in places {
      place.before_index == change.before_index + k and place.after_index == change.after_index + k
    }
  }
}

// If an edit only replaces one name with another that breaks the pattern, a break has those two.
pub proof fn lone_name_is_reported(
  outcome: Outcome,
  change: Edit,
  places: [Break],
  name: Token,
  found: Token,
) {
  require change.removed == [name]
    and change.added == [found]
    and outcome.breaks_pattern(name, found)
  require quotes(change, outcome.before, outcome.after) and outcome.none_is_missed(change, places)
  require every place in places { outcome.is_real(place) }
  claim any place in places {
    place.before_index == change.before_index
      and place.name == name.spelling()
      and place.scope == name.scope()
      and place.found == found.spelling()
      and place.found_scope == found.scope()
      and place.crosses_scopes == outcome.cross_scopes(name, found)
      and if outcome.has_counterpart(name) and not place.crosses_scopes {
        place.expected is some(expected) and expected == outcome.renaming.new_token(name).spelling()
      }
  }
}
