// The two sequences with a number in place of each token, which is how the search sees them.

import ./lines/boundaries { Lines }
import ./link { Link, is_alignment }
import ./token { Token }

// Equal tokens have the same id, whichever sequence they're in.
pub type Id = Int

pub type Role = fixed | pinned | renamable

// The ids of the first locals that have a local's spelling, and its scope number.
pub data Local { spelling: Id, scope: Id }

// `tokens`, `roles` and `locals` are indexed by id.
pub type Sequences {
  pub readonly before: List<Id>,
  pub readonly after: List<Id>,
  pub readonly tokens: List<Token>,
  pub readonly roles: List<Role>,
  pub readonly locals: List<Local?>,
  pub readonly has_locals: Bool,
  pub readonly before_lines: Lines,
  pub readonly after_lines: Lines,
}
  claim @locals.size == @tokens.size and @roles.size == @tokens.size < 1 << 32
  claim every id in @before { @has_id(id) }
  claim every id in @after { @has_id(id) }
  claim every entry in @locals {
    if entry is some(local) { @has_id(local.spelling) and @has_id(local.scope) }
  }
  claim @before_lines.marks.size == @before.size and @after_lines.marks.size == @after.size

pub spec fn Sequences.has_id(self, id: Int) -> Bool { 0 <= id < @tokens.size }

pub spec fn Sequences.is_aligned_by(self, links: [Link]) -> Bool {
  is_alignment(links, @before.size, @after.size)
}

// Whether the tokens from `start` up to `end` are inside both sequences.
pub spec fn Sequences.has_span(self, start: Link, end: Link) -> Bool {
  0 <= start.before <= end.before <= @before.size and 0 <= start.after <= end.after <= @after.size
}

// These stand in for the id of a name whose spelling is being ignored.
pub const any_name = -1
pub const any_local = -(1 << 60)

pub fn Sequences.new(before: [Token], after: [Token], pinned: [Text]) -> Sequences {
  claim result.before.size == before.size and result.after.size == after.size

  var seen = Map<Token, ()>()
  before_ids = number(edit seen, before)
  after_ids = number(edit seen, after)
  (tokens, pins) = (seen.keys(), Set.of(pinned))
  locals = describe_locals(tokens)
  has_locals = locals.any(local => local is not none)
  Sequences {
    before: before_ids,
    after: after_ids,
    tokens,
    roles: tokens.map(token => role_of(token, pins)),
    locals,
    has_locals,
    before_lines: Lines(before),
    after_lines: Lines(after),
  }
}

// A token's id is its position in `seen`.
fn number(edit seen: Map<Token, ()>, tokens: [Token]) -> List<Id> {
  claim result.size == tokens.size and seen.size >= (old seen).size
  claim every id in result { 0 <= id < seen.size }
  claim every token, _ in seen { (old seen).has(token) or tokens.has(token) }

  var ids = List<Id>()
  ids.reserve(tokens.size)
  for token in tokens { ids.push(seen.position_or_insert(token, ())) }

  ids
}

fn role_of(token: Token, pins: Set<Text>) -> Role {
  match token {
    :fixed(_) => :fixed
    :name(spelling) | :local(spelling, _) if pins.has(spelling) => :pinned
    :name(_) | :local(_, _) => :renamable
  }
}

fn describe_locals(tokens: [Token]) -> List<Local?> {
  claim result.size == tokens.size
  claim every entry in result {
    if entry is some(local) {
      0 <= local.spelling < tokens.size and 0 <= local.scope < tokens.size
    }
  }

  var spellings = Map<Text, Id>()
  var scopes = Map<Int, Id>()
  var locals = List<Local?>.filled(tokens.size, none)
  for id, token in tokens {
    invariant every _, first in spellings { 0 <= first < tokens.size }
    invariant every _, first in scopes { 0 <= first < tokens.size }

    :local(spelling, scope) = token else continue
    locals[id] = Local {
      spelling: spellings.get_or_insert(spelling, id),
      scope: scopes.get_or_insert(scope, id),
    }
  }

  locals
}

// Returns how often each id is in one of the sequences.
pub fn Sequences.count_uses(self, ids: [Id]) -> List<Int> {
  proved require every id in ids { @has_id(id) }
  claim result.size == @tokens.size and every count in result { 0 <= count <= ids.size }

  var counts = List.filled(@tokens.size, 0)
  for id in ids { counts[id] += 1 }
  counts
}

pub fn Sequences.scope(self, id: Id) -> Id? {
  proved require @has_id(id)

  @locals[id]?.scope
}

// What's left of a token without its scope number.
pub fn Sequences.spelling(self, id: Id) -> Id {
  proved require @has_id(id)

  if @has_locals and @locals[id] is some(local) { local.spelling } else { id }
}

pub fn Sequences.is_respelled(self, from: Id, to: Id) -> Bool {
  proved require @has_id(from) and @has_id(to)

  @spelling(from) != @spelling(to)
}

// Whether a token has to be paired to be kept. A pinned local does, since its scope has to.
pub fn Sequences.needs_pairing(self, id: Id) -> Bool {
  proved require @has_id(id)

  @is_renamable(id) or (@roles[id] == :pinned and @locals[id] is not none)
}

pub fn Sequences.can_pair(self, from: Id, to: Id) -> Bool {
  proved require @has_id(from) and @has_id(to)

  @needs_pairing(from) and @shape(from) == @shape(to)
}

pub fn Sequences.is_renamable(self, id: Id) -> Bool {
  proved require @has_id(id)

  @roles[id] == :renamable
}

// What's left of a token that no renaming can change.
pub fn Sequences.shape(self, id: Id) -> Int {
  proved require @has_id(id)

  if @has_locals and @locals[id] is some(local) {
    // Realigning mixes shapes with ids, so a pinned local's mustn't be the id of one in some scope.
    return if @is_renamable(id) { any_local } else { @tokens.size + local.spelling }
  }

  if @is_renamable(id) { any_name } else { id }
}

// Whether two tokens are equal, or are both names.
pub fn Sequences.are_alike(self, link: Link) -> Bool {
  proved require link.is_inside(@before.size, @after.size)

  (from, to) = (@before[link.before], @after[link.after])
  from == to or (@roles[from] != :fixed and @roles[to] != :fixed)
}

pub fn Sequences.end(self) -> Link { Link { before: @before.size, after: @after.size } }
