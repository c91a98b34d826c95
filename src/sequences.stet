// The two sequences with a number in place of each token, which is how the search sees them.

import ./lines { Lines }
import ./link { Link, is_alignment }
import ./token { Token }

// Equal tokens have the same id, whichever sequence they're in.
pub type Id = Int

pub type Role = fixed | pinned | renamable

// `tokens` and `roles` are indexed by id.
pub type Sequences {
  pub readonly before: List<Id>,
  pub readonly after: List<Id>,
  pub readonly tokens: List<Token>,
  pub readonly roles: List<Role>,
  pub readonly before_lines: Lines,
  pub readonly after_lines: Lines,
}
  claim @roles.size == @tokens.size < 1 << 32
  claim every id in @before { @has_id(id) }
  claim every id in @after { @has_id(id) }
  claim @before_lines.marks.size == @before.size and @after_lines.marks.size == @after.size

pub spec fn Sequences.has_id(self, id: Int) -> Bool { 0 <= id < @tokens.size }

pub spec fn Sequences.is_aligned_by(self, links: [Link]) -> Bool {
  is_alignment(links, @before.size, @after.size)
}

// Whether the tokens from `start` up to `end` are inside both sequences.
pub spec fn Sequences.has_span(self, start: Link, end: Link) -> Bool {
  0 <= start.before <= end.before <= @before.size and 0 <= start.after <= end.after <= @after.size
}

// Stands in for the id of a name whose spelling is being ignored.
pub const any_name = -1

pub fn Sequences.new(before: [Token], after: [Token], pinned: [Text]) -> Sequences {
  claim result.before.size == before.size and result.after.size == after.size

  var roles = Map<Token, Role>()
  for name in pinned { roles[Token.name(name)] = :pinned }
  before_ids = number(edit roles, before)
  after_ids = number(edit roles, after)
  Sequences {
    before: before_ids,
    after: after_ids,
    tokens: roles.keys(),
    roles: roles.values(),
    before_lines: Lines(before),
    after_lines: Lines(after),
  }
}

// A token's id is its position in `roles`.
fn number(edit roles: Map<Token, Role>, tokens: [Token]) -> List<Id> {
  claim result.size == tokens.size and roles.size >= (old roles).size
  claim every id in result { 0 <= id < roles.size }

  var ids = List<Id>()
  ids.reserve(tokens.size)
  for token in tokens {
    ids.push(roles.position_or_insert(token, role_unless_pinned(token)))
  }

  ids
}

table role_unless_pinned(token: Token) -> Role {
  :fixed(_)                => :fixed
  :name(_) or :local(_, _) => :renamable
}

pub fn Sequences.is_renamable(self, id: Id) -> Bool {
  proved require @has_id(id)

  @roles[id] == :renamable
}

// What's left of a token that no renaming can change.
pub fn Sequences.shape(self, id: Id) -> Int {
  proved require @has_id(id)

  if @is_renamable(id) { any_name } else { id }
}

// Whether two tokens are equal, or are both names.
pub fn Sequences.are_alike(self, link: Link) -> Bool {
  proved require link.is_inside(@before.size, @after.size)

  (from, to) = (@before[link.before], @after[link.after])
  from == to or (@roles[from] != :fixed and @roles[to] != :fixed)
}

pub fn Sequences.end(self) -> Link { Link { before: @before.size, after: @after.size } }
