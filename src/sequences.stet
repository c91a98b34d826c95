// The two sequences with a number in place of each token, which is how the search sees them.

import ./link { Link }
import ./token { Token }

// Equal tokens have the same id, whichever sequence they're in.
pub type Id = Int

pub type Role = fixed | pinned | renamable

// `tokens` and `roles` are indexed by id.
pub data Sequences { before: List<Id>, after: List<Id>, tokens: List<Token>, roles: List<Role> }

// Stands in for the id of a name whose spelling is being ignored.
pub const any_name = -1

pub fn Sequences.new(before: [Token], after: [Token], pinned: [Text]) -> Sequences {
  var roles = Map<Token, Role>()
  for name in pinned { roles[Token.name(name)] = :pinned }
  before_ids = before.map(token => roles.position_or_insert(token, role_unless_pinned(token)))
  after_ids = after.map(token => roles.position_or_insert(token, role_unless_pinned(token)))
  Sequences { before: before_ids, after: after_ids, tokens: roles.keys(), roles: roles.values() }
}

table role_unless_pinned(token: Token) -> Role {
  :fixed(_) => :fixed
  :name(_)  => :renamable
}

pub fn Sequences.is_renamable(self, id: Id) -> Bool { @roles[id] == :renamable }

// What's left of a token that no renaming can change.
pub fn Sequences.shape(self, id: Id) -> Int {
  if @is_renamable(id) { any_name } else { id }
}

// Whether two tokens are equal, or are both names.
pub fn Sequences.are_alike(self, link: Link) -> Bool {
  (from, to) = (@before[link.before], @after[link.after])
  from == to or (@roles[from] != :fixed and @roles[to] != :fixed)
}

pub fn Sequences.end(self) -> Link { Link { before: @before.size, after: @after.size } }
