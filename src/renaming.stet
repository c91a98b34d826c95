// A one-to-one renaming, which is built up a name at a time.

import ./permutation { Permutation }
import ./token { Token, name_in }

// `names` changes only spellings, so it leaves each local in its old scope. `scopes` then moves all
// of a scope's locals together, which is why no scope can be split or joined with another.
pub type Renaming {
  pub readonly pinned: Set<Text>,
  names: Permutation<Token>,
  scopes: Permutation<Int>,
}
  claim every token: Token { token.can_become(@names.new_value(token), @pinned) }
  claim every token: Token { @names.new_value(token).scope() == token.scope() }

// Returns a renaming that changes nothing.
pub fn Renaming.new(pinned: [Text]) -> Renaming {
  claim result.pins(pinned)
  claim every token: Token {
    result.new_token(token) == token and not result.is_settled(token)
  }

  claim every scope: Int { not result.has_partner(scope) }

  Renaming { pinned: Set.of(pinned), names: Permutation(), scopes: Permutation() }
}

// Settles each pair of an old name and a new one, in turn.
pub fn Renaming.of_pairs(pinned: [Text], pairs: [(Token, Token)]) -> Renaming {
  claim result.pins(pinned)

  var renaming = Renaming.new(pinned)
  for (from, to) in pairs { renaming.settle(from, to) }

  renaming
}

// Whether these are the spellings that it pins.
pub spec fn Renaming.pins(self, pinned: [Text]) -> Bool {
  every spelling: Text { @pinned.has(spelling) == pinned.has(spelling) }
}

pub spec fn Renaming.is_settled(self, name: Token) -> Bool { @names.is_settled(name) }

pub spec fn Renaming.has_partner(self, scope: Int) -> Bool { @scopes.is_settled(scope) }

// Decides that `from` becomes `to`, unless it can't, or an earlier decision has used either of
// them. The first decision about two locals pairs their scopes too.
pub fn Renaming.settle(edit self, from: Token, to: Token) {
  if not (from.is_name() and from.can_become(to, @pinned)) { return }

  if from is :local(_, scope) and to is :local(_, partner) {
    @scopes.settle(scope, partner)
    if @scopes.new_value(scope) != partner { return }
  }

  @names.settle(from, name_in(to.spelling(), from.scope()))
}

pub fn Renaming.new_name(self, name: Str) -> Str {
  if @names.moved_to(:name(name)) is some(found) { found.spelling() } else { name }
}

pub fn Renaming.new_scope(self, scope: Int) -> Int { @scopes.new_value(scope) }

pub fn Renaming.old_scope(self, scope: Int) -> Int { @scopes.old_value(scope) }

pub fn Renaming.new_token(self, token: Token) -> Token {
  match token {
    :fixed(_) => token
    :name(_) => :name(@names.new_value(token).spelling())
    :local(_, scope) => :local(@names.new_value(token).spelling(), @new_scope(scope))
  }
}

pub fn Renaming.old_token(self, token: Token) -> Token {
  claim every other: Token { (@new_token(other) == token) == (other == result) }

  :local(spelling, scope) = token else return @names.old_value(token)
  @names.old_value(:local(spelling, @old_scope(scope)))
}

pub fn Renaming.rename(self, tokens: [Token]) -> List<Token> {
  claim result == @renamed(tokens)

  tokens.map(token => @new_token(token))
}

pub spec fn Renaming.renamed(self, tokens: [Token]) -> [Token] {
  tokens.map(token => @new_token(token))
}
