// A one-to-one renaming, which is built up a name at a time.

import ./permutation { Permutation }
import ./token { Token }

pub type Renaming { pub readonly pinned: Set<Text>, names: Permutation<Token> }
  claim every token: Token { token.can_become(@names.new_value(token), @pinned) }

// Returns a renaming that changes nothing.
pub fn Renaming.new(pinned: [Text]) -> Renaming {
  claim result.pins(pinned)
  claim every token: Token {
    result.new_token(token) == token and not result.is_settled(token)
  }

  Renaming { pinned: Set.of(pinned), names: Permutation() }
}

// Settles each pair of an old name and a new one, in turn.
pub fn Renaming.of_pairs(pinned: [Text], pairs: [(Token, Token)]) -> Renaming {
  claim result.pins(pinned)

  var renaming = Renaming.new(pinned)
  for (from, to) in pairs { renaming.settle(from, to) }

  renaming
}

// Whether these are the spellings that it pins.
pub spec fn Renaming.pins(self, pinned: [Text]) -> Bool {
  every spelling: Text { @pinned.has(spelling) == pinned.has(spelling) }
}

pub spec fn Renaming.is_settled(self, name: Token) -> Bool { @names.is_settled(name) }

// Decides that `from` becomes `to`, unless it can't, or an earlier decision has used either of
// them.
pub fn Renaming.settle(edit self, from: Token, to: Token) {
  if from.is_name() and from.can_become(to, @pinned) { @names.settle(from, to) }
}

pub fn Renaming.new_name(self, name: Str) -> Str {
  if @names.moved_to(:name(name)) is some(found) { found.spelling() } else { name }
}

pub fn Renaming.new_token(self, token: Token) -> Token {
  if token.is_name() { @names.new_value(token) } else { token }
}

pub fn Renaming.old_token(self, token: Token) -> Token { @names.old_value(token) }

pub fn Renaming.rename(self, tokens: [Token]) -> List<Token> {
  claim result == @renamed(tokens)

  tokens.map(token => @new_token(token))
}

pub spec fn Renaming.renamed(self, tokens: [Token]) -> [Token] {
  tokens.map(token => @new_token(token))
}
