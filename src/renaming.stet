// A one-to-one renaming, which is built up a name at a time.
//
// It's a permutation of all possible names, and only ever changes by a swap. A plain table wouldn't
// do: with just "t3 becomes t2", an old t2 would keep its spelling and merge with t3.

import ./token { Token }

// A name that the maps don't have keeps its spelling. A settled name is one whose new spelling has
// been decided. The others may still be moved out of the way.
pub type Renaming { forward: Map<Text, Text>, backward: Map<Text, Text>, settled: Set<Text> }
  claim every name: Text { look_up(@backward, look_up(@forward, name)) == name }
  claim every name: Text { look_up(@forward, look_up(@backward, name)) == name }

fn look_up(names: Map<Text, Text>, name: Str) -> Str {
  if names.get(name) is some(found) { found } else { name }
}

// Returns a renaming that changes nothing, in which the pinned names are already settled.
pub fn Renaming.new(pinned: [Text]) -> Renaming {
  claim every name: Text { result.new_name(name) == name }
  claim every name: Text { result.is_settled(name) == pinned.has(name) }

  Renaming { forward: Map(), backward: Map(), settled: Set.of(pinned) }
}

// Settles each pair of an old name and a new one, in turn.
pub fn Renaming.of_pairs(pinned: [Text], pairs: [(Text, Text)]) -> Renaming {
  claim every name in pinned { result.new_name(name) == name }

  var renaming = Renaming.new(pinned)
  for (from, to) in pairs {
    invariant every name in pinned {
      renaming.is_settled(name) and renaming.new_name(name) == name
    }

    renaming.settle(from, to)
  }

  renaming
}

pub fn Renaming.new_name(self, name: Str) -> Str { look_up(@forward, name) }

pub fn Renaming.old_name(self, name: Str) -> Str { look_up(@backward, name) }

pub fn Renaming.is_settled(self, name: Str) -> Bool { @settled.has(name) }

// Decides that `from` becomes `to`, unless an earlier decision has used either of them.
pub fn Renaming.settle(edit self, from: Text, to: Text) {
  spec is_free =
    not (old self).is_settled(from) and not (old self).is_settled((old self).old_name(to))

  claim if is_free { @new_name(from) == to } else { identical(self, old self) }
  claim every name: Text {
    @is_settled(name) == ((old self).is_settled(name) or (is_free and name == from))
  }

  claim every name: Text {
    if (old self).is_settled(name) { @new_name(name) == (old self).new_name(name) }
  }

  displaced: Text = @old_name(to)
  if @is_settled(from) or @is_settled(displaced) { return }

  vacated: Text = @new_name(from)
  @forward[displaced] = vacated
  @backward[vacated] = displaced
  @forward[from] = to
  @backward[to] = from
  @settled.add(from)
}

pub fn Renaming.new_token(self, token: Token) -> Token {
  match token {
    :fixed(_) => token
    :name(name) => :name(@new_name(name))
  }
}

pub fn Renaming.rename(self, tokens: [Token]) -> List<Token> {
  claim result == @renamed(tokens)

  tokens.map(token => @new_token(token))
}

pub spec fn Renaming.renamed(self, tokens: [Token]) -> [Token] {
  tokens.map(token => @new_token(token))
}
