// The items that are compared.

import json

// A `:name` is a global, and a `:local` is a name with the number of its scope. Either may be
// renamed, and a `:fixed` token may not. Tokens of two kinds or two scopes are never equal, even if
// they're spelled alike.
pub type Token = fixed(Text) | name(Text) | local(spelling: Text, scope: Int)

pub fn Token.spelling(self) -> Str {
  match self {
    :fixed(text) | :name(text) | :local(text, _) => text
  }
}

// Only a local has one.
pub fn Token.scope(self) -> Int? {
  if self is :local(_, scope) { scope } else { none }
}

// Whether it's a global or a local.
pub fn Token.is_name(self) -> Bool { self is not :fixed(_) }

// Returns a local, or a global if there's no scope.
pub fn name_in(spelling: Str, scope: Int?) -> Token {
  if scope is some(number) { :local(spelling, number) } else { :name(spelling) }
}

// Whether some renaming with these pins turns this token into the other.
pub fn Token.can_become(self, other: Token, pinned: Set<Text>) -> Bool {
  match (self, other) {
    (:name(from), :name(to)) | (:local(from, _), :local(to, _)) => {
      from == to or not (pinned.has(from) or pinned.has(to))
    }
    else => self == other
  }
}

// Spells a name in quotes, with its scope if it has one.
pub fn quoted_name(spelling: Str, scope: Int?) -> Text {
  if scope is some(number) {
    "{json.quote(spelling)} in scope {number}"
  } else {
    json.quote(spelling)
  }
}

// Spells some tokens on one line, in quotes.
pub fn quoted(tokens: [Token]) -> Text {
  json.quote(tokens.map(token => token.spelling()).join(""))
}
