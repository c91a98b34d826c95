// The items that are compared.

import json

// A `:name` may be renamed, and a `:fixed` token may not. The two are never equal, even if they're
// spelled alike.
pub type Token = fixed(Text) | name(Text)

pub fn Token.spelling(self) -> Str {
  match self {
    :fixed(text) | :name(text) => text
  }
}

pub fn Token.is_name(self) -> Bool { self is not :fixed(_) }

// Whether some renaming with these pins turns this token into the other.
pub fn Token.can_become(self, other: Token, pinned: Set<Text>) -> Bool {
  match (self, other) {
    (:name(from), :name(to)) => from == to or not (pinned.has(from) or pinned.has(to))
    else => self == other
  }
}

// Spells some tokens on one line, in quotes.
pub fn quoted(tokens: [Token]) -> Text {
  json.quote(tokens.map(token => token.spelling()).join(""))
}
