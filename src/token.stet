// The items that are compared.

import json

// A `:name` may be renamed, and a `:fixed` token may not. The two are never equal, even if they're
// spelled alike.
pub type Token = fixed(Text) | name(Text)

pub fn Token.spelling(self) -> Str {
  match self {
    :fixed(text) | :name(text) => text
  }
}

// Spells some tokens on one line, in quotes.
pub fn quoted(tokens: [Token]) -> Text {
  json.quote(tokens.map(token => token.spelling()).join(""))
}
