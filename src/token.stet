// The items that are compared.

// A `:name` may be renamed, and a `:fixed` token may not. The two are never equal, even if they're
// spelled alike.
pub type Token = fixed(Text) | name(Text)

pub fn Token.spelling(self) -> Str {
  match self {
    :fixed(text) | :name(text) => text
  }
}
