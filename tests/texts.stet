// Splits texts into tokens as README.md's examples do.

import renamediff { Token }

// `%1` is a global.
pub fn listing(text: Str) -> List<Token> {
  renamediff.tokenize(text, word => word.starts_with("%"), sigils: "%")
}

// `%1` is a local, `@1` is a global, and `fn ` starts a scope.
pub fn scoped_listing(text: Str) -> List<Token> {
  renamediff.tokenize(
    text,
    word => word[0] is '%' | '@',
    sigils: "%@",
    is_local: name => name.starts_with("%"),
    starts_scope: line => line.starts_with("fn "),
  )
}

pub fn text_of(tokens: [Token]) -> Text { tokens.map(token => token.spelling()).join("") }
