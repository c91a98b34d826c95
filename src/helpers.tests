import ./lexer
import ./link { Link }
import ./token { Token }

// Splits a text at its spaces. A word that starts with a lower-case letter is a name.
pub fn words(text: Str) -> List<Token> {
  text.words().map(word => if word[0] is 'a'..='z' { Token.name(word) } else { Token.fixed(word) })
}

// Splits a text as README.md's example does.
pub fn listing(text: Str) -> List<Token> {
  lexer.tokenize(text, word => word.starts_with("%"), "%")
}

// There are so few of these that generated sequences often share some.
pub type Letter = a | b | c | d | e
pub type Symbol = name(Letter) | plus | fixed_a

pub fn tokens_of(symbols: [Symbol]) -> List<Token> {
  symbols.map(symbol => match symbol {
    :name(letter) => Token.name(letter.name)
    :plus => Token.fixed("+")
    :fixed_a => Token.fixed("a")
  })
}

pub fn links_of(pairs: [(Int, Int)]) -> List<Link> {
  pairs.map(((before, after)) => Link { before, after })
}
