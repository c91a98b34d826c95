// Splits a text into tokens, for callers who have no lexer of their own.

import unicode
import ./token { Token }

type Class = word | blank | single

pub fn tokenize(text: Str, is_name: fn(Str) -> Bool, sigils: Str) -> List<Token> {
  word_starts = sigils.char_list()
  var pieces = List<(Class, Text)>()
  for char in text.chars {
    is_sigil = word_starts.has(char)
    class: Class = if is_sigil { :word } else { class_of(char) }
    continues =
      not is_sigil and class != :single and pieces.last() is some(last) and last.0 == class
    if not continues { pieces.push((class, "")) }
    pieces[pieces.size - 1].1.push_char(char)
  }

  pieces.map(((class, piece)) => {
    if class == :word and is_name(piece) { Token.name(piece) } else { Token.fixed(piece) }
  })
}

fn class_of(char: Char) -> Class {
  if char is ' ' | '\t' { return :blank }
  if char == '_' { return :word }

  // Going by what a word can't hold keeps combining marks with their letters.
  if char < ' ' or char.is_space() or unicode.is_punctuation_or_symbol(char) {
    :single
  } else {
    :word
  }
}
