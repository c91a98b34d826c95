// Splits a text into tokens, for callers who have no lexer of their own.

import unicode
import ./token { Token }

// A `:sigil` turns into a `:word` when a character is added to it.
type Class = word | sigil | blank | single

pub fn tokenize(text: Str, is_name: fn(Str) -> Bool, sigils: Str) -> List<Token> {
  word_starts = sigils.char_list()
  var pieces = List<(Class, Text)>()
  for char in text.chars {
    previous: Class = if pieces.last() is some(last) { last.0 } else { :single }
    class: Class = if word_starts.has(char) { :sigil } else { class_of(char, previous) }
    continues = (previous, class) is (:word | :sigil, :word) | (:blank, :blank)
    if not continues { pieces.push((class, "")) }
    edit piece = pieces[pieces.size - 1]
    piece.0 = class
    piece.1.push_char(char)
  }

  pieces.map(((class, piece)) => {
    if class == :word and is_name(piece) { Token.name(piece) } else { Token.fixed(piece) }
  })
}

// Makes locals of the names that `is_local` picks. `tokens` are the whole of `text`.
pub fn mark_locals(
  edit tokens: [Token],
  text: Str,
  is_local: fn(Str) -> Bool,
  starts_scope: fn(Str) -> Bool,
) {
  // `unread` has the lines that `starts_scope` hasn't seen, and `offset` is where a token starts.
  var unread = text, offset = i128(0), line_number = 0, scope = 0
  for edit token in tokens {
    // A token can have a line break in it, if that's a sigil. It belongs to the line that it starts
    // in.
    if offset >= text.size - unread.size {
      (line, rest) = unread.cut('\n')
      line_number += 1
      if starts_scope(if rest is none { line } else { line.trim_suffix("\r") }) {
        scope = line_number
      }

      unread = rest else ""
    }

    offset += token.spelling().size
    if token is :name(name) and is_local(name) { token = :local(name, scope) }
  }
}

fn class_of(char: Char, previous: Class) -> Class {
  if char is ' ' | '\t' { return :blank }
  if char == '_' { return :word }

  // Some scripts need combining marks and zero-width joiners inside their words.
  attached: Class = if previous is :word | :sigil { :word } else { :single }
  match unicode.category(char) {
    :uppercase_letter | :lowercase_letter | :titlecase_letter => :word
    :modifier_letter | :other_letter => :word
    :decimal_number | :letter_number | :other_number => :word
    :nonspacing_mark | :spacing_mark | :enclosing_mark => attached
    :format if char is '\u{200c}' | '\u{200d}' => attached
    else => :single
  }
}
