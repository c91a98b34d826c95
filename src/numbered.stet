// Names that end in a number, such as `t12`.

const ascii_digits = ascii_set("0123456789")

pub type Number = Int where 0 <= it <= 999_999_999

// A new number less an old one.
pub type Step = Int where -999_999_999 <= it <= 999_999_999

pub data Numbered { stem: Text, number: Number }

// Splits a spelling before all the digits that it ends in. It returns none if there aren't any, or
// if they have a leading zero or are more than nine.
pub fn parse(spelling: Str) -> Numbered? {
  stem = spelling.trim_end_chars(ascii_digits)
  number = try Number.of(try spelling.bytes[stem.size..].parse_digits(10))
  if spelling == "{stem}{number}" { Numbered { stem, number } } else { none }
}

// There's a step only if both spellings are numbered, and share a stem.
pub fn step_between(from: Str, to: Str) -> Step? {
  (first, second) = (try parse(from), try parse(to))
  if first.stem == second.stem { second.number - first.number } else { none }
}
