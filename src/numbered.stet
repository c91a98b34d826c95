// Names that end in a number, such as `t12`.

const ascii_digits = ascii_set("0123456789")

pub type Number = Int where 0 <= it <= 999_999_999

// A new number less an old one.
pub type Step = Int where -999_999_999 <= it <= 999_999_999

pub data Numbered { stem: Text, number: Number }

// Splits a spelling before all the digits that it ends in. It returns none if there aren't any, or
// if they have a leading zero or are more than nine.
pub fn parse(spelling: Str) -> Numbered? {
  claim if result is some(parts) { spelling == "{parts.stem}{parts.number}" }

  stem = spelling.trim_end_chars(ascii_digits)
  digits = spelling.bytes[stem.size..]
  if digits.size > 1 and digits[0] == '0' { return none }

  proof one_decimal(digits)
  Numbered { stem, number: try Number.of(try digits.parse_digits(10)) }
}

// There's a step only if both spellings are numbered, and share a stem.
pub fn step_between(from: Str, to: Str) -> Step? {
  claim if result is some(step) { (step == 0) == (from == to) }

  (first, second) = (try parse(from), try parse(to))
  if first.stem == second.stem { second.number - first.number } else { none }
}
