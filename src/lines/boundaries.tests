// Bars separate the tokens.
fn is_torn(text: Str, start: Int, end: Int) -> Bool {
  tokens = text.split('|').map(spelling => Token.fixed(spelling))
  expect 0 <= start <= end <= tokens.size
  Lines(tokens).are_torn_by(start, end)
}

test is_torn {
  "a|b|\n|c", 1, 4    => true
  "a|b|;\n|c", 1, 4   => true
  "a|b|\n|c", 1, 3    => false
  "a|b|\n|c", 1, 1    => false
  "a|b|\n|c", 0, 4    => false
  ";\n|b|\n|c", 1, 4  => false
  "a|b|\n |c", 1, 4   => false
  "a|\n|b", 1, 3      => false
  "a|\r\n|b", 1, 3    => false
  "a|\r|\n|b", 1, 4   => false
  "a|\n|b|c", 1, 3    => true
  "a|;\n|b", 1, 3     => true
  "a|\r|b|\n|c", 1, 5 => true
}
