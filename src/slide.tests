import ./helpers { links_of, repeated, repeated_links, words }
import ./token { Token }

// A bar stands for a line break.
fn tokens(text: Str) -> List<Token> {
  words(text).map(token => if token == :fixed("|") { Token.fixed("\n") } else { token })
}

// Slides the links by spelling, and returns where each one ends up in the second sequence.
fn slid(before: Str, after: Str, places: [Int]) -> List<Int> {
  sequences = Sequences(tokens(before), tokens(after), [])
  expect places.size == sequences.before.size and places.all(place => place < sequences.after.size)

  var links = links_of(List.filled_by(places.size, i => (i, places[i])))
  gaps(edit links, sequences, Keys { before: sequences.before, after: sequences.after })
  expect links.map(link => link.before) == List.filled_by(places.size, i => i)
  links.map(link => link.after)
}

test "a gap moves either way, to where more names match" {
  expect slid("( a )", "( a b )", [0, 2, 3]) == [0, 1, 3]
  expect slid("( b )", "( a b )", [0, 1, 3]) == [0, 2, 3]
}

test "in a tie, a gap moves to the start of a line" {
  places = each([0, 4, 5, 6], [0, 1, 5, 6], [0, 1, 2, 6])
  expect slid("A | POP a", "A | POP 1 | POP a", places) == [0, 1, 5, 6]
}

test "a match counts for more than the start of a line" {
  expect slid("A | a Y", "A | a X | b Y", [0, 1, 5, 6]) == [0, 1, 2, 6]
}

test "a link never moves to a token that isn't alike" {
  expect slid("A | a B", "A | X | b B", [0, 1, 4, 5]) == [0, 1, 4, 5]
  expect slid("( a )", "( X b Y )", [0, 2, 4]) == [0, 2, 4]
}

test "sliding takes linear time, whether the gaps move or not" {
  (pattern, place) = each(("a b ;", 0), ("b a ;", 1))
  sequences = Sequences(repeated(words("a ;")), repeated(words(pattern)), [])
  var links = repeated_links([(0, each(0, 1)), (1, 2)], (2, 3))
  gaps(edit links, sequences, Keys { before: sequences.before, after: sequences.after })
  expect links == repeated_links([(0, place), (1, 2)], (2, 3))
}
