// Draws inputs for `compare` that are longer and more varied than a test's own parameters.

import random
import renamediff { Token }

pub data Case { before: List<Token>, after: List<Token>, pinned: List<Text> }

// Fixed tokens and names both use these.
const odd_spellings: List<Text> = ["x", "\n", "", "X", "é", "e\u{301}"]

// How many different tokens of each kind there are.
type Alphabet { names: Int, fixed: Int }

fn spelling(number: Int) -> Text { odd_spellings.get(number) else "t{number}" }

fn Alphabet.draw(self, edit rng: random.Rng, size: Int) -> List<Token> {
  List.filled_by(size, _ => {
    number = rng.below(@names + @fixed)
    if number < @fixed { Token.fixed(spelling(number)) } else { :name(spelling(number - @fixed)) }
  })
}

// The first sequence has at most `max_size` tokens. The second is either unrelated to it, or a
// renamed and changed copy. A pin may be repeated, or be in neither sequence.
pub fn draw(seed: Int, max_size: Size) -> Case {
  var rng = random.new(seed)
  alphabet = Alphabet { names: 1 + rng.below(2 + max_size / 3), fixed: rng.below(5) }
  before = alphabet.draw(edit rng, rng.below(max_size + 1))
  after = if rng.below(2) == 0 {
    alphabet.draw(edit rng, rng.below(max_size + 1))
  } else {
    changed(edit rng, alphabet, renamed(edit rng, alphabet, before))
  }

  pinned =
    List.filled_by(rng.below(alphabet.names + 1), _ => spelling(rng.below(alphabet.names + 1)))
  Case { before, after, pinned }
}

// The second sequence is a renamed copy of the first, in which one name may then be replaced by any
// other. Some of the names that the renaming leaves alone are pinned.
pub fn draw_stray_use(seed: Int, max_size: Size) -> Case {
  var rng = random.new(seed)
  alphabet = Alphabet { names: 1 + rng.below(2 + max_size / 2), fixed: rng.below(5) }
  before = alphabet.draw(edit rng, 1 + rng.below(max_size))
  var after = renamed(edit rng, alphabet, before)
  pinned = List
    .filled_by(rng.below(3), _ => spelling(rng.below(alphabet.names)))
    .filter(name => { before.find(:name(name)) == after.find(:name(name)) })

  at = rng.below(after.size)
  if after[at] is :name(_) { after[at] = :name(spelling(rng.below(alphabet.names + 1))) }
  Case { before, after, pinned }
}

// One sequence is a renamed copy of the other, with one more line. The last line may have no line
// break. Some of the names that the renaming leaves alone are pinned.
pub fn draw_one_line(seed: Int, max_size: Size) -> Case {
  var rng = random.new(seed)
  alphabet = Alphabet { names: 1 + rng.below(2 + max_size / 2), fixed: rng.below(5) }
  var lines = List.filled_by(1 + rng.below(2 + max_size / 3), _ => {
    alphabet.draw(edit rng, rng.below(5)).filter(token => token.spelling() != "\n")
  })

  line_break: List<Token> = [:fixed("\n")]
  ending = line_break[..rng.below(2)]
  long = lines.join(line_break) + ending
  _ = lines.remove(rng.below(lines.size))
  rest = if lines.is_empty() { List<Token>() } else { lines.join(line_break) + ending }
  short = renamed(edit rng, alphabet, rest)
  pinned = List
    .filled_by(rng.below(3), _ => spelling(rng.below(alphabet.names)))
    .filter(name => { rest.find(:name(name)) == short.find(:name(name)) })

  if rng.below(2) == 0 {
    Case { before: short, after: long, pinned }
  } else {
    Case { before: long, after: short, pinned }
  }
}

// Shuffles the spellings of some names, and leaves the rest.
fn renamed(edit rng: random.Rng, alphabet: Alphabet, tokens: [Token]) -> List<Token> {
  count = rng.below(alphabet.names + 2)
  from = List.filled_by(count, number => Token.name(spelling(number)))
  to = rng.sample(from, count)
  tokens.map(token => if from.find(token) is some(i) { to[i] } else { token })
}

// Replaces or moves a few runs of tokens, which may be empty.
fn changed(edit rng: random.Rng, alphabet: Alphabet, take original: List<Token>) -> List<Token> {
  var tokens = original
  for _ in 0..rng.below(6) {
    longest = 1 + rng.below(2 + tokens.size / 3)
    start = rng.below(tokens.size + 1)
    end = min(start + rng.below(longest + 1), tokens.size)
    run = copy tokens[start..end]
    tokens.remove_range(start, end)
    (at, added) = if rng.below(4) == 0 {
      (rng.below(tokens.size + 1), run)
    } else {
      (start, alphabet.draw(edit rng, rng.below(longest + 1)))
    }

    tokens = tokens[..at] + added + tokens[at..]
  }

  tokens
}
