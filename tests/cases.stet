// Draws inputs for `compare` that are longer and more varied than a test's own parameters.

import random
import renamediff { Comparison, Token }

// Every generator in this folder gives what's to be compared as one of these.
pub data Case { before: List<Token>, after: List<Token>, pinned: List<Text> = [] }

pub fn Case.compare(self) -> Comparison { renamediff.compare(@before, @after, @pinned) }

// Returns a local, or a global if there's no scope. The checks that use this mustn't share the
// package's own `name_in`, or one slip would change both.
pub fn named(spelling: Str, scope: Int?) -> Token {
  if scope is some(number) { :local(spelling, number) } else { :name(spelling) }
}

// Fixed tokens and names both use these.
const odd_spellings: List<Text> = ["x", "\n", "", "X", "é", "e\u{301}"]

// Scopes use these, in any order.
const scope_numbers: List<Int> = [0, 1, -1, 7, Int.max_value(), Int.min_value()]

pub type Names = globals | with_locals

// How many different spellings of each kind there are, and how many scopes.
type Alphabet { names: Int, fixed: Int, scopes: Int }

fn Alphabet.new(edit rng: random.Rng, max_names: Int, kinds: Names) -> Alphabet {
  (names, fixed) = (1 + rng.below(max_names), rng.below(5))
  if kinds == :globals { return Alphabet { names, fixed, scopes: 0 } }

  // One number is left over, for a scope that only one sequence has.
  scopes = 1 + rng.below(scope_numbers.size - 1)
  Alphabet { names: names.ceil_div(1 + rng.below(scopes)), fixed, scopes }
}

fn spelling(number: Int) -> Text { odd_spellings.get(number) else "t{number}" }

fn Alphabet.draw(self, edit rng: random.Rng, size: Int) -> List<Token> {
  List.filled_by(size, _ => {
    number = rng.below(@names + @fixed)
    if number < @fixed {
      Token.fixed(spelling(number))
    } else {
      draw_name(edit rng, number - @fixed, @scopes)
    }
  })
}

// Returns a global, or a local of one of the first few scopes.
fn draw_name(edit rng: random.Rng, number: Int, scopes: Int) -> Token {
  place = if scopes == 0 { 0 } else { rng.below(scopes + 1) }
  if place == scopes {
    :name(spelling(number))
  } else {
    :local(spelling(number), scope_numbers[place])
  }
}

// Picks a few spellings that are in the same places in both sequences.
fn Alphabet.draw_pins(self, edit rng: random.Rng, one: [Token], other: [Token]) -> List<Text> {
  List.filled_by(rng.below(3), _ => spelling(rng.below(@names))).filter(name => {
    one.map(token => token.spelling() == name) == other.map(token => token.spelling() == name)
  })
}

// The first sequence has at most `max_size` tokens. The second is either unrelated to it, or a
// renamed and changed copy. A pin may be repeated, or be in neither sequence.
pub fn draw(seed: Int, max_size: Size, kinds: Names = :globals) -> Case {
  var rng = random.new(seed)
  alphabet = Alphabet(edit rng, 2 + max_size / 3, kinds)
  before = alphabet.draw(edit rng, rng.below(max_size + 1))
  after = if rng.below(2) == 0 {
    alphabet.draw(edit rng, rng.below(max_size + 1))
  } else {
    changed(edit rng, alphabet, renamed(edit rng, alphabet, before))
  }

  pinned =
    List.filled_by(rng.below(alphabet.names + 1), _ => spelling(rng.below(alphabet.names + 1)))
  Case { before, after, pinned }
}

// The second sequence is a renamed copy of the first, in which one name may then be replaced by any
// other. Some of the names that the renaming leaves alone are pinned.
pub fn draw_stray_use(seed: Int, max_size: Size, kinds: Names = :globals) -> Case {
  var rng = random.new(seed)
  alphabet = Alphabet(edit rng, 2 + max_size / 2, kinds)
  before = alphabet.draw(edit rng, 1 + rng.below(max_size))
  var after = renamed(edit rng, alphabet, before)
  pinned = alphabet.draw_pins(edit rng, before, after)

  at = rng.below(after.size)
  scopes = if kinds == :globals { 0 } else { alphabet.scopes + 1 }
  if after[at].is_name() {
    after[at] = draw_name(edit rng, rng.below(alphabet.names + 1), scopes)
  }

  Case { before, after, pinned }
}

// One sequence is a renamed copy of the other, with one more line. The last line may have no line
// break. Some of the names that the renaming leaves alone are pinned.
pub fn draw_one_line(seed: Int, max_size: Size, kinds: Names = :globals) -> Case {
  var rng = random.new(seed)
  alphabet = Alphabet(edit rng, 2 + max_size / 2, kinds)
  var lines = List.filled_by(1 + rng.below(2 + max_size / 3), _ => {
    alphabet.draw(edit rng, rng.below(5)).filter(token => token.spelling() != "\n")
  })

  line_break: List<Token> = [:fixed("\n")]
  ending = line_break[..rng.below(2)]
  long = lines.join(line_break) + ending
  _ = lines.remove(rng.below(lines.size))
  rest = if lines.is_empty() { List<Token>() } else { lines.join(line_break) + ending }
  short = renamed(edit rng, alphabet, rest)
  pinned = alphabet.draw_pins(edit rng, rest, short)

  if rng.below(2) == 0 {
    Case { before: short, after: long, pinned }
  } else {
    Case { before: long, after: short, pinned }
  }
}

// Shuffles some of the spellings in each scope and among the globals, and then some of the scopes.
fn renamed(edit rng: random.Rng, alphabet: Alphabet, tokens: [Token]) -> List<Token> {
  spellings = List.filled_by(alphabet.names + 1, spelling)
  globals = shuffle_some(edit rng, spellings)
  locals =
    Map.of(scope_numbers[..alphabet.scopes], scope => (scope, shuffle_some(edit rng, spellings)))
  scopes = if alphabet.scopes == 0 {
    Map<Int, Int>()
  } else {
    shuffle_some(edit rng, scope_numbers)
  }

  tokens.map(token => match token {
    :fixed(_) => token
    :name(name) => Token.name(globals[name])
    :local(name, scope) => Token.local(locals[scope][name], scopes[scope])
  })
}

// Says what each item becomes, when the first few trade places.
fn shuffle_some<T: Key + Copy + Owned>(edit rng: random.Rng, items: [T]) -> Map<T, T> {
  count = rng.below(items.size + 1)
  moved = rng.sample(items[..count], count) + items[count..]
  Map.of_pairs(List.filled_by(items.size, i => (items[i], moved[i])))
}

// Replaces or moves a few runs of tokens, which may be empty.
fn changed(edit rng: random.Rng, alphabet: Alphabet, take original: List<Token>) -> List<Token> {
  var tokens = original
  for _ in 0..rng.below(6) {
    longest = 1 + rng.below(2 + tokens.size / 3)
    start = rng.below(tokens.size + 1)
    end = min(start + rng.below(longest + 1), tokens.size)
    run = copy tokens[start..end]
    tokens.remove_range(start, end)
    (at, added) = if rng.below(4) == 0 {
      (rng.below(tokens.size + 1), run)
    } else {
      (start, alphabet.draw(edit rng, rng.below(longest + 1)))
    }

    tokens = tokens[..at] + added + tokens[at..]
  }

  tokens
}
