import ./evidence { Vote }
import ./link { Link }
import ./sequences { Id, Sequences }
import ./token { Token, name_in }

// Splits a text at its spaces. A word that starts with a lower-case letter is a name, and `x/1` is
// the local `x` of scope 1.
pub fn words(text: Str) -> List<Token> {
  text.words().map(word => {
    (spelling, scope) = word.cut('/')
    if word[0] is 'a'..='z' { name_in(spelling, scope?.to_int()) } else { Token.fixed(word) }
  })
}

// There are so few of these that generated sequences often share some.
pub type Letter = a | b | c | d | e
pub type Symbol = name(Letter) | plus | fixed_a

pub fn tokens_of(symbols: [Symbol]) -> List<Token> {
  symbols.map(symbol => match symbol {
    :name(letter) => Token.name(letter.name)
    :plus => Token.fixed("+")
    :fixed_a => Token.fixed("a")
  })
}

// Splits two texts into `words`, of which `pin` is pinned.
pub fn sequences_of(before: Str, after: Str) -> Sequences {
  Sequences(words(before), words(after), ["pin"])
}

// The votes of an alignment that links each token to the one at the same index.
pub fn votes_in(sequences: Sequences) -> List<Vote> {
  evidence.gather(sequences, List.filled_by(sequences.before.size, i => Link {
    before: i,
    after: i,
  }))
}

pub fn spelled_pair(sequences: Sequences, from: Id, to: Id) -> Text {
  "{sequences.tokens[from].spelling()}>{sequences.tokens[to].spelling()}"
}

pub fn links_of(pairs: [(Int, Int)]) -> List<Link> {
  pairs.map(((before, after)) => Link { before, after })
}

// A pass that reads its links from the start again at each of this many runs, or gaps, goes far
// past a test's limit on work. So a test that uses this mustn't lift that limit.
// With 200,000, a pass that only copied the links could still finish.
pub const many_runs = 1_000_000

// That many copies of some links, each of which is `stride` further on.
pub fn repeated_links(pairs: [(Int, Int)], stride: (Int, Int)) -> List<Link> {
  List.filled_by(many_runs * pairs.size, i => {
    (pair, earlier) = (pairs[i % pairs.size], i / pairs.size)
    Link { before: pair.0 + earlier * stride.0, after: pair.1 + earlier * stride.1 }
  })
}

pub fn repeated<T: Copy>(items: [T]) -> List<T> {
  List.filled_by(many_runs * items.size, i => items[i % items.size])
}
