// Where lines start, and which runs of tokens tear one.

import ../token { Token }

// Whether a token starts with a line break, and whether it ends with one.
pub data Mark { starts_break: Bool, ends_line: Bool }

// A mark for each token of a sequence.
pub data Lines { marks: List<Mark> }

pub fn Lines.new(tokens: [Token]) -> Lines {
  claim result.describe(tokens)

  Lines {
    marks: List.filled_by(tokens.size, i => Mark {
      starts_break: starts_break(tokens, i),
      ends_line: ends_line(tokens[i]),
    }),
  }
}

fn ends_line(token: Token) -> Bool { token.spelling().ends_with("\n") }

fn starts_break(tokens: [Token], index: Int) -> Bool {
  token = tokens.get(index) else return false

  // `tokenize` makes two tokens of CR LF.
  if token.spelling() == "\r" {
    return tokens.get(index + 1) is some(next) and next.spelling().starts_with("\n")
  }

  token.spelling().starts_with("\n") or token.spelling().starts_with("\r\n")
}

pub fn Lines.start_at(self, index: Int) -> Bool {
  proved require 0 <= index <= @marks.size

  index == 0 or @marks[index - 1].ends_line
}

// Returns the start of the line that `index` is in, unless that's before `limit`.
pub fn Lines.last_start(self, limit: Int, index: Int) -> Int {
  proved require 0 <= limit <= index <= @marks.size
  claim limit <= result <= index

  var start = index
  while start > limit and not @start_at(start) { start -= 1 }
  start
}

// Whether a run starts in the middle of a line and goes on into the next.
pub fn Lines.are_torn_by(self, start: Int, end: Int) -> Bool {
  proved require 0 <= start <= end <= @marks.size

  start < end
    and not @is_clean_start(start, end)
    and @marks[start..end - 1].any(mark => mark.ends_line)
}

// Whether a run is one or more whole lines.
pub fn Lines.are_whole(self, start: Int, end: Int) -> Bool {
  proved require 0 <= start < end <= @marks.size

  @is_clean_start(start, end) and (end == @marks.size or @start_at(end))
}

// Whether a run starts where added lines would. If the last line has no line break, those that are
// added after it have to start with one.
fn Lines.is_clean_start(self, start: Int, end: Int) -> Bool {
  proved require 0 <= start < @marks.size

  @start_at(start) or (@marks[start].starts_break and end == @marks.size)
}

// Returns both ends of a run, and the start of each line between them. An empty run has one edge.
pub fn Lines.edges(self, start: Int, end: Int) -> List<Int> {
  proved require 0 <= start <= end <= @marks.size
  claim not result.is_empty()
  claim every j, edge in result {
    start <= edge <= end and every i in 0..j { result[i] < edge }
  }

  var edges = List<Int>()
  for index in start..end + 1 {
    if index == start or index == end or @start_at(index) { edges.push(index) }
  }

  edges
}

pub spec fn Lines.describe(self, tokens: [Token]) -> Bool {
  @marks.size == tokens.size and every i, mark in @marks {
    mark.ends_line == ends_line(tokens[i]) and mark.starts_break == starts_break(tokens, i)
  }
}

spec fn is_line_start(tokens: [Token], index: Int) -> Bool {
  index == 0 or (0 < index <= tokens.size and ends_line(tokens[index - 1]))
}

// These two say in README.md's words what the claims mean by torn and whole.
pub spec fn is_torn_run(tokens: [Token], start: Int, end: Int) -> Bool {
  not is_line_start(tokens, start)
    and (any i in start + 1..end { is_line_start(tokens, i) })
    and not (0 <= start < end == tokens.size and starts_break(tokens, start))
}

pub spec fn is_whole_run(tokens: [Token], start: Int, end: Int) -> Bool {
  0 <= start < end <= tokens.size
    and if end == tokens.size {
      is_line_start(tokens, start) or starts_break(tokens, start)
    } else {
      is_line_start(tokens, start) and is_line_start(tokens, end)
    }
}
