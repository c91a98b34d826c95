// Where lines start, and which runs of tokens tear one.

import ./token { Token }

// Whether a token starts with a line break, and whether it ends with one.
pub data Mark { starts_break: Bool, ends_line: Bool }

// A mark for each token of a sequence.
pub data Lines { marks: List<Mark> }

pub fn Lines.new(tokens: [Token]) -> Lines {
  Lines { marks: List.filled_by(tokens.size, i => mark(tokens[i].spelling(), tokens[i + 1..])) }
}

fn mark(spelling: Str, later: [Token]) -> Mark {
  // `tokenize` makes two tokens of CR LF.
  is_split = spelling == "\r" and later.first() is some(next) and next.spelling().starts_with("\n")
  Mark {
    starts_break: spelling.starts_with("\n") or spelling.starts_with("\r\n") or is_split,
    ends_line: spelling.ends_with("\n"),
  }
}

pub fn Lines.start_at(self, index: Int) -> Bool {
  proved require 0 <= index <= @marks.size

  index == 0 or @marks[index - 1].ends_line
}

// Returns the start of the line that `index` is in, unless that's before `limit`.
pub fn Lines.last_start(self, limit: Int, index: Int) -> Int {
  proved require 0 <= limit <= index <= @marks.size
  claim limit <= result <= index

  var start = index
  while start > limit and not @start_at(start) { start -= 1 }
  start
}

// Whether a run starts in the middle of a line and goes on into the next.
pub fn Lines.are_torn_by(self, start: Int, end: Int) -> Bool {
  proved require 0 <= start <= end <= @marks.size

  start < end
    and not @is_clean_start(start, end)
    and @marks[start..end - 1].any(mark => mark.ends_line)
}

// Whether a run is one or more whole lines.
pub fn Lines.are_whole(self, start: Int, end: Int) -> Bool {
  proved require 0 <= start < end <= @marks.size

  @is_clean_start(start, end) and (end == @marks.size or @start_at(end))
}

// Whether a run starts where added lines would. If the last line has no line break, those that are
// added after it have to start with one.
fn Lines.is_clean_start(self, start: Int, end: Int) -> Bool {
  proved require 0 <= start < @marks.size

  @start_at(start) or (@marks[start].starts_break and end == @marks.size)
}

// Returns both ends of a run, and the start of each line between them. An empty run has one edge.
pub fn Lines.edges(self, start: Int, end: Int) -> List<Int> {
  proved require 0 <= start <= end <= @marks.size
  claim every j, edge in result {
    start <= edge <= end and every i in 0..j { result[i] < edge }
  }

  var edges = List<Int>()
  for index in start..end + 1 {
    if index == start or index == end or @start_at(index) { edges.push(index) }
  }

  edges
}
