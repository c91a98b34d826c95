// Links between the tokens of two sequences, and what makes a list of them an alignment.

// The index of a token in the first sequence, and of the one that stands in its place in the
// second.
pub data Link { before: Int, after: Int }

// 1 to go through links in order, or -1 to go through them in reverse.
pub type Step = Int where it == 1 or it == -1

pub fn Link.plus(self, offset: Int) -> Link {
  // These limits are far beyond any index, and only rule out an overflow.
  proved require every n in [@before, @after, offset] { -(1 << 60) <= n <= 1 << 60 }

  Link { before: @before + offset, after: @after + offset }
}

// Whether the links are inside sequences of these sizes, and both of their indexes rise.
pub spec fn is_alignment(links: [Link], before_size: Int, after_size: Int) -> Bool {
  is_walk(links, before_size, after_size, 1)
}

// The same, for links that may be in reverse.
pub spec fn is_walk(links: [Link], before_size: Int, after_size: Int, step: Int) -> Bool {
  (every link in links { link.is_inside(before_size, after_size) }) and every j, later in links {
    every i in 0..j { links[i].is_behind(later, step) }
  }
}

pub spec fn rise(links: [Link]) -> Bool {
  every j, later in links {
    every i in 0..j { links[i].precedes(later) }
  }
}

// Whether the links rise, and only have tokens from `start` up to `end`.
pub spec fn rise_between(links: [Link], start: Link, end: Link) -> Bool {
  rise(links) and every link in links {
    start.before <= link.before and start.after <= link.after and link.precedes(end)
  }
}

// Whether some indexes could be one side of an alignment, in a sequence whose size is `end`.
pub spec fn rise_below(indexes: [Int], end: Int) -> Bool {
  every j, later in indexes {
    0 <= later < end and every i in 0..j { indexes[i] < later }
  }
}

pub spec fn Link.is_inside(self, before_size: Int, after_size: Int) -> Bool {
  0 <= @before < before_size and 0 <= @after < after_size
}

pub spec fn Link.is_behind(self, other: Link, step: Int) -> Bool {
  if step == 1 { @precedes(other) } else { other.precedes(self) }
}

pub spec fn Link.precedes(self, other: Link) -> Bool {
  @before < other.before and @after < other.after
}

// Whether each link is the next one's neighbor in both sequences.
pub spec fn is_run(links: [Link], step: Int) -> Bool {
  every i, link in links { link.is_steps_from(links[0], i, step) }
}

pub spec fn Link.is_steps_from(self, origin: Link, count: Int, step: Int) -> Bool {
  offset = if step == 1 { count } else { -count }
  @before == origin.before + offset and @after == origin.after + offset
}

// Whether this is the place just outside both sequences, where a walk in that direction starts.
pub spec fn Link.is_edge(self, before_size: Int, after_size: Int, step: Int) -> Bool {
  if step == 1 {
    @before == -1 and @after == -1
  } else {
    @before == before_size and @after == after_size
  }
}
