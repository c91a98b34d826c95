// What the search aligns in place of the tokens. Each kind of key lets other names match.

import ./link { Link }
import ./pairing { Pairing }
import ./sequences { Sequences }
import ./shapes

// A key for each token of the two sequences.
pub data Keys { before: List<Int>, after: List<Int> }

pub spec fn Keys.cover(self, sequences: Sequences) -> Bool {
  @before.size == sequences.before.size and @after.size == sequences.after.size
}

// A name matches one with the same spelling, whatever their scope numbers are.
pub fn Keys.by_spelling(sequences: Sequences) -> Keys {
  claim result.cover(sequences)

  Keys {
    before: sequences.before.map(id => sequences.spelling(id)),
    after: sequences.after.map(id => sequences.spelling(id)),
  }
}

// A name matches any that it could be renamed to, if the two agree in that detail.
pub fn Keys.by_shape(sequences: Sequences, detail: shapes.Detail) -> Keys {
  claim result.cover(sequences)

  Keys {
    before: shapes.describe(sequences, sequences.before, detail),
    after: shapes.describe(sequences, sequences.after, detail),
  }
}

// A name that the guide pairs matches only its counterpart, and the others match by their shapes.
pub fn Keys.by_pairing(sequences: Sequences, guide: Pairing) -> Keys {
  proved require guide.is_about(sequences)
  claim result.cover(sequences)

  before = sequences.before.map(id => guide.new_of[id] else sequences.shape(id))
  after = sequences.after.map(id => if guide.old_of[id] is none { sequences.shape(id) } else { id })
  Keys { before, after }
}

pub fn Keys.match_at(self, link: Link) -> Bool {
  proved require link.is_inside(@before.size, @after.size)

  @before[link.before] == @after[link.after]
}
