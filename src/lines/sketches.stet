// Sums up each line of one sequence in a few words, so that two lines are quick to compare.

import ../hashing { mix }
import ../sequences { Id, Sequences }
import ./boundaries { Lines }

// A sketch of more tokens than this would have nearly every bit set.
const long_line = 200

// How many of a line's equal tokens, such as its blanks, can each have a bit.
const max_repeats = 16

// Pairing lines is worth the changes that it saves, which these count in quarters. A shared token
// saves two changes, since it would be removed and added. A name that's used in two neighboring
// lines sets a bit on each side of their joint, and the two together save one, which is a break.
const shared_token_worth = 8
const shared_joint_bit_worth = 2

// These save no change that's known, so together they're worth less than one, and settle near ties.
// Being equal is the larger, since lines that only seem to match may hide a change.
const equal_line_worth = 2
const no_gap_worth = 1

// One sequence's lines, with all that their sketches need but the keys, which change in each round.
// `edges` has the start of each line, and then the end of the last.
pub type Outline {
  pub readonly edges: List<Int>,
  pub readonly size: Size,
  joints: List<Joint>,
  is_line_number: List<Bool>,
}
  claim are_edges(@edges, @size) and @edges.size == @joints.size + 1
  claim @is_line_number.size == @size

spec fn are_edges(edges: [Int], size: Int) -> Bool {
  every j, edge in edges {
    0 <= edge <= size and every i in 0..j { edges[i] <= edge }
  }
}

// How names tie a line to the one before it. `back` has a bit for each of this line's names, by how
// many lines ago it was last used. `forward` is the same for the previous line's, and their next
// use.
data Joint { back: u64 = 0, forward: u64 = 0 }

// `bits` has a bit for each key, and `form` is a hash of them. Both leave out any line number,
// which only `whole` includes.
pub type Sketch {
  bits: [u64; 4] = [0; 4],
  pub readonly form: u64 = 0,
  whole: u64 = 0,
  joint: Joint,
}

// `line_numbers` is indexed by id.
pub fn Outline.new(sequences: Sequences, ids: [Id], lines: Lines, line_numbers: [Bool]) -> Outline {
  proved require every id in ids { sequences.has_id(id) }
  proved require lines.marks.size == ids.size and line_numbers.size == sequences.tokens.size
  claim result.size == ids.size

  edges = split(sequences, ids, lines)
  Outline {
    joints: joints_of(sequences, ids, edges),
    edges,
    size: ids.size,
    is_line_number: List.filled_by(ids.size, i => {
      // The blanks that pad a number change with it.
      is_padding = i + 1 < ids.size and sequences.tokens[ids[i]].spelling().ends_with(" ")
      line_numbers[ids[i]] or (is_padding and line_numbers[ids[i + 1]])
    }),
  }
}

// A long line, or a sequence's only one, may hold many statements. So it's cut at each new name.
fn split(sequences: Sequences, ids: [Id], lines: Lines) -> List<Int> {
  proved require lines.marks.size == ids.size and every id in ids { sequences.has_id(id) }
  claim are_edges(result, ids.size) and not result.is_empty()

  whole = lines.edges(0, ids.size)
  var edges = List<Int>(), is_seen = List.filled(sequences.tokens.size, false)
  for k in 1..whole.size {
    invariant are_edges(edges, whole[k - 1])

    (start, end) = (whole[k - 1], whole[k])
    is_cut = whole.size == 2 or end - start > long_line
    for i in start..end {
      is_new = sequences.is_renamable(ids[i]) and not is_seen[ids[i]]
      if i == start or (is_cut and is_new) { edges.push(i) }
      is_seen[ids[i]] = true
    }
  }

  edges.push(ids.size)
  edges
}

// `ordinal` counts the names that come earlier in the line.
data Use { line: Size, ordinal: Int }

fn joints_of(sequences: Sequences, ids: [Id], edges: [Int]) -> List<Joint> {
  proved require every id in ids { sequences.has_id(id) }
  proved require are_edges(edges, ids.size) and not edges.is_empty()
  claim result.size == edges.size - 1

  var joints = List.filled(edges.size - 1, Joint {})
  var last_uses = List<Use?>.filled(sequences.tokens.size, none)
  for line in 0..edges.size - 1 {
    var ordinal = 0
    for id in ids[edges[line]..edges[line + 1]] {
      if not sequences.is_renamable(id) { continue }
      if last_uses[id] is some(last) and last.line < line {
        joints[line].back |= joint_bit(ordinal, line - last.line)
        joints[last.line + 1].forward |= joint_bit(last.ordinal, line - last.line)
      }

      last_uses[id] = Use { line, ordinal }
      ordinal += 1
    }
  }

  joints
}

fn joint_bit(ordinal: Int, distance: Int) -> u64 {
  u64(1) << Int(mix(mix(0, ordinal), distance) >> 58)
}

// Sketches each line, given a key for each token.
pub fn Outline.sketches(self, keys: [Int]) -> List<Sketch> {
  proved require keys.size == @size
  claim result.size == @edges.size - 1

  List.filled_by(@joints.size, line => {
    var sketch = Sketch { joint: @joints[line] }
    for i in @edges[line]..@edges[line + 1] {
      sketch.whole = mix(sketch.whole, keys[i])
      if not @is_line_number[i] { sketch.add(keys[i]) }
    }

    sketch
  })
}

fn Sketch.add(edit self, key: Int) {
  @form = mix(@form, key)
  var hash: u64 = 0
  for _ in 0..max_repeats {
    hash = mix(hash, key)
    (word, bit) = (Int(hash >> 62), u64(1) << Int((hash >> 56) & 63))
    if (@bits[word] & bit) == 0 {
      @bits[word] |= bit
      return
    }
  }
}

// A hash of how far back a line's names were last used, which no change to fixed tokens can spoil.
pub fn Sketch.distances(self) -> u64 { @joint.back }

pub fn Sketch.hash(self) -> u64 { mix(@form, @distances()) }

// What it's worth to pair two lines. Being equal counts too, since two keys can share a bit.
pub fn pair_worth(one: Sketch, other: Sketch) -> u32 {
  var shared: u32 = 0
  for i, word in one.bits { shared += bits_in_common(word, other.bits[i]) }
  shared_token_worth * shared + if one.whole == other.whole { equal_line_worth } else { 0 }
}

// What it's worth to leave no gap before two lines that are paired. A gap where their joints agree
// would part a name from its next use, and probably make a break. Any other only makes an edit.
pub fn run_bonus(one: Sketch, other: Sketch) -> u32 {
  back = bits_in_common(one.joint.back, other.joint.back)
  forward = bits_in_common(one.joint.forward, other.joint.forward)
  shared_joint_bit_worth * (back + forward) + no_gap_worth
}

fn bits_in_common(one: u64, other: u64) -> u32 { u32((one & other).count_ones()) }
