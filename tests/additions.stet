// Generates listings to which things were only added, so that any break is a false one.

import random
import renamediff { Comparison, Token }
import ./listings

// `changes` counts the tokens that were added, and two for each line number that changed.
pub data Addition { before: Text, after: Text, changes: Int }

// The ways to compare an addition's two listings.
pub table Way      | is_removal: Bool | has_locals: Bool {
  adding_globals   | false            | false
  removing_globals | true             | false
  adding_locals    | false            | true
  removing_locals  | true             | true
}

pub fn Addition.new(take before: Text, take after: Text) -> Addition {
  changes = listings.tokens(after).size - listings.tokens(before).size
  Addition { before, after, changes }
}

pub fn Addition.tokens(self, way: Way) -> (List<Token>, List<Token>) {
  (short, long) = (tokens_of(@before, way), tokens_of(@after, way))
  if way.is_removal { (long, short) } else { (short, long) }
}

fn tokens_of(text: Str, way: Way) -> List<Token> {
  if way.has_locals { listings.scoped_tokens(text) } else { listings.tokens(text) }
}

pub fn Addition.compare(self, way: Way, pinned: [Text] = []) -> Comparison {
  (before, after) = @tokens(way)
  renamediff.compare(before, after, pinned)
}

// A line such as `%7 = add %5, %1`, whose operands are `near` and `far` lines back.
data Line { operation: Text, near: Int = 1, far: Int = 1 }

// No operand reaches back past the first line of its body.
type Body = List<Line>

const operations: List<Text> = ["add", "mul", "sub", "xor"]

fn draw_body(edit rng: random.Rng, size: Size) -> Body {
  List.filled_by(size, _ => Line {
    operation: operations[rng.below(operations.size)],
    near: 1 + rng.below(5),
    far: 1 + rng.below(30),
  })
}

// Numbers the names from the top.
fn listing(bodies: [Body]) -> Text {
  var text = "", first = 1
  for body in bodies {
    for i, line in body {
      (near, far) = (first + max(i - line.near, 0), first + max(i - line.far, 0))
      text.add("%{first + i} = {line.operation} %{near}, %{far}\n")
    }

    first += body.size
  }

  text
}

// Copies of two bodies, in a drawn order. `extra` more of each are put first, one line in the
// middle and one at the end.
pub fn among_copies(seed: Int, copies: Size = 50, extra: Size = 1, lines: Size = 100) -> Addition {
  var rng = random.new(seed)
  bodies = List.filled_by(2, _ => draw_body(edit rng, lines))
  kept = List.filled_by(copies, _ => bodies[rng.below(2)])
  first = List.filled_by(2 * extra, i => bodies[i % 2])
  line: List<Body> = [[Line { operation: "div" }]]
  Addition(listing(kept), listing(first + kept[..copies / 2] + line + kept[copies / 2..] + line))
}
