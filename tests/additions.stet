// Generates listings to which things were only added, so that any break is a false one.

import random
import renamediff { Comparison }
import ./cases { Case }
import ./instructions { Instruction, has_result }
import ./texts { listing, scoped_listing, text_of }

// `case` goes from the shorter listing to the longer, and its names are globals. `changes` counts
// the tokens that were added, and two for each line number that changed. `needs_locals` is true if
// the numbering starts again in each function.
pub data Addition { case: Case, changes: Int, needs_locals: Bool = false }

// The ways to compare an addition's two listings.
pub table Way      | is_removal: Bool | has_locals: Bool {
  adding_globals   | false            | false
  removing_globals | true             | false
  adding_locals    | false            | true
  removing_locals  | true             | true
}

pub fn Addition.new(before: Str, after: Str, renumbered_lines: Int = 0) -> Addition {
  case = Case { before: listing(before), after: listing(after) }
  changes = case.after.size - case.before.size + 2 * renumbered_lines
  Addition { case, changes }
}

fn Addition.texts(self) -> (Text, Text) { (text_of(@case.before), text_of(@case.after)) }

fn Addition.case_for(self, way: Way) -> Case {
  var case = if way.has_locals {
    (before, after) = @texts()
    Case { before: scoped_listing(before), after: scoped_listing(after) }
  } else {
    @case
  }

  if way.is_removal { swap(edit case.before, edit case.after) }
  case
}

pub fn Addition.compare(self, way: Way, pinned: [Text] = []) -> Comparison {
  Case { ..@case_for(way), pinned }.compare()
}

// Counts the tokens that are removed or added. A break counts once, and a torn edit adds nothing.
pub fn changes_in(comparison: Comparison) -> Int {
  comparison.edits.sum(change => change.removed.size + change.added.size) - comparison.breaks.size
}

pub data FalseChanges { title: Text, seed: Int, way: Way, excess: Int, breaks: Int }

// How many more changes than were made an answer may have, and whether some may be breaks.
pub table Standard | excess_percent: Int | allows_breaks: Bool {
  exact            | 0                   | false
  close            | 5                   | true
}

// Compares each draw in every way, and fails at the first answer that misses the standard.
pub fn check(title: Str, draws: Size, draw: fn(Int) -> Addition, standard: Standard = :exact) {
  start = Clock.monotonic()
  for seed in 0..draws {
    addition = draw(seed)
    for way in Way.all {
      if addition.needs_locals and not way.has_locals { continue }

      comparison = addition.compare(way)
      (excess, breaks) = (changes_in(comparison) - addition.changes, comparison.breaks.size)
      is_too_long = 100 * excess > standard.excess_percent * addition.changes
      if is_too_long or (breaks > 0 and not standard.allows_breaks) {
        fail FalseChanges { title, seed, way, excess, breaks }
      }
    }
  }

  Console.print("{title}: {draws.with_noun("draw")}, {Clock.monotonic() - start}")
}

// A line such as `%7 = add %5, %1`, whose operands are `near` and `far` lines back.
data Line { operation: Text, near: Int = 1, far: Int = 1 }

// No operand reaches back past the first line of its body.
type Body = List<Line>

fn draw_body(edit rng: random.Rng, size: Size) -> Body {
  List.filled_by(size, _ => Line {
    operation: draw_word(edit rng, "add mul sub xor"),
    near: 1 + rng.below(5),
    far: 1 + rng.below(30),
  })
}

// Numbers the names from the top.
fn spell_bodies(bodies: [Body]) -> Text {
  var text = "", first = 1
  for body in bodies {
    for i, line in body {
      (near, far) = (first + max(i - line.near, 0), first + max(i - line.far, 0))
      text.add("%{first + i} = {line.operation} %{near}, %{far}\n")
    }

    first += body.size
  }

  text
}

// Copies of two bodies, in a drawn order. `extra` more of each are put first, one line in the
// middle and one at the end.
pub fn among_copies(seed: Int, copies: Size = 50, extra: Size = 1) -> Addition {
  var rng = random.new(seed)
  bodies = List.filled_by(2, _ => draw_body(edit rng, 100))
  kept = List.filled_by(copies, _ => bodies[rng.below(2)])
  first = List.filled_by(2 * extra, i => bodies[i % 2])
  line: List<Body> = [[Line { operation: "div" }]]
  Addition(
    spell_bodies(kept),
    spell_bodies(first + kept[..copies / 2] + line + kept[copies / 2..] + line),
  )
}

// Copies of three bodies, with `added` more put in at drawn places.
pub fn more_copies(seed: Int, copies: Size, added: Size, lines: Size) -> Addition {
  var rng = random.new(seed)
  bodies = List.filled_by(3, _ => draw_body(edit rng, lines))
  before = List.filled_by(copies, _ => bodies[rng.below(3)])
  var after = copy before
  for _ in 0..added {
    after.insert(rng.below(after.size + 1), bodies[rng.below(3)])
  }

  Addition(spell_bodies(before), spell_bodies(after))
}

// Each line negates the one before. A call is added after one in every `period`.
pub fn among_negations(lines: Size, period: Size) -> Addition {
  var before = "", after = "", latest = 0
  for line in 1..=lines {
    number = line + (line - 1) / period
    before.add("%{line} = neg %{line - 1}\n")
    after.add("%{number} = neg %{latest}\n")
    if line % period == 0 { after.add("%{number + 1} = call puts\n") }
    latest = number
  }

  Addition(before, after)
}

// The forms of a statement's instructions. Each use is of the latest result.
type Statement = List<Text>

fn draw_statement(edit rng: random.Rng) -> Statement {
  load: Statement = ["R = load {draw_word(edit rng, "a b")}"]
  steps = List.filled_by(rng.below(3), _ => "R = {draw_word(edit rng, "neg abs")} U")
  load + steps + ["{draw_word(edit rng, "print test store")} U"]
}

fn draw_word(edit rng: random.Rng, words: Str) -> Text {
  choices = words.words().list()
  choices[rng.below(choices.size)]
}

fn spell_statements(statements: [Statement]) -> Text {
  var text = "", latest = 0
  for statement in statements {
    for form in statement {
      text.add("{Instruction(form, latest + 1, _ => latest).spelled()}\n")
      if has_result(form) { latest += 1 }
    }
  }

  text
}

// Drawn statements, with more put in at drawn places.
pub fn among_statements(seed: Int, kept: Size = 6, added: Size = 2) -> Addition {
  var rng = random.new(seed)
  before = List.filled_by(kept, _ => draw_statement(edit rng))
  var after = copy before
  for _ in 0..added {
    after.insert(rng.below(after.size + 1), draw_statement(edit rng))
  }

  Addition(spell_statements(before), spell_statements(after))
}

// Functions that each number their names afresh. Every other one gains a statement.
pub fn among_functions(seed: Int, functions: Size) -> Addition {
  var before = "", after = ""
  for i in 0..functions {
    (short, long) = among_statements(seed * functions + i, kept: 3, added: i % 2).texts()
    before.add("fn f{i}\n{short}")
    after.add("fn f{i}\n{long}")
  }

  Addition { ..Addition(before, after), needs_locals: true }
}

// A drawn body, with one of `block` lines put first.
pub fn block_first(seed: Int, lines: Size, block: Size) -> Addition {
  var rng = random.new(seed)
  kept = draw_body(edit rng, lines)
  Addition(spell_bodies([kept]), spell_bodies([draw_body(edit rng, block), kept]))
}

// Puts `flag` at the end of one old line in every `period`. Any added lines have to come first. `N`
// in the flag stands for the line's number.
pub fn Addition.flagged(self, period: Size, flag: Str = " nsw") -> Addition {
  (before, unflagged) = @texts()
  lines = unflagged.lines()
  block = lines.size - before.lines().size
  var after = ""
  for i, line in lines {
    after.add(line)
    if i >= block and (i + 1 - block) % period == 0 { after.add(flag.replace("N", "{i + 1}")) }
    after.add("\n")
  }

  Addition(before, after)
}

pub fn Addition.on_one_line(self) -> Addition {
  (before, after) = @texts()
  Addition { ..self, case: Addition(before.replace("\n", ";"), after.replace("\n", ";")).case }
}

// Gives each line its number, which stands at `N` in the form. The line itself stands at `L`. The
// first line has to be an added one, so that every number changes.
pub fn Addition.numbered(self, form: Str = "N: L") -> Addition {
  (before, after) = @texts()
  Addition(with_numbers(before, form), with_numbers(after, form), before.lines().size)
}

fn with_numbers(text: Str, form: Str) -> Text {
  var output = ""
  for i, line in text.lines() {
    output.add("{form.replace("N", "{i + 1}").replace("L", line)}\n")
  }

  output
}

// A drawn body, with one of `block` lines put first. About one old line in `period` is followed by
// an added one, which looks like the others and uses their names.
pub fn among_lines(seed: Int, lines: Size, block: Size, period: Size) -> Addition {
  var rng = random.new(seed), body = Body(), places = List<Int>()
  kept = draw_body(edit rng, lines)
  for i, line in kept {
    places.push(body.size)
    for each in [line] + draw_body(edit rng, if rng.below(period) == 0 { 1 } else { 0 }) {
      (near, far) = (places[max(i - each.near, 0)], places[max(i - each.far, 0)])
      body.push(Line { ..each, near: body.size - near, far: body.size - far })
    }
  }

  Addition(spell_bodies([kept]), spell_bodies([draw_body(edit rng, block), body]))
}
