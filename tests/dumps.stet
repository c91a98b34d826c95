// Imitates two of gcc's dumps, for a function that gains statements at its start.

import random
import ./additions { Addition }

// A statement is `x = ((x A y) B (y C z)) D x` if it's long, and otherwise `y = (y A z) B x`.
data Statement { is_long: Bool, operators: List<Char> }

fn draw_statements(seed: Int, count: Size) -> List<Statement> {
  var rng = random.new(seed)
  List.filled_by(count, _ => Statement {
    is_long: rng.below(2) == 0,
    operators: List.filled_by(4, _ => Char("+-*^"[rng.below(4)])),
  })
}

pub type Format = source_lines | numbered_instructions

// An answer only has to be close, since near the start a break can be shorter than the true
// changes.
pub fn check(format: Format, draws: Size, kept: Size, added: Size) {
  additions.check(format.name, draws, seed => generate(seed, format, kept, added), :close)
}

fn generate(seed: Int, format: Format, kept: Size, added: Size) -> Addition {
  statements = draw_statements(seed, added + kept)
  (before, after) = (dump(statements[added..], format), dump(statements, format))
  Addition(before.text, after.text, before.numbered_lines)
}

// gcc counts the temporaries of the source, and then its own registers.
type Dump { text: Text = "", numbered_lines: Int = 0, temporary: Int = 0, register: Int }

fn dump(statements: [Statement], format: Format) -> Dump {
  var output = Dump { register: statements.sum(each => if each.is_long { 3 } else { 1 }) }
  for i, statement in statements {
    match format {
      :source_lines => output.add_gimple(statement, i + 2)
      :numbered_instructions => output.add_rtl(statement)
    }

    output.temporary += if statement.is_long { 3 } else { 1 }
  }

  output
}

fn Dump.add_gimple(edit self, statement: Statement, source_line: Int) {
  (t, op) = (copy @temporary, statement.operators)
  lines: List<(Int, Text)> = if statement.is_long {
    [
      (11, "%{t + 1} = x {op[0]} y"),
      (21, "%{t + 2} = y {op[2]} z"),
      (16, "%{t + 3} = %{t + 1} {op[1]} %{t + 2}"),
      (5, "x = x {op[3]} %{t + 3}"),
    ]
  } else {
    [(10, "%{t + 1} = y {op[0]} z"), (5, "y = x {op[1]} %{t + 1}")]
  }

  for (column, line) in lines { @text.add("  [g.c:{source_line}:{column}] {line};\n") }
  @numbered_lines += lines.size
}

const x = "[%0:DI-0x4]"
const y = "[%0:DI-0x8]"
const z = "[%0:DI-0xc]"

fn Dump.add_rtl(edit self, statement: Statement) {
  (t, op) = (copy @temporary, statement.operators)
  if statement.is_long {
    @combine(t + 1, x, op[0], y)
    @combine(t + 2, y, op[2], z)
    @operate("%{t + 3}:SI=%{t + 1}:SI{op[1]}%{t + 2}:SI")
    @operate("{x}={x}{op[3]}%{t + 3}:SI")
  } else {
    @combine(t + 1, y, op[0], z)
    @register += 1
    @operate("%{@register}:SI=%{t + 1}:SI{op[1]}{x}")
    @instruct("{y}=%{@register}:SI")
  }
}

fn Dump.combine(edit self, temporary: Int, left: Str, operator: Char, right: Str) {
  for operand in [left, right] {
    @register += 1
    @instruct("%{@register}:SI={operand}")
  }

  @operate("%{temporary}:SI=%{@register - 1}:SI{operator}%{@register}:SI")
  @text.add("      REG_EQUAL {left}{operator}{right}\n")
}

fn Dump.operate(edit self, assignment: Str) { @instruct("\{{assignment};clobber flags:CC;}") }

fn Dump.instruct(edit self, instruction: Str) {
  @numbered_lines += 1
  @text.add("{"{@numbered_lines}".pad_start(5)}: {instruction}\n")
}
