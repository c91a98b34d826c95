// Generates two versions of a file of functions that look alike, and that each number their
// temporaries afresh. It knows which function became which, and compares those one at a time.

import random
import renamediff { Token }
import ./cases { Case }
import ./instructions { Instruction }
import ./measure { distance_of }
import ./texts { scoped_listing }

// How a function is named: by a fixed word, by a global, by a global that counts the functions
// before it, or not at all.
pub type Naming = fixed | global | numbered | nameless

// Which functions only one version has. If there are both kinds, they can pass for each other.
pub type Extras = neither | added | removed | both

pub data Recipe {
  functions: Size,
  // This many of every hundred are changed, added or removed.
  percent: Size = 10,
  extras: Extras = :both,
  naming: Naming = :fixed,
  max_lines: Size = 12,
  // Each function starts as a copy of one of this many.
  templates: Size = 1000,
  // How many functions in a row are added or removed.
  block_size: Size = 1,
}

const forms: List<Text> = [
  "R = load x", "R = load y", "R = neg U", "R = add U, U", "print U", "store U, x",
]

data Function { id: Int, lines: List<Instruction> }

// Also returns the total distance for the right functions, compared one at a time.
pub fn generate(recipe: Recipe, seed: Int) -> (Case, Int) {
  var rng = random.new(seed), files = [List<Function>(), List<Function>()], distance = 0, id = 0
  templates = List.filled_by(recipe.templates, _ => rng.below(1 << 30))
  for _ in 0..recipe.functions {
    is_touched = rng.below(100) < recipe.percent
    if is_touched and recipe.extras != :neither and rng.below(2) == 0 {
      side = if recipe.extras == :both {
        rng.below(2)
      } else if recipe.extras == :added {
        1
      } else {
        0
      }

      for _ in 0..recipe.block_size {
        id += 1
        extra = Function { id, lines: draw_body(templates[rng.below(templates.size)], recipe) }
        distance += alone(extra, recipe).size
        files[side].push(extra)
      }

      continue
    }

    id += 1
    original = Function { id, lines: draw_body(templates[rng.below(templates.size)], recipe) }
    var versions = [original, original]
    if is_touched {
      for _ in 0..=rng.below(2) { change(edit rng, edit versions[rng.below(2)].lines) }
      case = Case { before: alone(versions[0], recipe), after: alone(versions[1], recipe) }
      distance += distance_of(case, case.compare())
    }

    for side in 0..2 { files[side].push(versions[side]) }
  }

  (Case { before: tokens_of(files[0], recipe), after: tokens_of(files[1], recipe) }, distance)
}

fn draw_body(template: Int, recipe: Recipe) -> List<Instruction> {
  var rng = random.new(template), lines = List<Instruction>()
  for value in 1..=1 + rng.below(recipe.max_lines) { lines.push(draw_line(edit rng, lines, value)) }

  lines
}

// A use is of the function's argument, which is the value 0, or of a value in an earlier line.
fn draw_line(edit rng: random.Rng, earlier: [Instruction], value: Int) -> Instruction {
  usable = [0] + earlier.last_items(4).map(line => line.values[0])
  Instruction(forms[rng.below(forms.size)], value, _ => usable[rng.below(usable.size)])
}

// Adds a line, or makes the last name in one the function's argument.
fn change(edit rng: random.Rng, edit lines: List<Instruction>) {
  if rng.below(4) == 0 {
    edit values = lines[rng.below(lines.size)].values
    values[values.size - 1] = 0
  } else {
    at = rng.below(lines.size + 1)
    lines.insert(at, draw_line(edit rng, lines[..at], lines.size + 1))
  }
}

fn alone(function: Function, recipe: Recipe) -> List<Token> { tokens_of([function], recipe) }

fn tokens_of(file: [Function], recipe: Recipe) -> List<Token> {
  var text = ""
  for position, function in file {
    text.add(match recipe.naming {
      :fixed => "fn f{function.id}\n"
      :global => "fn @f{function.id}\n"
      :numbered => "fn @{position}\n"
      :nameless => "fn \n"
    })

    var numbers = Map.of_pairs([(0, 0)])
    for line in function.lines {
      values = line.values.map(value => numbers.get_or_insert(value, numbers.size))
      text.add("{Instruction { ..line, values }.spelled()}\n")
    }
  }

  scoped_listing(text)
}
