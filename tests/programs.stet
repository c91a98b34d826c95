// Generates two versions of a program with numbered temporaries. The changes between them are
// known, so a comparison can be measured against those.

import random
import renamediff { Token }
import ./cases { Case }

pub data Recipe {
  lines: Size,
  // How many times a block of lines is added or removed, or an operand is replaced.
  changes: Size,
  block_size: Size = 1,
  // With just one operation, every line has the same shape.
  operations: Size = 8,
  // An operand is one of this many latest values.
  reach: Size = 6,
  // The first few temporaries are inputs, which are pinned, and which any line may use.
  inputs: Size = 0,
}

// `numbers` has the number of the temporary that holds each value.
type Listing { tokens: List<Token> = [], numbers: Map<Int, Int> = Map() }

fn Listing.add_line(edit self, value: Int, operation: Int, operands: [Int]) {
  @add_value(value)
  @tokens.extend([:fixed("="), :fixed("op{operation}")])
  for operand in operands { @add_value(operand) }
  @tokens.push(:fixed("\n"))
}

fn Listing.add_value(edit self, value: Int) {
  @tokens.push(:name("t{@numbers.get_or_insert(value, @numbers.size)}"))
}

// Also returns how many tokens were removed, added or replaced.
pub fn generate(recipe: Recipe, seed: Int) -> (Case, Int) {
  var rng = random.new(seed), listings = [Listing {}, Listing {}], distance = 0
  changed_lines = Set.of(rng.sample(List.filled_by(recipe.lines, i => i + 1), recipe.changes))

  for edit listing in listings {
    for i in 0..recipe.inputs { listing.numbers[input_value(recipe, i)] = i }
  }

  // Line n of both versions makes the value n. A line that only one has makes a negative value.
  var extra_value = 0
  for line in 1..=recipe.lines {
    (operation, operands) = draw_line(edit rng, recipe, line)
    var operands_by_side = [operands, operands]
    if changed_lines.has(line) {
      side = rng.below(2)
      has_block = rng.below(3) > 0
      size_before = listings[side].tokens.size
      for _ in 0..if has_block { recipe.block_size } else { 0 } {
        extra_value -= 1
        (extra_operation, extra_operands) = draw_line(edit rng, recipe, line)
        listings[side].add_line(extra_value, extra_operation, extra_operands)
      }

      distance += listings[side].tokens.size - size_before
      operands_by_side[side][0] = if has_block { extra_value } else { rng.below(line) }
      if operands_by_side[0] != operands_by_side[1] { distance += 1 }
    }

    for side in 0..2 {
      listings[side].add_line(line, operation, operands_by_side[side])
    }
  }

  pinned = List.filled_by(recipe.inputs, i => "t{i}")
  (Case { before: listings[0].tokens, after: listings[1].tokens, pinned }, distance)
}

fn input_value(recipe: Recipe, input: Int) -> Int { recipe.lines + 1 + input }

fn draw_line(edit rng: random.Rng, recipe: Recipe, line: Int) -> (Int, List<Int>) {
  operation = rng.below(recipe.operations)
  count = [2, 1, 2, 3][operation % 4]
  (operation, List.filled_by(count, _ => draw_operand(edit rng, recipe, line)))
}

fn draw_operand(edit rng: random.Rng, recipe: Recipe, line: Int) -> Int {
  if recipe.inputs > 0 and rng.below(4) == 0 {
    return input_value(recipe, rng.below(recipe.inputs))
  }

  line - 1 - rng.below(min(line, recipe.reach))
}
