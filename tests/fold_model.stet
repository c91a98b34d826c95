// A slow and plain version of the folded table, and cases in which much of it folds.

import random
import renamediff { Comparison, Fold, Rename, TableRow, Token }
import ./cases { Case, named }

pub fn folded_table(case: Case, comparison: Comparison) -> List<TableRow> {
  var folded = List<TableRow>()
  for row in comparison.renames {
    group = comparison.renames.filter(other => fold_together(row, other, case, comparison))
    if group.size < 3 {
      folded.push(:single(row))
    } else if group[0] == row {
      numbers = group.filter_map(member => number_of(member.from)).sorted()
      folded.push(:folded(Fold {
        stem: stem_of(row.from),
        lowest: numbers[0],
        highest: numbers[numbers.size - 1],
        step: step_of(row.from, row.to) else panic("a row that folds has a step"),
        names: group.size,
        uses: group.sum(member => member.uses),
        scope: row.scope,
      }))
    }
  }

  folded
}

fn fold_together(row: Rename, other: Rename, case: Case, comparison: Comparison) -> Bool {
  step = step_of(row.from, row.to) else return false
  first = number_of(row.from) else return false
  second = number_of(other.from) else return false
  stem = stem_of(row.from)
  if other.scope != row.scope or stem_of(other.from) != stem { return false }
  if step_of(other.from, other.to) != step { return false }

  // Each kept or pinned name between the two has to have their step too.
  for i, token in case.before {
    name = token.spelling()
    if not token.is_name() or token.scope() != row.scope or stem_of(name) != stem { continue }
    number = number_of(name) else continue
    is_kept = not comparison.edits.any(change => 0 <= i - change.before_index < change.removed.size)
    if min(first, second) < number < max(first, second) and (is_kept or case.pinned.has(name)) {
      if step_of(name, comparison.new_token(token).spelling()) != step { return false }
    }
  }

  true
}

fn stem_of(name: Str) -> Str {
  var size = name.size
  while size > 0 and name[size - 1] is '0'..='9' { size -= 1 }
  name[..size]
}

fn number_of(name: Str) -> Int? {
  digits = name[stem_of(name).size..]
  if digits.size > 9 or (digits.starts_with("0") and digits != "0") { return none }
  digits.to_int()
}

fn step_of(from: Str, to: Str) -> Int? {
  if stem_of(from) != stem_of(to) { return none }
  (try number_of(to)) - (try number_of(from))
}

const stems: List<Text> = ["t", "", "t1.", "t0", "é"]
const scopes: List<Int?> = [none, 0, -1]

// Most names take one step. The rest stay, take another step, get another stem or are removed.
pub fn draw(seed: Int) -> Case {
  var rng = random.new(seed), case = Case { before: [], after: [], pinned: [] }
  (stem_count, scope_count) = (1 + rng.below(stems.size), 1 + rng.below(scopes.size))
  base = [0, 0, 95, 999_999_980][rng.below(4)]
  usual_step = [1, -2, 12, 100][rng.below(4)]
  for i in 0..rng.below(50) {
    (stem, number) = (stems[rng.below(stem_count)], base + rng.below(12))
    scope = scopes[rng.below(scope_count)]
    if rng.below(30) == 0 { case.pinned.push("{stem}{number}") }

    case.before.extend([Token.fixed("{i}"), named("{stem}{number}", scope)])
    case.after.push(:fixed("{i}"))
    new_name = match rng.below(20) {
      0 => "{stem}{number}"
      1 => "{stem}{number + 50}"
      2 => "x{number + usual_step}"
      3 => continue
      else => "{stem}{number + usual_step}"
    }

    case.after.push(named(new_name, scope))
  }

  case
}
