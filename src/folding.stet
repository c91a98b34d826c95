// The table of renamings, with one row for each range of names that were just renumbered.

import json { quote }
import ./findings { Rename }
import ./numbered { Number, Step, step_between }
import ./renaming { Renaming }
import ./spans { Place, Span, place_of }
import ./token { Token, quoted_name }

const min_rows = 3

// A row of the folded table is either a row of the full one, or stands for several.
pub type TableRow = single(Rename) | folded(Fold)

// Says that the names with this stem, from `lowest` to `highest`, each had `step` added to its
// number. It replaces `names` rows, which have `uses` uses in all. `scope` is the old scope, and is
// none for globals.
pub data Fold {
  stem: Text,
  lowest: Number,
  highest: Number,
  step: Step,
  names: Int,
  uses: Int,
  scope: Int? = none,
}

// The lowest and highest names in the first sequence.
pub fn Fold.old_names(self) -> (Text, Text) { ("{@stem}{@lowest}", "{@stem}{@highest}") }

// What those two became.
pub fn Fold.new_names(self) -> (Text, Text) {
  ("{@stem}{@lowest + @step}", "{@stem}{@highest + @step}")
}

pub Fold is Shown {
  fn text(self) -> Text {
    (from, to) = (@old_names(), @new_names())
    old_range = "{quote(from.0)}..{quote(from.1)}"
    new_range = "{quote(to.0)}..{quoted_name(to.1, @scope)}"
    "renamed {old_range} to {new_range} ({@names.with_noun("name")}, {@uses.with_noun("use")})"
  }
}

pub TableRow is Shown {
  fn text(self) -> Text {
    match self {
      :single(row) => row.text()
      :folded(row) => row.text()
    }
  }
}

// Folds as much of a table as it can, without reaching over one of `names` that took another step.
// Those include the table's own names.
pub fn fold(rows: [Rename], names: [Token], renaming: Renaming) -> List<TableRow> {
  found = spans.find(steps_of(names, renaming))
  sizes = count_rows(rows, found)
  rows
    .group_by(row => group_of(row, found, sizes))
    .map((group, members) => summarize(group, members))
}

fn steps_of(names: [Token], renaming: Renaming) -> Map<Place, Step?> {
  var steps = Map<Place, Step?>()
  for name in names {
    place = place_of(name) else continue
    steps[place] = step_between(name.spelling(), renaming.new_token(name).spelling())
  }

  steps
}

fn span_of(row: Rename, found: Map<Place, Span>) -> Span? {
  found.get(try place_of(row.old_token()))
}

fn count_rows(rows: [Rename], found: Map<Place, Span>) -> Map<Span, Int> {
  var sizes = Map<Span, Int>()
  for row in rows {
    if span_of(row, found) is some(span) { sizes.increment(span) }
  }

  sizes
}

// Rows with the same group become one row of the folded table.
type Group = alone(Rename) | within(Span)

fn group_of(row: Rename, found: Map<Place, Span>, sizes: Map<Span, Int>) -> Group {
  if span_of(row, found) is some(span) and sizes.get(span) is some(size) and size >= min_rows {
    :within(span)
  } else {
    :alone(row)
  }
}

fn summarize(group: Group, members: [Rename]) -> TableRow {
  match group {
    :alone(row) => :single(row)
    :within(Span { scope, stem, lowest, highest, step }) => {
      uses = members.sum(row => row.uses)
      :folded(Fold { stem, lowest, highest, step, names: members.size, uses, scope })
    }
  }
}
