// The table of renamings, with one row for each range of names that were just renumbered.

import json { quote }
import ./findings { Rename }
import ./numbered { Number, Step, step_between }
import ./renaming { Renaming }
import ./spans { Slot, Span, slot_of }
import ./token { Token, quoted_name }

const min_rows = 3

// A row of the folded table is either a row of the full one, or stands for several.
pub type TableRow = single(Rename) | folded(Fold)

// Says that the names with this stem, from `lowest` to `highest`, each had `step` added to its
// number. It replaces `names` rows, which have `uses` uses in all. `scope` is the old scope, and is
// none for globals.
pub data Fold {
  stem: Text,
  lowest: Number,
  highest: Number,
  step: Step,
  names: Int,
  uses: Int,
  scope: Int? = none,
}

// The lowest and highest names in the first sequence.
pub fn Fold.old_names(self) -> (Text, Text) { ("{@stem}{@lowest}", "{@stem}{@highest}") }

// What those two became.
pub fn Fold.new_names(self) -> (Text, Text) {
  ("{@stem}{@lowest + @step}", "{@stem}{@highest + @step}")
}

pub Fold is Shown {
  fn text(self) -> Text {
    (from, to) = (@old_names(), @new_names())
    old_range = "{quote(from.0)}..{quote(from.1)}"
    new_range = "{quote(to.0)}..{quoted_name(to.1, @scope)}"
    "renamed {old_range} to {new_range} ({@names.with_noun("name")}, {@uses.with_noun("use")})"
  }
}

pub TableRow is Shown {
  fn text(self) -> Text {
    match self {
      :single(row) => row.text()
      :folded(row) => row.text()
    }
  }
}

// Whether a name is one of those that a row speaks of, as its reader would take it.
pub spec fn TableRow.covers(self, name: Token) -> Bool {
  match self {
    :single(row) => row.old_token() == name
    :folded(row) => row.covers(name)
  }
}

pub spec fn Fold.covers(self, name: Token) -> Bool {
  slot_of(name) is some(slot)
    and slot.scope == @scope
    and slot.stem == @stem
    and @lowest <= slot.number <= @highest
}

// Whether each row of the full table is covered by exactly one row of the folded table.
pub spec fn cover_once(folded: [TableRow], rows: [Rename]) -> Bool {
  every row in rows {
    name = row.old_token()
    any entry in folded { entry.covers(name) } and every j, later in folded {
      every i in 0..j { not (folded[i].covers(name) and later.covers(name)) }
    }
  }
}

// Whether it's one of the full table's rows, or has the totals of those that it covers.
pub spec fn TableRow.agrees_with(self, rows: [Rename]) -> Bool {
  match self {
    :single(row) => rows.has(row)
    :folded(folded) => folded.has_totals_of(rows.filter(row => folded.covers(row.old_token())))
  }
}

spec fn Fold.has_totals_of(self, rows: [Rename]) -> Bool {
  0 < @names == rows.size and @uses == rows.sum(row => row.uses)
}

// Folds as much of a table as it can, without reaching over one of `names` that took another step.
// Those include the table's own names.
pub fn fold(rows: [Rename], names: [Token], renaming: Renaming) -> List<TableRow> {
  proved require every row in rows {
    names.has(row.old_token()) and step_of(row.old_token(), renaming) != 0
  }

  proved require rows.all_distinct(row => row.old_token()) and can_add_up(rows)

  claim cover_once(result, rows)
  claim every entry in result { entry.agrees_with(rows) }
  claim every entry in result {
    if entry is :folded(row) { row.step != 0 }
  }

  claim every entry in result {
    every name in names {
      if entry is :folded(row) and row.covers(name) { step_of(name, renaming) == row.step }
    }
  }

  found = spans.find(steps_of(names, renaming))
  groups = group_rows(rows, found, count_rows(rows, found))
  prove every group, members in groups { can_add_up(members) } by {
    members_add_up(group, members, rows)
  }

  prove every group, _ in groups {
    every row in rows {
      if group is :within(span) and group.covers(row.old_token()) { span.step != 0 }
    }
  }

  prove every group, _ in groups {
    if group is :within(span) { span.step != 0 }
  }

  folded = groups.map((group, members) => summarize(group, members))
  prove every i, entry in groups.entry_list() { sums_up(folded[i], entry.key, entry.value) }
  prove every i, entry in groups.entry_list() {
    every name: Token { folded[i].covers(name) == entry.key.covers(name) }
  }

  prove every i, entry in groups.entry_list() { folded[i].agrees_with(rows) } by {
    summary_agrees(folded[i], entry.key, entry.value, rows)
  }

  folded
}

pub fn step_of(name: Token, renaming: Renaming) -> Step? {
  step_between(name.spelling(), renaming.new_token(name).spelling())
}

fn steps_of(names: [Token], renaming: Renaming) -> Map<Slot, Step?> {
  claim every name in names {
    if slot_of(name) is some(slot) {
      result.get(slot) is some(step) and step == step_of(name, renaming)
    }
  }

  var steps = Map<Slot, Step?>()
  for name in names {
    slot = slot_of(name) else continue
    steps[slot] = step_of(name, renaming)
  }

  steps
}

fn span_of(row: Rename, found: Map<Slot, Span>) -> Span? { found.get(try slot_of(row.old_token())) }

fn count_rows(rows: [Rename], found: Map<Slot, Span>) -> Map<Span, Int> {
  var sizes = Map<Span, Int>()
  for row in rows {
    if span_of(row, found) is some(span) { sizes.increment(span) }
  }

  sizes
}

// Rows with the same group become one row of the folded table.
type Group = alone(Rename) | within(Span)

spec fn Group.covers(self, name: Token) -> Bool {
  match self {
    :alone(row) => row.old_token() == name
    :within(span) => slot_of(name) is some(slot) and span.covers(slot)
  }
}

// The groups are in the order of their earliest rows.
fn group_rows(
  rows: [Rename],
  found: Map<Slot, Span>,
  sizes: Map<Span, Int>,
) -> Map<Group, List<Rename>> {
  proved require rows.all_distinct(row => row.old_token())
  proved require every _, span in found {
    every row in rows {
      Group.within(span).covers(row.old_token()) == (span_of(row, found) == span)
    }
  }

  claim every row in rows {
    any group, _ in result { group.covers(row.old_token()) }
  }

  claim every row in rows {
    every one, _ in result {
      every other, _ in result {
        if one.covers(row.old_token()) and other.covers(row.old_token()) { one == other }
      }
    }
  }

  claim every group, members in result {
    members == rows.filter(row => group.covers(row.old_token()))
  }

  claim every _, members in result { members.size > 0 }
  claim every group, _ in result {
    any row in rows { group.covers(row.old_token()) }
  }

  claim every group, _ in result {
    match group {
      :alone(row) => rows.has(row)
      :within(span) => any _, other in found { other == span }
    }
  }

  prove every one in rows {
    every other in rows {
      group = group_of(one, found, sizes)
      group.covers(other.old_token()) == (group_of(other, found, sizes) == group)
    }
  }

  groups = rows.group_by(row => group_of(row, found, sizes))
  prove every group, members in groups {
    identical(members, rows.filter(row => group_of(row, found, sizes) == group))
  }

  prove every group, _ in groups {
    any row in rows { group_of(row, found, sizes) == group }
  }

  prove every group, _ in groups {
    every row in rows {
      group.covers(row.old_token()) == (group_of(row, found, sizes) == group)
    }
  }

  prove every group, members in groups {
    members == rows.filter(row => group.covers(row.old_token()))
  } by {
    filter_same(
      rows,
      row => group_of(row, found, sizes) == group,
      row => group.covers(row.old_token()),
    )
  }

  groups
}

fn group_of(row: Rename, found: Map<Slot, Span>, sizes: Map<Span, Int>) -> Group {
  if span_of(row, found) is some(span) and sizes.get(span) is some(size) and size >= min_rows {
    :within(span)
  } else {
    :alone(row)
  }
}

fn summarize(group: Group, members: [Rename]) -> TableRow {
  proved require can_add_up(members)
  claim sums_up(result, group, members)

  match group {
    :alone(row) => :single(row)
    :within(Span { scope, stem, lowest, highest, step }) => {
      uses = Int(members.sum(row => i128(row.uses)))
      :folded(Fold { stem, lowest, highest, step, names: members.size, uses, scope })
    }
  }
}

// Whether the uses of any of these rows can be added up without overflow.
spec fn can_add_up(rows: [Rename]) -> Bool {
  rows.sum(row => row.uses) <= Int.max_value() and every row in rows { row.uses > 0 }
}

spec fn sums_up(entry: TableRow, group: Group, members: [Rename]) -> Bool {
  match (entry, group) {
    (:single(row), :alone(member)) => row == member
    (:folded(row), :within(span)) => {
      (row.scope, row.stem, row.lowest, row.highest, row.step)
          == (span.scope, span.stem, span.lowest, span.highest, span.step)
        and row.names == members.size
        and row.uses == members.sum(member => member.uses)
    }
    else => false
  }
}

proof fn members_add_up(group: Group, members: [Rename], rows: [Rename]) {
  require can_add_up(rows) and members == rows.filter(row => group.covers(row.old_token()))
  claim can_add_up(members)
}

proof fn summary_agrees(entry: TableRow, group: Group, members: [Rename], rows: [Rename]) {
  require sums_up(entry, group, members) and members.size > 0
  require members == rows.filter(row => group.covers(row.old_token()))
  require if group is :alone(row) { rows.has(row) }
  claim entry.agrees_with(rows)
}
