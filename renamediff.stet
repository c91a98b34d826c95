// Compares two token sequences while allowing a consistent one-to-one renaming of their names, and
// reports the renaming apart from the real changes.

pub module

// A panic here would be one in the caller's program, so every index and sum has to be proved.
must only panic explicitly

import ./src/breaks { Kept, Outcome }
import ./src/edits
import ./src/exact
import ./src/findings
import ./src/folding
import ./src/lexer
import ./src/lines/sole_edit
import ./src/link { Link }
import ./src/numbered
import ./src/renaming { Renaming }
import ./src/search
import ./src/token

pub type Token = token.Token
pub type ScopePair = findings.ScopePair
pub type Rename = findings.Rename
pub type TableRow = folding.TableRow
pub type Fold = folding.Fold
pub type Number = numbered.Number
pub type Step = numbered.Step
pub type Edit = edits.Edit
pub type Break = breaks.Break
pub type Mismatch = edits.Mismatch

// How one sequence differs from another. Each list is in the order of the sequences.
pub type Comparison {
  // Only the pairs that have a use which no edit removes.
  pub readonly pairs: List<ScopePair>,
  pub readonly renames: List<Rename>,
  pub readonly edits: List<Edit>,
  // These are part of the edits too, so they only explain, and needn't be applied.
  pub readonly breaks: List<Break>,
  renaming: Renaming,
  before: List<Token>,
}
  claim edits.fit_in(@edits, @before.size)
  claim edits.are_apart(@edits)
  claim @renames.sum(row => row.uses) <= @before.size
  claim every row in @renames {
    0 < row.uses == findings.use_count(row.old_token(), @before, @edits, @before.size)
  }

  claim every row in @renames {
    row.to == @renaming.new_token(row.old_token()).spelling() and row.to != row.from
  }

  claim every j, later in @renames {
    every i in 0..j {
      if @renames[i].scope == later.scope {
        @renames[i].from != later.from and @renames[i].to != later.to
      }
    }
  }

  claim every pair in @pairs { pair.after == @renaming.new_scope(pair.before) }
  claim every j, later in @pairs {
    every i in 0..j {
      @pairs[i].before != later.before and @pairs[i].after != later.after
    }
  }

// A report with a line for each renaming, edit and break. It leaves out the pairs of scopes, so
// it's empty if the sequences are equal but for their scope numbers.
pub Comparison is Shown {
  fn text(self) -> Text { @report(@renames.map(row => row.text())) }
}

// The same report, with the folded table in place of the full one.
pub fn Comparison.folded_report(self) -> Text { @report(@folded_table().map(row => row.text())) }

fn Comparison.report(self, take rows: List<Text>) -> Text {
  lines = rows + @edits.map(change => change.text()) + @breaks.map(place => place.text())
  lines.join("\n")
}

// Returns `renames`, with one row in place of any three or more that share a stem, a step and a
// scope. Such a row never reaches over a kept or pinned name that didn't take its step.
pub fn Comparison.folded_table(self) -> List<TableRow> {
  claim terminates

  // Each row of the full table is counted in exactly one row of the folded table.
  claim folding.cover_once(result, @renames)
  claim every entry in result { entry.agrees_with(@renames) }

  // A folded row covers no pinned name, and is true of every kept name that it covers.
  claim every entry in result {
    every i, item in @before {
      if entry is :folded(row) and row.covers(item) {
        not @renaming.pinned.has(item.spelling())
          and (edits.is_removed(@edits, i) or folding.step_of(item, @renaming) == row.step)
      }
    }
  }

  kept = findings.kept_uses(@before, @edits)
  pinned = @before.filter(item => @renaming.pinned.has(item.spelling()))
  folding.fold(@renames, kept.keys() + pinned, @renaming)
}

// Finds a renaming and edits that turn `before` into `after`. A pinned spelling is never changed,
// as a global or in any scope, and no other name is renamed to it.
pub fn compare(before: [Token], after: [Token], pinned: [Text] = []) -> Comparison {
  spec outcome = result.outcome(before, after, pinned)

  claim terminates
  claim result.renaming.pins(pinned)
  claim result.before == before
  claim if exact.differ_only_by_renaming(before, after, pinned) { result.edits.is_empty() }

  // The edits are right, and each of them changes something.
  claim edits.lead_to(result.edits, result.renaming, before, after)
  claim edits.are_apart(result.edits) and edits.land_where_they_say(result.edits)
  claim every change in result.edits {
    edits.quotes(change, before, after) and result.renaming.renamed(change.removed) != change.added
  }

  claim every change in result.edits { edits.is_tight(change, result.renaming) }

  // If the only change is one run of added or removed lines, no edit is torn.
  claim every place: Int {
    if sole_edit.differ_at(before, after, pinned, place) {
      every change in result.edits { not edits.is_torn(change, before, after) }
    }
  }

  // The table's counts are right, and nothing is renamed behind its back.
  claim every row in result.renames {
    0 < row.uses == findings.use_count(row.old_token(), before, result.edits, before.size)
  }

  claim every i, item in before {
    if result.new_token(item).spelling() != item.spelling() {
      edits.is_removed(result.edits, i) or any row in result.renames { row.old_token() == item }
    }
  }

  // A scope is in a pair exactly if it has a kept use.
  claim every pair in result.pairs {
    any i, item in before {
      item.scope() == pair.before and not edits.is_removed(result.edits, i)
    }
  }

  claim every i, item in before {
    if item is :local(_, scope) {
      edits.is_removed(result.edits, i) or any pair in result.pairs { pair.before == scope }
    }
  }

  // Each break is real and is reported once. None is missed where names replace names, or at the
  // ends of an edit.
  claim breaks.are_in_order(result.breaks)
  claim every place in result.breaks {
    outcome.is_real(place) and breaks.is_in_an_edit(place, result.edits)
  }

  claim every change in result.edits { outcome.none_is_missed(change, result.breaks) }
  claim every change in result.edits { outcome.ends_are_reported(change, result.breaks) }

  (renaming, links, changes) = choose(before, after, pinned)
  kept = findings.kept_uses(before, changes)
  renames = findings.renames(renaming, kept)
  pairs = findings.pairs(renaming, kept)
  Comparison {
    pairs,
    renames,
    edits: changes,
    breaks: breaks.find(
      Outcome { before, after, pinned, renaming, pairs, edits: changes },
      links,
      Kept { names: kept, scopes: Set.of(pairs.map(pair => pair.before)) },
    ),
    renaming,
    before,
  }
}

// What the claims about breaks are stated of, here and in proved.stet.
internal spec fn Comparison.outcome(
  self,
  before: [Token],
  after: [Token],
  pinned: [Text],
) -> Outcome {
  Outcome { before, after, pinned, renaming: @renaming, pairs: @pairs, edits: @edits }
}

// Returns a renaming, the links that say which names line up inside an edit, and the edits.
fn choose(before: [Token], after: [Token], pinned: [Text]) -> (Renaming, List<Link>, List<Edit>) {
  (renaming, links) = if exact.find_renaming(before, after, pinned) is some(found) {
    (found, List.filled_by(before.size, i => Link { before: i, after: i }))
  } else {
    proposal = search.propose(before, after, pinned)
    (Renaming.of_pairs(pinned, proposal.pairs), proposal.links)
  }

  changes = edits.find(before, after, renaming, links)

  // No answer is shorter than one run of whole lines, but the search's may be as good.
  if sole_edit.find(before, after, pinned) is some((found, change)) {
    is_better = edits.has_torn(changes, before, after)
      or sizes(before, found, [change]) < sizes(before, renaming, changes)
    if is_better { return (found, [], [change]) }
  }

  (renaming, links, changes)
}

// Counts the tokens in the edits, and the rows in the table.
fn sizes(before: [Token], renaming: Renaming, changes: [Edit]) -> (i128, Int) {
  proved require edits.are_apart(changes)

  rows = findings.renames(renaming, findings.kept_uses(before, changes))
  (changes.sum(change => i128(change.removed.size + change.added.size)), rows.size)
}

// Returns what renaming makes of a global. One that isn't in `renames` keeps its spelling, unless
// another name took that. Then it gets a spelling that fell free, so that the two don't merge.
pub fn Comparison.new_name(self, name: Str) -> Str { @renaming.new_name(name) }

// The same for any one token. A local also gets the number of its scope's partner, or a free number
// if there's none.
pub fn Comparison.new_token(self, item: Token) -> Token { @renaming.new_token(item) }

// Gives each name its new spelling, and each local its new scope, all at once.
pub fn Comparison.rename(self, tokens: [Token]) -> List<Token> { @renaming.rename(tokens) }

// Makes the edits to the result of `rename`. It fails on any tokens but the renamed first sequence.
pub fn Comparison.apply_edits(self, renamed: [Token]) -> List<Token> fails Mismatch {
  shorter_size = min(renamed.size, @before.size)
  for index in 0..shorter_size {
    if renamed[index] != @renaming.new_token(@before[index]) { fail Mismatch { index } }
  }

  if renamed.size != @before.size { fail Mismatch { index: shorter_size } }
  edits.apply(@edits, renamed)
}

// Splits a text into words, runs of spaces and tabs, and single other characters. A word is made of
// letters, digits and underscores, with any combining marks and joiners that follow them, and is a
// name if `is_name` says so. Each character of `sigils` starts a new word, so with "#", `id#12` is
// the words `id` and `#12`. A sigil by itself is a fixed token.
//
// A name is a local if `is_local` says so. `starts_scope` sees each line without its line break. A
// scope has the number of the line that starts it, counting from 1, and what comes earlier is
// scope 0.
pub fn tokenize(
  text: Str,
  is_name: fn(Str) -> Bool,
  sigils: Str = "",
  is_local: fn(Str) -> Bool = matches_nothing,
  starts_scope: fn(Str) -> Bool = matches_nothing,
) -> List<Token> {
  var tokens = lexer.tokenize(text, is_name, sigils)
  lexer.mark_locals(edit tokens, text, is_local, starts_scope)
  tokens
}

// The default for the last two tests of `tokenize`.
pub fn matches_nothing(_text: Str) -> Bool { false }
