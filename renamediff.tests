import random
import ./src/helpers { Letter, Symbol, tokens_of, words }
import ./tests/cases { Case }
import ./tests/rules
import ./tests/texts { listing }

fn spelled(tokens: [Token]) -> Text { tokens.map(token => token.spelling()).join(" ") }

fn Comparison.table_text(self) -> Text { @renames.map(row => "{row.from}>{row.to}").join(" ") }

fn Comparison.edits_text(self) -> Text {
  @edits.map(change => "[{spelled(change.removed)}|{spelled(change.added)}]").join(" ")
}

test "an added line is one edit, and the renumbering is in the table" {
  comparison = compare(
    words("t1 = LOAD x ; t2 = t1 * t1 ; t3 = t2 + t2 ; RETURN t3"),
    words("t1 = LOAD x ; CHECK t2 ; t3 = t1 * t1 ; t4 = t3 + t3 ; RETURN t4"),
  )

  expect comparison.renames
    == [Rename { from: "t2", to: "t3", uses: 3 }, Rename { from: "t3", to: "t4", uses: 2 }]
  expect comparison.edits
    == [Edit { before_index: 5, after_index: 5, removed: [], added: words("CHECK t2 ;") }]
}

test "a deleted name doesn't merge with the one that takes its spelling" {
  before = words("CHECK t1 ; t2 = 5 ; RETURN t2")
  comparison = compare(before, words("t1 = 5 ; RETURN t1"))
  expect comparison.table_text() == "t2>t1" and comparison.edits_text() == "[CHECK t1 ;|]"
  expect spelled(comparison.rename(before)) == "CHECK t2 ; t1 = 5 ; RETURN t1"
}

test "a change to or from a pinned name is an edit" {
  comparison = compare(words("sin ( a )"), words("cos ( b )"), [each("sin", "cos")])
  expect comparison.table_text() == "a>b" and comparison.edits_text() == "[sin|cos]"
}

test "a fixed token isn't a name, however it's spelled" {
  expect compare([:fixed("a")], [:name("a")]).edits_text() == "[a|a]"
}

test "either sequence may be empty" {
  expect compare([], []).edits_text() == ""
  expect compare(words("a +"), []).edits_text() == "[a +|]"
  expect compare([], words("a +")).edits_text() == "[|a +]"
}

test "renaming and then editing gives the second sequence" (
  first: [Symbol],
  second: [Symbol],
  pins: [Letter],
) {
  case = case_of(first, second, pins)
  comparison = case.compare()
  expect comparison.apply_edits(comparison.rename(case.before)) == case.after
}

fn case_of(first: [Symbol], second: [Symbol], pins: [Letter]) -> Case {
  pinned = pins.map(letter => "{letter.name}")
  Case { before: tokens_of(first), after: tokens_of(second), pinned }
}

test "the table and the edits are enough to do that by hand" (
  first: [Symbol],
  second: [Symbol],
  pins: [Letter],
) {
  case = case_of(first, second, pins)
  comparison = case.compare()
  expect rules.check_edits(case, comparison) succeeds
  expect rules.check_table(case, comparison) succeeds
}

test "names may trade places" {
  comparison = compare(words("a + b + c + a + d"), words("b + c + a + b + d"))
  expect comparison.table_text() == "a>b b>c c>a" and comparison.edits.is_empty()
}

test "merging two names, or splitting one, isn't a renaming" {
  expect compare(words("a + a - b"), words("c + c - c")).edits_text() == "[b|c]"
  expect compare(words("c + c - c"), words("a + a - b")).edits_text() == "[c|b]"
}

test "a consistent renaming leaves no edits" (symbols: [Symbol], seed: u32) {
  var spellings: List<Text> = ["b", "c", "d", "e", "x", "y"], rng = random.new(seed)
  rng.shuffle(edit spellings)
  spellings.insert(0, "a")

  var after = tokens_of(symbols)
  for i, symbol in symbols {
    if symbol is :name(letter) { after[i] = :name(spellings[Int(letter)]) }
  }

  expect compare(tokens_of(symbols), after, ["a"]).edits.is_empty()
}

test "a use that was left behind breaks the pattern" {
  comparison = compare(words("a = a + a * a"), words("b = b + a * b"))
  expect comparison.table_text() == "a>b" and comparison.edits_text() == "[a|a]"
  expect comparison.breaks
    == [Break { before_index: 4, after_index: 4, name: "a", expected: "b", found: "a" }]
}

test "a use that was left behind is blamed, and not the names that were renumbered rightly" {
  comparison = compare(
    words("t1 = LOAD ; CHECK t1 ; t2 = CALL ; t3 = READ ; RETURN t3"),
    words("t1 = OPEN ; t2 = LOAD ; CHECK t2 ; t3 = CALL ; t4 = READ ; RETURN t3"),
  )

  expect comparison.table_text() == "t1>t2 t2>t3 t3>t4"
  expect comparison.breaks
    == [Break { before_index: 16, after_index: 20, name: "t3", expected: "t4", found: "t3" }]
}

test "swapped operands are two breaks" {
  between = each("", "-")
  comparison = compare(
    words("a = 1 ; b = a ; PRINT b ; SUB a {between} b ;"),
    words("x = 1 ; y = x ; PRINT y ; SUB y {between} x ;"),
  )

  expect comparison.table_text() == "a>x b>y"
  expect comparison.breaks.map(place => "{place.name}>{place.found}") == ["a>y", "b>x"]
}

test "a name that was merged into another has nothing to expect" {
  expect compare(words("a + a - b"), words("c + c - c")).breaks
    == [Break { before_index: 4, after_index: 4, name: "b", expected: none, found: "c" }]
}

test "a pinned name is expected to stay" {
  expect compare(words("sin ( a )"), words("cos ( b )"), ["sin"]).breaks
    == [Break { before_index: 0, after_index: 0, name: "sin", expected: "sin", found: "cos" }]
}

test "a break isn't missed where an edit has slid" {
  comparison = compare(words("a a a a a a"), words("a b a a a b"), ["a"])
  expect comparison.edits_text() == "[a|b] [a|b]"
  expect comparison.breaks.map(place => place.before_index) == [1, 5]
}

test "names that replace as many names are taken in turn, however the search aligned them" {
  comparison = compare(words("e a e c a e c d f"), words("c a f a a d a a f"), ["d"])
  expect comparison.edits_text() == "[e c|f a] [e c d|d a a]"
  expect comparison.breaks.map(place => "{place.name}>{place.found}")
    == ["e>f", "c>a", "e>d", "c>a", "d>a"]
}

test "a name that's added, or replaced by a fixed token, isn't a break" {
  expect compare(words("a + a ;"), words(each("a + a b ;", "a + 1 ;"))).breaks.is_empty()
}

test "a name isn't a break if what's expected of it stands in its place" {
  comparison = compare(words("a a b a"), words("x y x x x"))
  expect comparison.edits_text() == "[|y] [b|x]"
  expect comparison.renames == [Rename { from: "a", to: "x", uses: 3 }]
  expect comparison.breaks.map(place => place.name) == ["b"]
}

test "a break in the middle of an edit is reported" {
  start = "%1 = load x\n%2 = load y\nprint %1\n"
  expect compare(listing("{start}neg(%1)\n"), listing("{start}abs[%2]\n")).text() == """
    at 20: replaced "neg(%1)" with "abs[%2]"
    break at 22: "%1" became "%2", where "%1" was expected
    """
}

test "so it is among renamed names, however far it is from the edit's ends" {
  (old_depth, new_depth, found) = (each(1..=4), each(1..=4), each("a", "y", "z"))
  comparison = compare(
    words("a = b + a ; {"( ".repeat(old_depth)} a {") ".repeat(old_depth)}"),
    words("x = y + x ; {"[ ".repeat(new_depth)} {found} {"] ".repeat(new_depth)}"),
  )

  (before_index, after_index) = (6 + old_depth, 6 + new_depth)
  expect comparison.edits.size == 1
  expect comparison.breaks == [Break { before_index, after_index, name: "a", expected: "x", found }]
}

test "a break is inside an edit, and one of its names is taken" (
  first: [Symbol],
  second: [Symbol],
  pins: [Letter],
) {
  case = case_of(first, second, pins)
  expect rules.check_breaks(case, case.compare()) succeeds
}

test "a removed line takes its own name with it" {
  comparison = compare(
    words("t0 = 1 ; t1 = NEG t0 ; t2 = ABS t1 ; t3 = t2 + t2 ;"),
    words("t0 = 1 ; t1 = ABS t0 ; t2 = t1 + t1 ;"),
  )

  expect comparison.table_text() == "t2>t1 t3>t2"
  expect comparison.edits_text() == "[t1 = NEG t0 ;|] [t1|t0]"
}

test "an added line is reported from its start, though the next one starts alike" {
  line_end = [Token.fixed("\n")]
  first = words("PUSH a") + line_end
  added = words("POP 1") + line_end
  last = words("POP a") + line_end
  expect compare(first + last, first + added + last).edits
    == [Edit { before_index: 3, after_index: 3, removed: [], added }]
}

fn report(before: Str, after: Str, pinned: [Text] = []) -> Text {
  compare(listing(before), listing(after), pinned).text()
}

test "an added line is shown whole, though that takes a rename" {
  expect report("%1 = call puts\n", "%1 = load z\n%2 = call puts\n").lines()
    == [`renamed "%1" to "%2" (1 use)`, `at 0: added "%1 = load z\n"`]
}

test "a whole line is worth one break, whether it's added or removed" {
  (short, long) = ("%1 = call puts\nreturn %1\n", "%1 = load z\n%2 = call puts\nreturn %1\n")
  expect report(short, long).lines() == [
    `renamed "%1" to "%2" (1 use)`,
    `at 0: added "%1 = load z\n"`,
    `at 10: replaced "%1" with "%1"`,
    `break at 10: "%1" became "%1", where "%2" was expected`,
  ]
  expect report(long, short).lines() == [
    `renamed "%2" to "%1" (1 use)`,
    `at 0: removed "%1 = load z\n"`,
    `at 18: replaced "%1" with "%1"`,
    `break at 18: "%1" became "%1", which is already taken`,
  ]
}

test "a whole line isn't worth two breaks, or renaming a pinned name" {
  (short, long) = ("%1 = call puts\n", "%1 = load z\n%2 = call puts\n")
  (rest, torn) = ("print %1\nreturn %1\n", `at 4: added "load z\n%2 = "`)
  expect report(short, long, ["%1"]) == torn
  expect report(short + rest, long + rest) == torn
}

test "each line is judged by itself, so one that stays torn doesn't hold back the others" {
  uses = "print %a\nreturn %a\n"
  expect report(
    "%a = call f\n{uses}%1 = call g\nreturn %1\n%5 = call h\n",
    "%a = load x\n%b = call f\n{uses}%1 = load y\n%2 = call g\nreturn %1\n%5 = load z\n%6 = call h\n",
  ).lines()
    == [
      `renamed "%1" to "%2" (1 use)`,
      `renamed "%5" to "%6" (1 use)`,
      `at 4: added "load x\n%b = "`,
      `at 16: added "%1 = load y\n"`,
      `at 26: replaced "%1" with "%1"`,
      `at 28: added "%5 = load z\n"`,
      `break at 26: "%1" became "%1", where "%2" was expected`,
    ]
}

test "a removed line is whole, though the next one's use was left behind" {
  expect report("%1 = load z\n%2 = call puts\nreturn %2\n", "%1 = call puts\nreturn %2\n").lines()
    == [
      `renamed "%2" to "%1" (1 use)`,
      `at 0: removed "%1 = load z\n"`,
      `at 18: replaced "%2" with "%2"`,
      `break at 18: "%2" became "%2", where "%1" was expected`,
    ]
}

test "a changed line is shown apart from the added one that follows it" {
  expect report("%1 = load x\n", "%1 = load y\nhalt\n").lines()
    == [`at 6: replaced "x" with "y"`, `at 8: added "halt\n"`]
}

test "a line that's added after the last one starts with its line break" {
  expect report("use %a", "use %a\nuse %b") == `at 3: added "\nuse %b"`
  expect report("use %a", "use %a\r\nuse %b") == `at 3: added "\r\nuse %b"`
}

test "it never reports more than an ordinary diff" (
  first: [Symbol],
  second: [Symbol],
  pins: [Letter],
) {
  case = case_of(first, second, pins)
  expect rules.check_length(case, case.compare()) succeeds
}

test "a comparison prints as a report" {
  expect compare(words("a +"), words("a +")).text() == ""
  expect compare(words("a + a - b ; !"), words("c + c - c ;")).text() == """
    renamed "a" to "c" (2 uses)
    at 4: replaced "b" with "c"
    at 6: removed "!"
    break at 4: "b" became "c", which is already taken
    """
}

test "a lone sigil doesn't pass for a name" {
  expect compare(listing(`print "100% done"`), listing(`print "100%d done"`)).text()
    == `at 4: replaced "%" with "%d"`
  expect listing("%1 % %2") == [:name("%1"), :fixed(" "), :fixed("%"), :fixed(" "), :name("%2")]
  expect listing("%%1") == [:fixed("%"), :name("%1")]
}

test "edits are refused by tokens that weren't renamed, or that are too many or too few" {
  before = listing("%1 = load %in\n%2 = load count\n%3 = mul %1, %2\nreturn %3\n")
  after = listing("%1 = load %in\n%2 = round %1\n%3 = load count\n%4 = mul %2, %3\nreturn %4\n")
  comparison = compare(before, after, ["%in"])
  renamed = comparison.rename(before)
  expect comparison.apply_edits(renamed) == after
  expect comparison.apply_edits(before) fails Mismatch { index: 8 }
  expect comparison.apply_edits(renamed + listing("x")) fails Mismatch { index: 31 }
  expect comparison.apply_edits(renamed[..30]) fails Mismatch { index: 30 }
}

test "tokens that weren't renamed are refused even if there are no edits" {
  comparison = compare(listing("%1"), listing("%2"))
  expect comparison.apply_edits(listing("%1")) fails Mismatch { index: 0 }
  expect comparison.apply_edits(listing("%2")) == listing("%2")
}

test "an edit is refused by tokens that lack what it removes" {
  (tokens, index) = each(("", 0), ("b", 1), ("b a ;", 1))
  comparison = compare(words("a a ;"), words("b 1 ;"))
  expect comparison.apply_edits(words(tokens)) fails Mismatch(found) and found.index == index
}
