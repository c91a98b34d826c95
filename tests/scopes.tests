// What a user sees of names that belong to a scope.

import renamediff { Break, Comparison, Mismatch, Rename, Token, compare }
import ../src/helpers { words }
import ./texts { listing, scoped_listing }

const f = "fn f\n%1 = load x\nreturn %1\n"
const g = "fn g\n%1 = load y\nreturn %1\n"
const h = "fn h\n%1 = load z\nreturn %1\n"

// Also checks that renaming and then applying the edits gives the second sequence.
fn checked(before: [Token], after: [Token], pinned: [Text] = []) -> Comparison {
  comparison = compare(before, after, pinned)
  expect comparison.apply_edits(comparison.rename(before)) == after
  comparison
}

fn compared(before: Str, after: Str, pinned: [Text] = []) -> Comparison {
  checked(scoped_listing(before), scoped_listing(after), pinned)
}

fn paired(comparison: Comparison) -> Text {
  comparison.pairs.map(pair => "{pair.before}>{pair.after}").join(" ")
}

test "scopes may be interleaved, and numbered in any order" {
  comparison = checked(words("x/1 ( x/2 y/1 x/2 ) x/1"), words("x/9 ( z/1 y/9 z/1 ) x/9"))
  expect comparison.text() == `renamed "x" to "z" in scope 2 (2 uses)`
  expect paired(comparison) == "1>9 2>1"
  expect comparison.renames == [Rename { from: "x", to: "z", uses: 2, scope: 2 }]
  expect comparison.new_token(:local("x", 2)) == :local("z", 1)
  expect comparison.new_name("x") == "x"
}

test "a scope may have any number" {
  (low, high) = (Int.min_value(), Int.max_value())
  comparison = checked(words("a/{low} a/{high} a"), words("b/{high} a/{low} a"))
  expect comparison.text() == "renamed \"a\" to \"b\" in scope {low} (1 use)"
}

test "only the pairs with a kept use are listed, in order of the first such use" {
  comparison = checked(words("A a/1 c/3 B ( b/2 + a/1 )"), words("( b/5 + a/4 )"))
  expect paired(comparison) == "2>5 1>4"
}

test "a text with scopes is split into the same tokens, and only its names can be local" {
  tokens = scoped_listing("% %1 @1\n{f}{g}{h}")
  expect tokens.size == 6 + 3 * 16
  expect tokens[..5] == [:fixed("%"), :fixed(" "), :local("%1", 0), :fixed(" "), :name("@1")]
  expect tokens.filter_map(token => token.scope()) == [0, 2, 2, 5, 5, 8, 8]
}

test "joining two functions crosses scopes" {
  start = "fn f\n%1 = load x\nprint %1\n"
  comparison = compared("{start}fn g\nreturn %1\n", "{start}return %1\n")
  expect paired(comparison) == "1>1"
  expect comparison.text().lines() == [
    `at 16: removed "fn g\n"`,
    `at 22: replaced "%1" with "%1"`,
    `break at 22: "%1" in scope 4 became "%1" in scope 1, which crosses scopes`,
  ]
}

test "so does splitting a scope" {
  comparison = checked(words("a/1 a/1 b/1"), words("a/1 a/1 b/2"))
  expect paired(comparison) == "1>1"
  expect comparison.text() == """
    at 2: replaced "b" with "b"
    break at 2: "b" in scope 1 became "b" in scope 2, which crosses scopes
    """
}

test "and so does a local that becomes a global, or the other way round" {
  comparison = compared("return %1\n", "return @1\n")
  expect comparison.pairs == []
  expect comparison.text() == """
    at 2: replaced "%1" with "@1"
    break at 2: "%1" in scope 0 became "@1", which crosses scopes
    """
  expect checked(words("a"), words("a/3")).breaks.map(place => place.text())
    == [`break at 0: "a" became "a" in scope 3, which crosses scopes`]
}

test "crossing scopes takes the place of the other kinds, and each kind has its scopes" {
  place = Break {
    before_index: 4,
    after_index: 4,
    name: "a",
    expected: none,
    found: "b",
    scope: 1,
    found_scope: 2,
  }

  (name, found, wanted) = each(
    ("a/1", "c/2", Break { ..place, expected: "b", found: "c" }),
    ("c/1", "b/2", Break { ..place, name: "c" }),
    ("a/1", "b/3", Break { ..place, found_scope: 3, crosses_scopes: true }),
    ("a/3", "b/2", Break { ..place, scope: 3, crosses_scopes: true }),
  )

  expect checked(words("a/1 + a/1 - {name}"), words("b/2 + b/2 - {found}")).breaks == [wanted]
}

test "two scopes that are in no pair aren't crossed" {
  comparison = checked(words("pin/1"), words("a/2"), ["pin"])
  expect comparison.breaks.map(place => place.text())
    == [`break at 0: "pin" became "a", where "pin" was expected`]
}

test "an added function is one edit, and renumbers the scopes after it" {
  comparison = compared(g + h, f + g + h)
  expect paired(comparison) == "1>4 4>7"
  expect comparison.text() == `at 0: added "fn f\n%1 = load x\nreturn %1\n"`
  expect comparison.apply_edits(scoped_listing(g + h)) fails Mismatch { index: 4 }
}

test "a removed function's scope gets a free number" {
  comparison = compared(f + g + h, g + h)
  expect paired(comparison) == "4>1 7>4"
  expect comparison.text() == `at 0: removed "fn f\n%1 = load x\nreturn %1\n"`
  expect comparison.new_token(:local("%1", 1)) == :local("%1", 7)
}

test "the unchanged functions don't outvote the changed one" {
  comparison = compared(f + g + h, "{f}fn g\n%1 = call puts\n%2 = load y\nreturn %2\n{h}")
  expect paired(comparison) == "1>1 4>4 7>8"
  expect comparison.new_token(:local("%1", 7)) == :local("%1", 8)
  expect comparison.text().lines()
    == [`renamed "%1" to "%2" in scope 4 (2 uses)`, `at 20: added "%1 = call puts\n"`]
}

test "a stale use is blamed within its function, which takes scopes" {
  before = "{f}fn g\n%1 = load y\nprint %1\nreturn %1\n"
  after = "{f}fn g\n%1 = call puts\n%2 = load y\nprint %2\nreturn %1\n"
  expect compared(before, after).text().lines() == [
    `renamed "%1" to "%2" in scope 4 (2 uses)`,
    `at 20: added "%1 = call puts\n"`,
    `at 34: replaced "%1" with "%1"`,
    `break at 34: "%1" became "%1", where "%2" was expected`,
  ]

  unscoped = checked(listing(before), listing(after))
  expect unscoped.pairs == []
  expect unscoped.text().lines() == [
    `at 24: added "call puts\n%2 = "`,
    `at 30: replaced "%1" with "%2"`,
    `break at 30: "%1" became "%2", where "%1" was expected`,
  ]
}

test "a global is checked across functions" {
  comparison = compared(
    "fn @1\nreturn 0\nfn @2\n%1 = call @1\n%2 = call @1\n",
    "fn @5\nreturn 0\nfn @6\n%2 = call @5\n%3 = call @1\n",
  )

  expect paired(comparison) == "3>3"
  expect comparison.text() == """
    renamed "@1" to "@5" (2 uses)
    renamed "@2" to "@6" (1 use)
    renamed "%1" to "%2" in scope 3 (1 use)
    renamed "%2" to "%3" in scope 3 (1 use)
    at 26: replaced "@1" with "@1"
    break at 26: "@1" became "@1", where "@5" was expected
    """
}

test "a pinned local keeps its spelling, and moves with its scope" {
  before = "fn f\nreturn %0\nfn g\n%1 = neg %0\nreturn %1\n"
  after = "nop\nfn f\nreturn %0\nfn g\n%1 = neg %5\nreturn %1\n"
  (pinned, unpinned) = (compared(before, after, ["%0"]), compared(before, after))
  expect paired(pinned) == "1>2 3>4" == paired(unpinned)
  expect pinned.text().lines() == [
    `at 0: added "nop\n"`,
    `at 18: replaced "%0" with "%5"`,
    `break at 18: "%0" became "%5", where "%0" was expected`,
  ]
  expect unpinned.text().lines()
    == [`renamed "%0" to "%5" in scope 3 (1 use)`, `at 0: added "nop\n"`]
}

test "in a tie, a new spelling counts as a rename, and a new scope number doesn't" {
  comparison = checked(words("a/1"), words(each("b/1 a/2", "a/2 b/1")))
  expect paired(comparison) == "1>2" and comparison.renames == []
}

test "a moved function is removed and added" {
  moved = "fn m\nprint(%1)\n"
  comparison = compared(moved + g + h, g + h + moved)
  expect paired(comparison) == "3>1 6>4"
  expect comparison.text().lines()
    == [`at 0: removed "fn m\nprint(%1)\n"`, `at 41: added "fn m\nprint(%1)\n"`]
}
