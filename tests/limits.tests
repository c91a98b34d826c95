// Answers that could surprise a user, and that README.md or NOTES.md warns of.

import renamediff { Comparison, Token }
import ./texts { scoped_listing }

fn globals(text: Str) -> List<Token> {
  renamediff.tokenize(text, word => word[0] is '%' | '@', sigils: "%@")
}

fn compared(before: Str, after: Str, pinned: [Text] = []) -> Comparison {
  renamediff.compare(globals(before), globals(after), pinned)
}

test "swapping two names is a renaming, unless they're pinned" {
  expect compared("%a - %b", "%b - %a").text() == """
    renamed "%a" to "%b" (1 use)
    renamed "%b" to "%a" (1 use)
    """
  expect compared("%a - %b", "%b - %a", ["%a", "%b"]).text() == """
    at 0: replaced "%a" with "%b"
    at 4: replaced "%b" with "%a"
    break at 0: "%a" became "%b", where "%a" was expected
    break at 4: "%b" became "%a", where "%b" was expected
    """
}

test "a pin has to be one whole token" {
  (before, after) = ("call @sin.f32", "call @cos.f32")
  expect compared(before, after, ["@sin.f32"]).text() == `renamed "@sin" to "@cos" (1 use)`
  expect compared(before, after, ["@sin"]).text() == """
    at 2: replaced "@sin" with "@cos"
    break at 2: "@sin" became "@cos", where "@sin" was expected
    """
}

test "names are found inside strings" {
  expect compared(`printf("%d", %1)`, `printf("%s", %1)`).text() == `renamed "%d" to "%s" (1 use)`
}

test "a deleted name may get the spelling of an unrelated added one" {
  comparison = compared(
    "%1 = load x\n%2 = neg (y, y)\n%3 = abs z\nprint %3, %3, %1\n",
    "%1 = load x\n%2 = abs z\nprint %2, %2, %1\n%3 = call puts\n",
  )

  expect comparison.renames.map(row => row.text()) == [`renamed "%3" to "%2" (3 uses)`]
  expect comparison.new_name("%2") == "%3"
}

test "the report doesn't escape a no-break space, a byte order mark or a right-to-left override" {
  unseen = each("\u{a0}", "\u{feff}", "\u{202e}")
  expect compared("", unseen).text() == "at 0: added \"{unseen}\""
}

test "a fold's new range may span a pinned name" {
  comparison = compared("%1=a\n%2=b\n%3=c\n%4=d %12\n", "%11=a\n%13=c\n%14=d %12\n", ["%12"])
  expect comparison.folded_report().lines()
    == [`renamed "%1".."%4" to "%11".."%14" (3 names, 3 uses)`, `at 4: removed "%2=b\n"`]
}

test "alternating steps never fold" {
  comparison = compared("%1 %2 %3 %4 %5 %6", "%11 %22 %13 %24 %15 %26")
  expect comparison.renames.size == 6 and comparison.edits == []
  expect comparison.folded_report() == comparison.text()
}

test "a pinned name may be replaced with no break, in the middle of an edit" {
  expect compared("neg(%1)", "abs[%2]", ["%1"]).text() == `at 0: replaced "neg(%1)" with "abs[%2]"`
}

test "the fewest changes win, even if that tears a line to keep its number" {
  comparison = compared(
    "1: %1 = load x\n2: %2 = neg %1\n3: print %2\n",
    "1: %1 = call f\n2: %2 = load x\n3: %3 = neg %2\n4: print %3\n",
  )

  expect comparison.text().lines() == [
    `renamed "%1" to "%2" (2 uses)`,
    `renamed "%2" to "%3" (2 uses)`,
    `at 3: added "%1 = call f\n2: "`,
    `at 11: replaced "2" with "3"`,
    `at 22: replaced "3" with "4"`,
  ]
}

test "a byte order mark hides the start of the first scope" {
  expect scoped_listing("\u{feff}fn f\n%1\nfn g\n%1\n").filter(token => token.is_name())
    == [:local("%1", 0), :local("%1", 3)]
}
