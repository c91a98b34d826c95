// What a user sees of the folded table.

import renamediff { Comparison, Fold, Rename, Token, compare }
import ../src/helpers { words }
import ./texts { listing, scoped_listing }

// Every word is a global.
fn compared(before: Str, after: Str, pinned: [Text] = []) -> Comparison {
  compare(renamediff.tokenize(before, _ => true), renamediff.tokenize(after, _ => true), pinned)
}

test "the names after an added or removed line fold into one row" {
  before = listing("%1 = load x\n%2 = neg %1\n%3 = abs %2\nreturn %3\n")
  after = listing("%1 = call puts\n%2 = load x\n%3 = neg %2\n%4 = abs %3\nreturn %4\n")
  comparison = compare(before, after)
  expect comparison.folded_report() == """
    renamed "%1".."%3" to "%2".."%4" (3 names, 6 uses)
    at 0: added "%1 = call puts\\n"
    """
  expect compare(after, before).folded_report() == """
    renamed "%2".."%4" to "%1".."%3" (3 names, 6 uses)
    at 0: removed "%1 = call puts\\n"
    """

  expect comparison.renames.size == 3
  expect comparison.text() == """
    renamed "%1" to "%2" (2 uses)
    renamed "%2" to "%3" (2 uses)
    renamed "%3" to "%4" (2 uses)
    at 0: added "%1 = call puts\\n"
    """
}

test "rows fold even if they aren't neighbors, and their numbers skip some" {
  expect compared("L9 a L4 L12 L9", "L11 b L6 L14 L11").folded_report() == """
    renamed "L4".."L12" to "L6".."L14" (3 names, 4 uses)
    renamed "a" to "b" (1 use)
    """
}

test "a program can read each part of a folded row" {
  rows = compare(words("a t9/5 t4/5 t12/5 t9/5"), words("b t6/8 t1/8 t9/8 t6/8")).folded_table()
  fold = Fold { stem: "t", lowest: 4, highest: 12, step: -3, names: 3, uses: 4, scope: 5 }
  expect rows == [:single(Rename { from: "a", to: "b", uses: 1 }), :folded(fold)]
  expect fold.old_names() == ("t4", "t12") and fold.new_names() == ("t1", "t9")
}

test "each step has its own row, and two rows don't fold" {
  expect compared("t1 t2 t3 t4 t5 t6 t7 t8", "t2 t3 t4 t7 t8 t9 t20 t21").folded_report() == """
    renamed "t1".."t3" to "t2".."t4" (3 names, 3 uses)
    renamed "t4".."t6" to "t7".."t9" (3 names, 3 uses)
    renamed "t7" to "t20" (1 use)
    renamed "t8" to "t21" (1 use)
    """
}

test "a stray use of a folded name is still a break" {
  expect compared("t1 t2 t3 t1 t2 t3 t2", "t2 t3 t4 t2 t3 t4 t2").folded_report() == """
    renamed "t1".."t3" to "t2".."t4" (3 names, 6 uses)
    at 12: replaced "t2" with "t2"
    break at 12: "t2" became "t2", where "t3" was expected
    """
}

test "the globals and each scope's locals fold separately" {
  comparison = compare(
    scoped_listing("fn @1\n%1 = add %2, %3\nfn @2\n%4 = neg %5\nfn @3\n"),
    scoped_listing("fn @2\n%2 = add %3, %4\nfn @3\n%5 = neg %6\nfn @4\n"),
  )

  expect comparison.folded_report() == """
    renamed "@1".."@3" to "@2".."@4" (3 names, 3 uses)
    renamed "%1".."%3" to "%2".."%4" in scope 1 (3 names, 3 uses)
    renamed "%4" to "%5" in scope 3 (1 use)
    renamed "%5" to "%6" in scope 3 (1 use)
    """
}

test "a stem may be empty" {
  expect compared("0 1 2", "1 2 3").folded_report()
    == `renamed "0".."2" to "1".."3" (3 names, 3 uses)`
}

test "names that stay have no folded row" {
  expect compared("t1 t2 t3", "t1 t2 t3").folded_report() == ""
  expect compared("", "").folded_report() == ""
}

test "rows with no step don't fold" {
  (before, after) = each(
    ("a1 a2 a3", "b2 b3 b4"),
    ("t01 t02 t03", "t02 t03 t04"),
    ("t999999997 t999999998 t999999999", "t999999998 t999999999 t1000000000"),
  )

  comparison = compared(before, after)
  expect comparison.renames.size == 3 and comparison.folded_report() == comparison.text()
}

test "a fold doesn't reach over a kept name that stayed or went elsewhere" {
  comparison = compared("t1 t2 t3 t4", "t11 {each("t2", "t50", "x")} t13 t14")
  expect comparison.folded_report() == comparison.text()
}

test "each side of such a name folds by itself" {
  expect compared("t7 t1 t2 t3 t4 t5 t6", "t17 t11 t12 t13 t4 t15 t16").folded_report() == """
    renamed "t5".."t7" to "t15".."t17" (3 names, 3 uses)
    renamed "t1".."t3" to "t11".."t13" (3 names, 3 uses)
    """
}

test "a fold doesn't reach over a pinned name, even if an edit replaces it" {
  comparison = compared("t1 t2 t3 t4", "t11 {each("t2", "t12")} t13 t14", pinned: ["t2"])
  expect comparison.renames.size == 3 and comparison.folded_report() == comparison.text()
}

test "a fold reaches over a removed name, a fixed token and an unused pin" {
  folded = `renamed "t1".."t4" to "t11".."t14" (3 names, 3 uses)`
  expect compare(words("t1 ( t2 ) t3 t4"), words("t11 ( ) t13 t14")).folded_report()
    == "{folded}\nat 2: removed \"t2\""

  fixed = [Token.fixed("t2")]
  expect compare(words("t1 t3 t4") + fixed, words("t11 t13 t14") + fixed, ["t2"]).folded_report()
    == folded
}
