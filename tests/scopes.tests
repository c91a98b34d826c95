// What a user sees of names that belong to a scope.

import renamediff { Comparison, Rename, Token, compare }
import ../src/helpers { words }
import ./listings { scoped_tokens }

const f = "fn f\n%1 = load x\nreturn %1\n"
const g = "fn g\n%1 = load y\nreturn %1\n"
const h = "fn h\n%1 = load z\nreturn %1\n"

// Also checks that renaming and then applying the edits gives the second sequence.
fn checked(before: [Token], after: [Token], pinned: [Text] = []) -> Comparison {
  comparison = compare(before, after, pinned)
  expect comparison.apply_edits(comparison.rename(before)) == after
  comparison
}

fn paired(comparison: Comparison) -> Text {
  comparison.pairs.map(pair => "{pair.before}>{pair.after}").join(" ")
}

test "scopes may be interleaved, and numbered in any order" {
  comparison = checked(words("x/1 ( x/2 y/1 x/2 ) x/1"), words("x/9 ( z/1 y/9 z/1 ) x/9"))
  expect comparison.text() == `renamed "x" to "z" in scope 2 (2 uses)`
  expect paired(comparison) == "1>9 2>1"
  expect comparison.renames == [Rename { from: "x", to: "z", uses: 2, scope: 2 }]
  expect comparison.new_token(:local("x", 2)) == :local("z", 1)
  expect comparison.new_name("x") == "x"
}

test "a scope may have any number" {
  (low, high) = (Int.min_value(), Int.max_value())
  comparison = checked(words("a/{low} a/{high} a"), words("b/{high} a/{low} a"))
  expect comparison.text() == "renamed \"a\" to \"b\" in scope {low} (1 use)"
}

test "only the pairs with a kept use are listed, in order of the first such use" {
  comparison = checked(words("A a/1 c/3 B ( b/2 + a/1 )"), words("( b/5 + a/4 )"))
  expect paired(comparison) == "2>5 1>4"
}

test "a text with scopes is split into the same tokens, and only its names can be local" {
  tokens = scoped_tokens("% %1 @1\n{f}{g}{h}")
  expect tokens.size == 6 + 3 * 16
  expect tokens[..5] == [:fixed("%"), :fixed(" "), :local("%1", 0), :fixed(" "), :name("@1")]
  expect tokens.filter_map(token => token.scope()) == [0, 2, 2, 5, 5, 8, 8]
}
