// Compares sequences with very many scopes, to catch work that grows with the square of their
// number.

import random
import renamediff { Token }
import ../tests/listings
import ../tests/timed { check }

// Each local has the same spelling.
fn locals(size: Size, scope_at: fn(Int) -> Int) -> List<Token> {
  List.filled_by(size, i => Token.local("x", scope_at(i)))
}

fn main() {
  for (count, period) in [(20_000, 100), (60_000, 1)] {
    case = listings.with_many_functions(count, period)
    added = case.after.size - case.before.size
    check("one function in {period} changed", case.before, case.after, added)
  }

  // Any of these lines could be the added one, but for its scope.
  size = 200_000
  lines = locals(size, i => i).flat_map(token => [token, Token.fixed("\n")])
  check(
    "one line among its like",
    lines[2..] + [Token.local("y", size - 1)],
    lines + [Token.local("y", size - 2)],
    2,
  )

  var rng = random.new(1)
  check("a scope for each token", locals(size, i => i), locals(size + 1000, i => -i), 1000)
  check("one scope split into many", locals(size, _ => 0), locals(size, i => i), size - 1)
  check(
    "unrelated scopes",
    locals(size, _ => rng.below(50_000)),
    locals(size, _ => rng.below(50_000)),
    size,
  )
}
