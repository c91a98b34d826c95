// Adds statements among others that look like them.

import ../tests/additions { among_functions, among_statements, check }

fn main() {
  check("two among six", 2000, seed => among_statements(seed))
  check("five among twenty", 200, seed => among_statements(seed, kept: 20, added: 5))
  check("fifty among five hundred", 2, seed => among_statements(seed, kept: 500, added: 50))
  check("one in each of two functions", 500, seed => among_functions(seed, 4))
  check("one in each of a hundred", 2, seed => among_functions(seed, 200))
}
