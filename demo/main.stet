// Compares two listings of generated code. One added line has renumbered the temporaries after it.

import renamediff { Token }

const old_listing = """
  %1 = load price
  %2 = load count
  %3 = mul %1, %2
  %4 = add %3, %2
  store %4, total
  """

const new_listing = """
  %1 = load price
  %2 = round %1
  %3 = load count
  %4 = mul %2, %3
  %5 = add %4, %3
  store %5, total
  """

fn tokens(listing: Str) -> List<Token> {
  renamediff.tokenize(listing, word => word.starts_with("%"), sigils: "%")
}

fn main() {
  comparison = renamediff.compare(tokens(old_listing), tokens(new_listing))
  Console.print("{comparison}")
}
