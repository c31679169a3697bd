// What the caller already knows about the columns, checked and turned from names into numbers.
import ./problems { Problem }
import ./skeleton { Pair }
import ./tables { Table }

pub fn forbidden_pairs(table: Table, forbidden: [(Text, Text)]) -> Set<Pair> fails Problem {
  var pairs = Set<Pair>()
  for (one, other) in forbidden {
    (a, b) = (table.number_of(one), table.number_of(other))
    if a == b { fail :repeated_column(one) }
    pairs.add((min(a, b), max(a, b)))
  }

  pairs
}
