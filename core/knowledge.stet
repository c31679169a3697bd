// What the caller already knows about the columns, checked and turned from names into numbers.
import ./precedence { Precedence }
import ./problems { Problem }
import ./skeleton { Pair }
import ./tables { Table }

// Each earlier column comes before each later one, so no later one is a cause of an earlier one,
// even indirectly. It doesn't say that any of them are linked.
pub data Ordering { earlier: List<Text>, later: List<Text> }

pub fn known_order(table: Table, orderings: [Ordering]) -> Precedence fails Problem {
  var known = Precedence(table.names.size)
  for ordering in orderings {
    earlier = ordering.earlier.map(name => table.number_of(name))
    later = ordering.later.map(name => table.number_of(name))
    for a in earlier {
      for b in later {
        if known.leads(b, a) {
          fail :circular_orderings(table.names_of([a] + known.path(b, a).map(step => step.0)))
        }

        known.add(a, b)
      }
    }
  }

  known
}

pub fn forbidden_pairs(table: Table, forbidden: [(Text, Text)]) -> Set<Pair> fails Problem {
  var pairs = Set<Pair>()
  for (one, other) in forbidden {
    (a, b) = (table.number_of(one), table.number_of(other))
    if a == b { fail :repeated_column(one) }
    pairs.add((min(a, b), max(a, b)))
  }

  pairs
}
