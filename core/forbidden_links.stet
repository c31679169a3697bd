// Checks the caller's forbidden pairs against the data.
import ./independence { Test, run_if_separating }
import ./searches { Search }
import ./skeleton { Pair }
import ./subsets { is_rising }

// The forbidden pairs that no small enough set of either column's remaining neighbors separates.
pub fn unexplained(search: Search) -> List<Pair> {
  claim lists_unexplained(search, result)

  forbidden = search.found.forbidden
  var found = List<Pair>()
  for at, (a, b) in forbidden {
    invariant every pair: Pair {
      found.has(pair) == (forbidden[..at].has(pair) and not is_separable(search, pair))
    }

    if not is_explained(search, a, b) { found.push((a, b)) }
  }

  found
}

// Small sets come first, since there are few of them and one usually settles it.
fn is_explained(search: Search, a: Size, b: Size) -> Bool {
  proved require a < b < search.table.names.size
  claim result == is_separable(search, (a, b))

  var sets = search.neighbor_sets(a, b)
  while sets.advance() {
    invariant every set: List<Size> {
      if sets.is_ahead(set) { search.tries(a, b, set) }
    }

    invariant every test: Test {
      if explains(search, test, (a, b)) { sets.is_ahead(test.given) }
    }

    test = run_if_separating(search.table, search.significance, a, b, sets.set())
    if test is not none { return true }
  }

  false
}

// The claims above are written in terms of these definitions.

pub spec fn explains(search: Search, test: Test, pair: Pair) -> Bool {
  skeleton.pair_of(test) == pair
    and search.tries(test.first, test.second, test.given)
    and skeleton.is_evidence(search.table, search.significance, test)
}

pub spec fn is_separable(search: Search, pair: Pair) -> Bool {
  opaque
  any test: Test { explains(search, test, pair) }
}

pub spec fn lists_unexplained(search: Search, listed: [Pair]) -> Bool {
  opaque
  is_rising(listed) and every pair: Pair {
    listed.has(pair) == (search.found.forbidden.has(pair) and not is_separable(search, pair))
  }
}
