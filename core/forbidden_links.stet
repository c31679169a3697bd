// Checks the caller's forbidden pairs against the data.
import ./independence { Test, run_if_separating }
import ./searches { Search }
import ./skeleton { Pair }
import ./subsets { Candidates, is_near, is_rising }

// The forbidden pairs that no small enough set of either column's remaining neighbors separates.
pub fn unexplained(search: Search) -> List<Pair> {
  claim lists_unexplained(search, result)

  forbidden = search.found.forbidden
  var found = List<Pair>()
  for at, (a, b) in forbidden {
    invariant every pair: Pair {
      found.has(pair) == (forbidden[..at].has(pair) and not is_separable(search, pair))
    }

    if not is_explained(search, a, b) { found.push((a, b)) }
  }

  found
}

// Small sets come first, since there are few of them and one usually settles it.
fn is_explained(search: Search, a: Size, b: Size) -> Bool {
  proved require a < b < search.table.names.size
  claim result == is_separable(search, (a, b))

  neighbors = search.neighbors
  proof skeleton.candidates_are_near(neighbors, search.found.links)
  prove every test: Test {
    if is_near(neighbors, a, b, test.given) {
      test.given.size <= max(neighbors[a].size, neighbors[b].size)
    }
  } by {
    // The set may be of either column's neighbors.
    subsets.is_smaller(test.given, neighbors[a], b)
    subsets.is_smaller(test.given, neighbors[b], a)
  }

  largest = min(search.max_set_size, max(neighbors[a].size, neighbors[b].size))
  for size in 0..largest + 1 {
    invariant every test: Test {
      if explains(search, test, (a, b)) { size <= test.given.size }
    }

    var candidates = Candidates(neighbors, a, b, size)
    while candidates.advance() {
      invariant every set: List<Size> {
        if candidates.is_ahead(set) { set.size == size and is_near(neighbors, a, b, set) }
      }

      invariant every test: Test {
        if explains(search, test, (a, b)) {
          size < test.given.size or candidates.is_ahead(test.given)
        }
      }

      test = run_if_separating(search.table, search.significance, a, b, candidates.set())
      if test is not none { return true }
    }
  }

  false
}

// The claims above are written in terms of these definitions.

pub spec fn explains(search: Search, test: Test, pair: Pair) -> Bool {
  skeleton.pair_of(test) == pair
    and test.given.size <= search.max_set_size
    and skeleton.is_candidate(search.found.links, test)
    and skeleton.is_evidence(search.table, search.significance, test)
}

pub spec fn is_separable(search: Search, pair: Pair) -> Bool {
  opaque
  any test: Test { explains(search, test, pair) }
}

pub spec fn lists_unexplained(search: Search, listed: [Pair]) -> Bool {
  opaque
  is_rising(listed) and every pair: Pair {
    listed.has(pair) == (search.found.forbidden.has(pair) and not is_separable(search, pair))
  }
}
